// A home-made town: its name and its layout.
import unicode
import ./layout { Layout }

// They're counted as a reader would, so a letter with its accents is one, and so is an emoji.
pub const most_characters = 24

pub type Name = Text where unicode.grapheme_count(it) <= most_characters

pub data Draft { name: Name, layout: Layout }

pub fn Draft.title(self) -> Text {
  if unicode.trim(@name).is_empty() { "My town" } else { @name }
}

// As much of the text as a name has room for.
pub fn name_from(text: Str) -> Name {
  Name.of(unicode.first_graphemes(text, most_characters)) else panic("it was cut to fit")
}
