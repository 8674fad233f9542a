import ./helpers/layouts { little_echo }

test "a name keeps 24 characters, in any language" {
  character = each("a", "ë", "e\u{308}", "町", "कि", "🦆", "🇳🇿", "👩‍👩‍👧")
  expect name_from(character.repeat(24)) == character.repeat(24)
  expect name_from(character.repeat(25)) == character.repeat(24)
}

test "a blank name means My town, and any other is left as it is" {
  for (name, title) in [("", "My town"), (" \u{3000}", "My town"), (" Pond ", " Pond ")] {
    expect Draft { name: name_from(name), layout: little_echo() }.title() == title
  }
}
