import icons { Icon }
import ./scores { Stars }

// What a screen reader says for a row of stars.
pub fn in_words(stars: Stars) -> Text { "{stars} of 3 stars" }

pub view StarRow(stars: Stars, prefix: Str = "", ...span) {
  <span class="stars" role="img" aria-label="{prefix}{in_words(stars)}" ...>
    for index in 0..3 { <Icon name={icons.star} class.won={index < stars}/> }
  </span>
}
