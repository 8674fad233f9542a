import icons { Icon }
import ./scores { Stars }

pub view StarRow(stars: Stars, ...span) {
  <span class="stars" role="img" aria-label="{stars} of 3 stars" ...>
    for index in 0..3 { <Icon name={icons.star} class.won={index < stars}/> }
  </span>
}
