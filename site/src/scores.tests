import ./helpers/trips { trip_in }

fn stars_in(number: Int, letters: Str) -> Stars { stars_for(trip_in(number, letters)) }

// On a grid, every route to the picnic is longer than par by an even number. So 11 at par 7 is the
// smallest case in which rounding the half up would win a star.
test stars_in {
  2, "RRRR"         => 0
  2, "RRRRL"        => 3
  2, "SRLSRLR"      => 2
  2, "RRRSSSLLS"    => 1
  4, "LLSSLSL"      => 3
  4, "LLSSLSSLL"    => 2
  4, "LLSSLSSLSLL"  => 1
  5, "LLSSLSRSSSLL" => 2
}
