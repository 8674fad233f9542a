import ./helpers/trips { turns_of }
import ./tour

fn stars_in(number: Int, letters: Str) -> Stars {
  var trip = Trip(tour.levels[number - 1].puzzle)
  for turn in turns_of(letters) { expect trip.give(turn) }
  stars_for(trip)
}

// On a grid, every route to the picnic is longer than par by an even number. So 11 at par 7 is the
// smallest case in which rounding the half up would win a star.
test stars_in {
  2, "RRRR"         => 0
  2, "RRRRL"        => 3
  2, "SRLSRLR"      => 2
  2, "RRRSSSLLS"    => 1
  4, "LLSSLSL"      => 3
  4, "LLSSLSSLL"    => 2
  4, "LLSSLSSLSLL"  => 1
  5, "LLSSLSRSSSLL" => 2
}
