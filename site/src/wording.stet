// What the workshop says about a draft.
import ./cells { Cell }
import ./drivers { Driver }
import ./layout { Layout, Refusal, Start }
import ./narration { listed }
import ./spelling { write_spot }
import ./verdict { Verdict }

// As it's written in the middle of a sentence.
pub fn car_name(index: Int) -> Text {
  if index == 0 { "the red car" } else { Driver.all[index].title }
}

pub fn capitalized(words: Str) -> Text { "{words[..1].upper_ascii()}{words[1..]}" }

// As in "B2", or "B2–C2".
pub fn cell_name(cell: Cell) -> Text {
  match cell {
    :spot(spot) => write_spot(spot)
    :street(street) => "{write_spot(street.from)}–{write_spot(street.to())}"
  }
}

// What a screen reader hears for a part of the map.
pub fn cell_label(layout: Layout, cell: Cell) -> Text {
  contents = match cell {
    :spot(spot) if layout.parts.picnic == some(spot) => "picnic"
    :spot(spot) => if layout.parts.lake.has(spot) { "lake" } else { "land" }
    :street(street) if layout.car_on(street) is some(index) =>
      "{car_name(index)}, facing {write_spot(layout.parts.cars[index].ahead())}"
    :street(street) => if layout.parts.streets.has(street) { "open" } else { "closed" }
  }

  "{cell_name(cell)}, {contents}"
}

pub fn whereabouts(layout: Layout, index: Int) -> Text {
  car = layout.parts.cars[index]
  dead_end = if layout.town().is_dead_end(car.ahead()) { "the dead end at " } else { "" }
  "{cell_name(:street(car.street))}, facing {dead_end}{write_spot(car.ahead())}"
}

pub fn reason(refusal: Refusal) -> Text {
  match refusal {
    :street_under_water => "A street can't join two lake spots."
    :picnic_in_lake => "The picnic has to be on land."
    :picnic_by_car(index) => "The picnic can't be at the end of {car_name(index)}'s street."
    :flooding_picnic => "The picnic can't be flooded. Move it first."
    :car_without_street => "A car needs an open street."
    :car_by_lake => "A car can't start on a street that ends in the lake."
    :car_by_picnic => "A car can't start on a street that ends at the picnic."
    :street_taken(index) => "That's {car_name(index)}'s street."
    :too_many_cars => "A town can have up to five cars."
  }
}

// Tells of the cars that an edit removed, and of whatever else it left no place for. It's empty if
// there's nothing to tell.
pub fn losses(before: Layout, after: Layout) -> Text {
  var lost = List<Text>()
  for index, car in before.parts.cars {
    if after.car_on(car.street) is none { lost.push(car_name(index)) }
  }

  if before.parts.picnic is not none and after.parts.picnic is none { lost.push("the picnic") }
  streets = before.parts.streets.keys().filter(it => {
    not after.parts.has_room_for(it) or after.parts.is_under_water(it)
  })

  match streets {
    [] => {}
    [only] => lost.push("the street {cell_name(:street(only))}")
    else => lost.push("{streets.size} streets")
  }

  lake = before.parts.lake.count(spot => not after.parts.has_spot(spot))
  if lake > 0 { lost.push(lake.with_noun("lake spot", "lake spots")) }
  if lost.is_empty() { "" } else { "Removed {listed(lost.map(it => it[..]), "and")}." }
}

pub fn headline(verdict: Verdict) -> Text {
  match verdict {
    :no_picnic => "Add a picnic."
    :too_few_cars => "Add at least two cars."
    :stranded(index) => "{capitalized(car_name(index))} can't reach the picnic."
    :hopeless => "No list brings everyone home."
    :too_tangled => "Too tangled to check."
    :ready(puzzle) => "Ready: par {puzzle.par()}."
  }
}
