// Every town that can be played, and the word that names it in a link.
import random
import time { Date }
import ./planner { Scale }
import ./tour { Level }

// A tour's towns are numbered from 1.
pub type Place = on_tour(number: Int) | daily(day: Date) | made_up(scale: Scale, seed: u32)

pub fn Place.slug(self) -> Text {
  match self {
    :on_tour(number) => "town-{number}"
    :daily(day) => "daily-{day}"
    :made_up(scale, seed) => "{scale.name}-{seed}"
  }
}

pub fn parse(slug: Str) -> Place? {
  (kind, some(rest)) = slug.cut('-') else return none
  match kind {
    "town" => Place.on_tour(try rest.to_int())
    "daily" => Place.daily(try Date.parse(rest))
    else => Place.made_up(try Scale.from_name(kind), try u32.of(try rest.to_int()))
  }
}

// A link leads back to the place that it was made for. Stars are saved by slug, so this also keeps
// two places from sharing theirs.
pub proof fn links_read_back(place: Place) { claim parse(place.slug()) == place }

// What kind of town it is, to show beside its name.
pub fn Place.caption(self) -> Text {
  match self {
    :on_tour(number) => "Town {number} of {tour.levels.size}"
    :daily(day) => "Daily town, {day}"
    :made_up(scale, _) => "A new {scale.name}"
  }
}

// Gives none if there's no such town, or if no town with a solution came of its seed.
pub fn Place.level(self) -> Level? {
  match self {
    :on_tour(number) => if 1 <= number <= tour.levels.size { tour.levels[number - 1] } else { none }
    :daily(day) => invent(:village, seed_of(day))
    :made_up(scale, seed) => invent(scale, seed)
  }
}

// The date's digits, as in 20270108.
fn seed_of(day: Date) -> Int { Int(day.year) * 10_000 + Int(day.month) * 100 + Int(day.day) }

pub proof fn no_two_days_share_a_seed(one: Date, other: Date) {
  claim (seed_of(one) == seed_of(other)) == (one == other)
}

const adjectives = ["Upper", "Lower", "Little", "Great", "Old", "New", "East", "West", "Nether"]

const stems = [
  "Puddle", "Muddle", "Dawdle", "Wobble", "Pickle", "Duck", "Scone", "Amble", "Drizzle",
]

const endings = ["ton", "wick", "ford", "bury", "combe", "mere", "thorpe", "by"]

fn invent(scale: Scale, seed: Int) -> Level? {
  var rng = random.new(seed)
  adjective = adjectives[rng.below(adjectives.size)]
  name = "{adjective} {stems[rng.below(stems.size)]}{endings[rng.below(endings.size)]}"
  Level {
    name,
    advice: "Park all {scale.cars} cars at the picnic, and keep them out of the lake.",
    puzzle: try planner.plan(scale, seed),
  }
}
