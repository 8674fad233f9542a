// Every town that can be played, and the word that names it in a link.
import random
import time { Date }
import ./draft { Draft }
import ./planner { Scale }
import ./spelling
import ./tour { Level }
import ./verdict

// A tour's towns are numbered from 1.
pub type Place =
  | on_tour(number: Int)
  | daily(day: Date)
  | made_up(scale: Scale, seed: u32)
  | home_made(Draft)

pub fn Place.slug(self) -> Text {
  match self {
    :on_tour(number) => "town-{number}"
    :daily(day) => "daily-{day}"
    :made_up(scale, seed) => "{scale.name}-{seed}"
    :home_made(built) => "home-{spelling.write(built)}"
  }
}

// What a town's stars and route are saved under. A home-made town keeps them when it's renamed.
pub fn Place.save_key(self) -> Text {
  if self is :home_made(built) { "home-{spelling.write_layout(built.layout)}" } else { @slug() }
}

pub fn parse(slug: Str) -> Place? {
  (kind, some(rest)) = slug.cut('-') else return none
  match kind {
    "town" => Place.on_tour(try rest.to_int())
    "daily" => Place.daily(try Date.parse(rest))
    "home" => Place.home_made(try spelling.read(rest))
    else => Place.made_up(try Scale.from_name(kind), try u32.of(try rest.to_int()))
  }
}

// A link leads back to the place that it was made for.
pub proof fn links_read_back(place: Place) {
  claim parse(place.slug()) == place

  if place is :home_made(built) { spelling.drafts_read_back(built) }
}

// Two places share their stars and their route only if both are home-made, with the same layout.
pub proof fn stars_belong_to_one_town(one: Place, other: Place) {
  claim if one.save_key() == other.save_key() {
    one == other or (one is :home_made(a) and other is :home_made(b) and a.layout == b.layout)
  }

  if one is :home_made(a) and other is :home_made(b) {
    spelling.layouts_read_back(a.layout)
    spelling.layouts_read_back(b.layout)
  }
}

pub proof fn stars_survive_renaming(built: Draft, name: draft.Name) {
  claim Place.home_made(Draft { ..built, name }).save_key() == Place.home_made(built).save_key()
}

// What kind of town it is, to show beside its name.
pub fn Place.caption(self) -> Text {
  match self {
    :on_tour(number) => "Town {number} of {tour.levels.size}"
    :daily(day) => "Daily town, {day}"
    :made_up(scale, _) => "A new {scale.name}"
    :home_made(_) => "A home-made town"
  }
}

// Gives none if there's no such town, if no town with a solution came of its seed, or if it's
// home-made and isn't ready.
pub fn Place.level(self) -> Level? {
  claim if self is :home_made(built) and result is some(level) {
    level.name == built.title()
      and level.puzzle.town == built.layout.town()
      and level.puzzle.cars == built.layout.cars()
  }

  match self {
    :on_tour(number) => if 1 <= number <= tour.levels.size { tour.levels[number - 1] } else { none }
    :daily(day) => invent(:village, seed_of(day))
    :made_up(scale, seed) => invent(scale, seed)
    :home_made(built) => {
      :ready(puzzle) = verdict.judge(built.layout) else return none
      Level { name: built.title(), advice: advice_for(puzzle.cars.size), puzzle }
    }
  }
}

fn advice_for(cars: Int) -> Text {
  which = if cars == 2 { "both" } else { "all {cars}" }
  "Park {which} cars at the picnic, and keep them out of the lake."
}

// The date's digits, as in 20270108.
fn seed_of(day: Date) -> Int { Int(day.year) * 10_000 + Int(day.month) * 100 + Int(day.day) }

pub proof fn no_two_days_share_a_seed(one: Date, other: Date) {
  claim (seed_of(one) == seed_of(other)) == (one == other)
}

const adjectives = ["Upper", "Lower", "Little", "Great", "Old", "New", "East", "West", "Nether"]

const stems = [
  "Puddle", "Muddle", "Dawdle", "Wobble", "Pickle", "Duck", "Scone", "Amble", "Drizzle",
]

const endings = ["ton", "wick", "ford", "bury", "combe", "mere", "thorpe", "by"]

fn invent(scale: Scale, seed: Int) -> Level? {
  var rng = random.new(seed)
  adjective = adjectives[rng.below(adjectives.size)]
  name = "{adjective} {stems[rng.below(stems.size)]}{endings[rng.below(endings.size)]}"
  Level { name, advice: advice_for(scale.cars), puzzle: try planner.plan(scale, seed) }
}
