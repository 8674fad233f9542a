// Which town is open, and whether the workshop is in front of it. The address says, so every town
// has a link and Back works.
import locale
import router
import widgets/toasts
import ./game
import ./links { Link }
import ./ownership
import ./places { Place }
import ./planner { Scale }
import ./tour

const workshop_slug = "workshop"

pub var is_in_workshop = false

// The link that leads back to what's open.
live open_link = Link {
  place: game.place,
  route: if ownership.is_shared { ownership.route.drawn } else { [] },
}

pub fn go_to_workshop() { router.push("#{workshop_slug}") }

pub fn go_to(next: Place) { router.push("#{next.slug()}") }

// Leaves the workshop for what was open behind it, which may be a shared route.
pub fn go_back_to_town() { router.push("#{@open_link.slug()}") }

// The daily town for the date on the player's device.
pub fn todays_town() -> Place? { Place.daily(try locale.local_date(Clock.now())) }

pub fn go_to_daily() { go_to(todays_town() else return) }

pub fn go_somewhere_new(scale: Scale) { go_to(:made_up(scale, u32(Random.below(1_000_000)))) }

// Goes to the tour's next town, or else to a new one that's about as hard as this.
pub fn go_onward() {
  match game.place {
    :on_tour(number) if number < tour.levels.size => go_to(:on_tour(number + 1))
    :on_tour(_) => go_somewhere_new(:city)
    :daily(_) | :home_made(_) => go_somewhere_new(:village)
    :made_up(scale, _) => go_somewhere_new(scale)
  }
}

fn first_unsolved() -> Place {
  for number in 1..=tour.levels.size {
    if game.best.stars(Place.on_tour(number).save_key()) == 0 { return :on_tour(number) }
  }

  :on_tour(1)
}

// Until the address has been followed, the game has the first town, without its saved route.
var has_started = false

// Returns false if there's no town to play there, or its route can't be driven.
fn open(link: Link) -> Bool {
  // The town that's already open keeps its route, even if that couldn't be saved.
  if @has_started and link == @open_link { return true }
  (level, route) = link.follow() else return false
  game.start(link.place, level, route)
  @has_started = true
  true
}

task follow_address {
  restart on router.fragment()

  slug = router.fragment()
  if slug.is_empty() {
    router.replace("#{first_unsolved().slug()}")
  } else if slug == workshop_slug {
    if not @has_started { _ = open(Link { place: first_unsolved() }) }
    game.skip_replay()
    @is_in_workshop = true
  } else if links.parse(slug) is some(link) and open(link) {
    @is_in_workshop = false
  } else {
    toasts.show("That link doesn't lead to a town.", kind: :warning)
    router.replace("#{if @is_in_workshop { workshop_slug } else { @open_link.slug() }}")
  }
}

// Once the player has moved on a shared route, a reload mustn't bring back the link's.
task drop_route_from_address {
  run while @has_started and not ownership.is_shared

  if links.parse(router.fragment()) is some(link) and not link.route.is_empty() {
    router.replace("#{@open_link.slug()}")
  }
}
