// Which town is open. The address says, so every town has a link and Back works.
import locale
import router
import widgets/toasts
import ./game
import ./places { Place }
import ./planner { Scale }
import ./tour

pub var place = Place.on_tour(1)
pub var level = tour.levels[0]

pub fn go_to(next: Place) { router.push("#{next.slug()}") }

pub fn go_to_daily() { go_to(:daily(locale.local_date(Clock.now()) else return)) }

pub fn go_somewhere_new(scale: Scale) { go_to(:made_up(scale, u32(Random.below(1_000_000)))) }

task follow_address {
  restart on router.fragment()

  slug = router.fragment()
  if slug.is_empty() {
    router.replace("#{@place.slug()}")
  } else if places.parse(slug) is some(named) and named.level() is some(found) {
    open(named, found)
  } else {
    toasts.show("That link doesn't lead to a town.", kind: :warning)
    router.replace("#{@place.slug()}")
  }
}

// The town that's already open is left as it is, with its route.
fn open(named: Place, found: tour.Level) {
  if named == @place { return }
  @place = named
  @level = found
  game.start(found.puzzle)
}
