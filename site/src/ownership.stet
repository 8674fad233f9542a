// The open route, and whose it is. Looking at a shared route saves nothing. The first move on it
// makes it the player's and saves it over their own, which they can then bring back.
import ./places { Place }
import ./route { Route }
import ./saved_routes
import ./tour
import ./trip { Trip }

type Whose =
  | own
  // It's as it came in a link. The player's own is in storage, or here if that was refused.
  | shared(unsaved: Route?)
  // It came in a link, and the player's moves on it have been saved over this route of theirs.
  | taken_over(overwritten: Route)

pub var route = Route(Trip(tour.levels[0].puzzle))
var whose = Whose.own

// Whether the browser kept the player's latest move on the open route.
var is_saved = true

tested claim if @is_shared { not @route.drawn.is_empty() and @route.taken_off() == 0 }
tested claim if @whose is :taken_over(own) { own.trip.puzzle == @route.trip.puzzle }

pub live is_shared = @whose is :shared(_)
pub live can_bring_back = @whose is :taken_over(_)

// A route that's overwritten or unsaved lasts only while the player stays in its town.
pub fn leave_town() {
  @whose = :own
  @is_saved = true
}

// Opens the player's route as it was saved. A home-made town's link under another name comes here
// too, and leaves an overwritten route on offer.
pub fn open_own(take saved: Route) {
  if @is_shared { @whose = :own }
  @route = saved
  @is_saved = true
}

// Opens a link's route, which ends any offer. An unsaved route waits behind it, and behind any
// further links.
pub fn open_shared(take linked: Trip) {
  if not @is_shared {
    @whose = :shared(if @is_saved { none } else { @route })
  }

  is_win = linked.outcome() == :solved
  @route = Route(linked, is_shared_win: is_win)
}

// Every move ends here, and leaves the route the player's.
pub fn keep(place: Place, take next: Route) {
  if @whose is :shared(unsaved) {
    // It's loaded afresh, since another tab may have driven on since the link was opened.
    own = unsaved else saved_routes.load(place, next.trip.puzzle)
    @whose = if own.drawn.is_empty() { :own } else { :taken_over(own) }
  }

  @is_saved = saved_routes.save(place, next)
  @route = next
}

// Gives the route that's on offer, and ends the offer.
pub fn take_overwritten() -> Route? {
  :taken_over(own) = copy @whose else return none
  @whose = :own
  own
}
