// Copies the link to a town or a route, and helps the player if the browser refuses.
import browser
import widgets/dialog { Dialog }
import widgets/toasts
import ./game
import ./links { Link }
import ./ownership
import ./places { Place }
import ./travel

// The clipboard, behind a port of the page's own so that a test can have it refuse.
pub port Copier {
  // The browser may first ask the player.
  write(text: Str) within forever -> copied | refused
}

pub data BrowserCopier {}

pub BrowserCopier is Copier {
  fn write(self, text: Str) -> Copier.write {
    if await Clipboard.write(text) { :copied } else { :refused }
  }
}

// A link that's on show for the player to copy by hand.
var uncopied: Text? = none

pub fn copy_town_link(place: Place) { await copy_link(Link { place }) }

pub fn copy_route_link() {
  await copy_link(Link { place: game.place, route: game.trip.turns })
}

fn copy_link(link: Link) {
  address = "{window.location.href.cut('#').0}#{link.slug()}"
  is_route = not link.route.is_empty()
  if await Copier.write(address) is :copied {
    subject = if is_route { "route" } else { "town" }
    toasts.show("The link to this {subject} is copied.", kind: :success)
  } else if is_route {
    // The player's own route is never in the address bar.
    @uncopied = address
  } else if travel.is_in_workshop {
    // The address bar has the workshop's link, and gets the draft's once that's played.
    toasts.show("That couldn't be copied. Press Play, and use the address bar.", kind: :warning)
  } else if ownership.is_shared {
    // The address bar has the shared route's link, which gives away more than the town.
    @uncopied = address
  } else {
    toasts.show("That couldn't be copied. The link is in the address bar.", kind: :warning)
  }
}

pub view CopyByHand() {
  link = @uncopied else return

  <Dialog aria-label="Copy the link by hand" on.close={@uncopied = none}>
    <h2>"Copy the link by hand"</h2>
    <label>
      "The browser wouldn't copy this link."
      <textarea readonly autofocus rows="4" value={link} on.focus={select_all(event)}></textarea>
    </label>
    <footer><button class="primary" on.click={@uncopied = none}>"Done"</button></footer>
  </Dialog>
}

fn select_all(event: BasicEvent) {
  target = browser.event_of(event.handle)?.target else return
  if target.as<HTMLTextAreaElement>() is some(field) { field.select() }
}
