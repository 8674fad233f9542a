// What a page test can do and read in a town that's being played.
import test_tabs { BrowserTab, css, wait }
import ./drags { drag }
import ./trips { turns_of }

pub const offer = "Bring back my route"
pub const route_copied = "The link to this route is copied."

// Presses the satnav's buttons, for a list such as "LSR".
pub fn drive(tab: BrowserTab, letters: Str) {
  for turn in turns_of(letters) { tab.click(turn.label) }
}

// A town's postcard in Towns, whatever its stars.
pub fn postcard(name: Str) -> Text { css(".postcard[aria-label*='. {name},']") }

// The satnav's headline, and the sentence below it.
pub fn display(tab: BrowserTab) -> List<Text> { tab.texts(css(".display > *")) }

// The town's name, and its caption.
pub fn title(tab: BrowserTab) -> List<Text> { tab.texts(css("hgroup h2, hgroup .caption")) }

pub fn tally(tab: BrowserTab) -> Text { tab.texts(css(".tally")).join("") }

// What the list of directions is headed.
pub fn heading(tab: BrowserTab) -> Text { tab.texts(css(".directions h3")).join("") }

// What a screen reader hears for the stars beside the town's name.
pub fn best(tab: BrowserTab) -> Text { tab.name_of(css("hgroup .stars")) }

// Where a driver's car is drawn and how it's turned, as in "372.0 147.0 at 180.0".
pub fn place_of(tab: BrowserTab, driver: Str) -> Text {
  point = tab.attribute(css("[data-driver={driver}]"), "transform") else ""
  angle = tab.attribute(css("[data-driver={driver}] .body"), "transform") else ""
  "{first_argument(point)} at {first_argument(angle)}"
}

fn first_argument(transform: Str) -> Str { (transform.cut('(').1 else "").cut(')').0 }

// The part of a whole link that a tab can visit.
pub fn address_in(link: Str) -> Text {
  expect link.starts_with("http")
  "/#{link.cut('#').1 else ""}"
}

// Presses "Copy link", and gives the address that was copied.
pub fn copied_link(tab: BrowserTab) -> Text {
  tab.click("Copy link")
  address_in(tab.copied() else "")
}

pub type Move = button | key | tap | drag | undo | restart | in_list | put_back | stop_replay

// Makes a move in Little Echo after two rights. The first three kinds go left, and the drag goes
// left and then straight on. The last two need a direction to put back, and a win to replay.
pub fn make_move(tab: BrowserTab, move: Move) {
  match move {
    :button => tab.click("Left")
    :key => tab.press("left")
    :tap => drag(tab, "C1>B1")
    :drag => drag(tab, "C1 B1 A1")
    :undo => tab.click("Undo")
    :restart => tab.click("Restart")
    :in_list => tab.click(css("ol li:first-child button"))
    :put_back => tab.click("Put back 1 direction")
    :stop_replay => {
      tab.click("Replay")
      tab.click("Undo")
    }
  }
}

// The stars that the satnav shows for a win, once the cars have parked.
pub fn prize(tab: BrowserTab) -> Text? {
  wait(2s)
  tab.attribute(css(".prize"), "aria-label")
}
