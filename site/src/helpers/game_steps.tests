// What a page test can do and read in a town that's being played.
import test_tabs { BrowserTab, css }
import ./trips { turns_of }

// Presses the satnav's buttons, for a list such as "LSR".
pub fn drive(tab: BrowserTab, letters: Str) {
  for turn in turns_of(letters) { tab.click(turn.label) }
}

// A town's postcard in Towns, whatever its stars.
pub fn postcard(name: Str) -> Text { css(".postcard[aria-label*='. {name},']") }

// The satnav's headline, and the sentence below it.
pub fn display(tab: BrowserTab) -> List<Text> { tab.texts(css(".display > *")) }

// The town's name, and its caption.
pub fn title(tab: BrowserTab) -> List<Text> { tab.texts(css("hgroup h2, hgroup .caption")) }

pub fn tally(tab: BrowserTab) -> Text { tab.texts(css(".tally")).join("") }

// What the list of directions is headed.
pub fn heading(tab: BrowserTab) -> Text { tab.texts(css(".directions h3")).join("") }

// What a screen reader hears for the stars beside the town's name.
pub fn best(tab: BrowserTab) -> Text { tab.name_of(css("hgroup .stars")) }

// Where a driver's car is drawn and how it's turned, as in "372.0 147.0 at 180.0".
pub fn place_of(tab: BrowserTab, driver: Str) -> Text {
  point = tab.attribute(css("[data-driver={driver}]"), "transform") else ""
  angle = tab.attribute(css("[data-driver={driver}] .body"), "transform") else ""
  "{first_argument(point)} at {first_argument(angle)}"
}

fn first_argument(transform: Str) -> Str { (transform.cut('(').1 else "").cut(')').0 }

// The part of a whole link that a tab can visit.
pub fn address_in(link: Str) -> Text {
  expect link.starts_with("http")
  "/#{link.cut('#').1 else ""}"
}

// Presses "Copy link", and gives the address that was copied.
pub fn copied_link(tab: BrowserTab) -> Text {
  tab.click("Copy link")
  address_in(tab.copied() else "")
}
