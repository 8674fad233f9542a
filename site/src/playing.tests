// Steps and questions that the page tests share.
import test_tabs { BrowserTab, becomes_true, css }
import ./helpers { turns_of }

// Presses the satnav's buttons, for a list such as "LSR".
pub fn drive(tab: BrowserTab, letters: Str) {
  for turn in turns_of(letters) { tab.click(turn.label) }
}

// A town's postcard in Towns, whatever its stars.
pub fn postcard(name: Str) -> Text { css(".postcard[aria-label*='. {name},']") }

// The satnav's headline, and the sentence below it.
pub fn display(tab: BrowserTab) -> List<Text> { tab.texts(css(".display > *")) }

// The town's name, and its caption.
pub fn title(tab: BrowserTab) -> List<Text> { tab.texts(css("hgroup h2, hgroup .caption")) }

pub fn tally(tab: BrowserTab) -> Text { tab.texts(css(".tally")).join("") }

// What the list of directions is headed.
pub fn heading(tab: BrowserTab) -> Text { tab.texts(css(".directions h3")).join("") }

// Writes a route's link as someone might who had read links.stet.
pub fn route_link(slug: Str, letters: Str) -> Text {
  body = "{slug}-{letters}"
  var check = 0
  for byte in body.bytes { check = (check * 3 + Int(byte)) % 997 }
  "/#route-{body}.{check}"
}

// What a screen reader hears for the stars beside the town's name.
pub fn best(tab: BrowserTab) -> Text { tab.name_of(css("hgroup .stars")) }

// Where a driver's car is drawn and how it's turned, as in "372.0 147.0 at 180.0".
pub fn place_of(tab: BrowserTab, driver: Str) -> Text {
  point = tab.attribute(css("[data-driver={driver}]"), "transform") else ""
  angle = tab.attribute(css("[data-driver={driver}] .body"), "transform") else ""
  "{first_argument(point)} at {first_argument(angle)}"
}

fn first_argument(transform: Str) -> Str { (transform.cut('(').1 else "").cut(')').0 }

pub fn open_workshop(tab: BrowserTab) {
  tab.click("Towns")
  tab.click("Build a town")
}

pub fn edit_a_copy(tab: BrowserTab) {
  tab.click("Towns")
  tab.click("Edit a copy of this town")
}

// What the page is asking, and then its answers. It's empty if nothing is being asked.
pub fn question(tab: BrowserTab) -> List<Text> { tab.texts(css("dialog.confirm :is(h2, button)")) }

// The button over a spot or a street of the draft, such as "B2" or "B2-C2".
pub fn cell(name: Str) -> Text { css(".plot [aria-label^='{name.replace("-", "–")},']") }

// Picks a tool, and clicks on each of the cells, which have spaces between their names.
pub fn build(tab: BrowserTab, tool: Str, names: Str) {
  tab.click(tool)
  for name in names.words() { tab.click(cell(name)) }
}

// What a screen reader hears for each of the cells.
pub fn labels(tab: BrowserTab, names: Str) -> List<Text> {
  names.words().list().map(name => tab.name_of(cell(name)))
}

pub fn note(tab: BrowserTab) -> Text { tab.texts(css(".note")).join("") }

// Waits until the draft has been checked.
pub fn verdict(tab: BrowserTab) -> Text {
  expect becomes_true(10s, () => tab.texts(css(".verdict")) != ["Checking…"])
  tab.texts(css(".verdict")).join("")
}

// Opens Towns, and gives the names of the postcards under My towns.
pub fn my_towns(tab: BrowserTab) -> List<Text> {
  tab.click("Towns")
  names = List.filled_by(tab.count(css(".my-towns li")), index => {
    tab.name_of(css(".my-towns li:nth-child({index + 1}) .postcard"))
  })

  expect tab.count(css(".my-towns")) == min(names.size, 1)
  tab.click("Close")
  names
}
