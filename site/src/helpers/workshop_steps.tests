// What a page test can do and read in the workshop, and in My towns.
import test_tabs { BrowserTab, becomes_true, css }
import ../draft { Draft }
import ../layout { Layout }
import ../spelling

pub fn open_workshop(tab: BrowserTab) {
  tab.click("Towns")
  tab.click("Build a town")
}

pub fn edit_a_copy(tab: BrowserTab) {
  tab.click("Towns")
  tab.click("Edit a copy of this town")
}

// The button over a spot or a street of the draft, such as "B2" or "B2-C2".
pub fn cell(name: Str) -> Text { css(".plot [aria-label^='{name.replace("-", "–")},']") }

// Picks a tool, and clicks on each of the cells, which have spaces between their names.
pub fn build(tab: BrowserTab, tool: Str, names: Str) {
  tab.click(tool)
  for name in names.words() { tab.click(cell(name)) }
}

// What a screen reader hears for each of the cells.
pub fn labels(tab: BrowserTab, names: Str) -> List<Text> {
  names.words().list().map(name => tab.name_of(cell(name)))
}

pub fn note(tab: BrowserTab) -> Text { tab.texts(css(".note")).join("") }

// Waits until the draft has been checked.
pub fn verdict(tab: BrowserTab) -> Text {
  expect becomes_true(10s, () => tab.texts(css(".verdict")) != ["Checking…"])
  tab.texts(css(".verdict")).join("")
}

// Opens Towns, and gives the names of the postcards under My towns.
pub fn my_towns(tab: BrowserTab) -> List<Text> {
  tab.click("Towns")
  names = List.filled_by(tab.count(css(".my-towns li")), index => {
    tab.name_of(css(".my-towns li:nth-child({index + 1}) .postcard"))
  })

  expect tab.count(css(".my-towns")) == min(names.size, 1)
  tab.click("Close")
  names
}

// With Little Echo open, makes a copy of it with B1–B2 closed.
pub fn build_detour(tab: BrowserTab, name: Str = "Duck Pond") {
  edit_a_copy(tab)
  build(tab, "Street", "B1-B2")
  tab.type("Name", name)
  expect verdict(tab) == "Ready: par 6."
}

pub fn play_detour(tab: BrowserTab, name: Str = "Duck Pond") {
  build_detour(tab, name: name)
  tab.click("Play")
}

pub fn play_a_copy(tab: BrowserTab, slug: Str) {
  tab.visit("/#{slug}")
  edit_a_copy(tab)
  expect verdict(tab).starts_with("Ready")
  tab.click("Play")
}

// Puts a draft in the browser's storage, as if it had been built on an earlier visit.
pub fn store_draft(tab: BrowserTab, layout: Layout) {
  tab.store(:local, "draft", "\"{spelling.write(Draft { name: "", layout })}\"")
}
