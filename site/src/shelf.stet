// My towns: the home-made towns that have been played from the workshop, with the latest first.
import json { Json }
import storage
import ./draft { Draft }
import ./layout { Layout }
import ./spelling

// The par is only for the postcard, so that opening Towns takes no search.
pub data Entry { word: Text, par: Int }
Entry is Json

pub fn Entry.town(self) -> Draft? { spelling.read(@word) }

live saved = storage.slot("my-towns", List<Entry>(), shows_notice: false)
pub live entries = @saved.value
pub live is_unsaved = @saved.has_failed
pub const warning = "My towns couldn't be saved on this device."

pub fn has(layout: Layout) -> Bool { @entries.any(entry => entry.town()?.layout == some(layout)) }

pub fn put_first(built: Draft, par: Int) { @saved.change(it => add_first(edit it, built, par)) }

pub fn remove(layout: Layout) { @saved.change(it => take_off(edit it, layout)) }

fn add_first(edit list: List<Entry>, built: Draft, par: Int) {
  claim list[0].town() == built

  // Playing one town never pushes another off.
  claim every entry in old list {
    list.has(entry) or entry.town()?.layout == some(built.layout)
  }

  proof spelling.drafts_read_back(built)
  take_off(edit list, built.layout)
  list.insert(0, Entry { word: spelling.write(built), par })
}

fn take_off(edit list: List<Entry>, layout: Layout) {
  claim every entry in old list { list.has(entry) == (entry.town()?.layout != some(layout)) }

  list.retain(entry => entry.town()?.layout != some(layout))
}
