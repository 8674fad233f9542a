import test_tabs { open_tab }
import ./helpers/drags { press, slide }
import ./helpers/game_steps { drive }

data Mute {}

Mute is Speaker {
  fn say(self, _words: Str) {}

  fn hush(self) {}
}

test "the satnav speaks only while its voice is on" with test_tabs, Speaker = Mute {} {
  tab = open_tab("/")
  drive(tab, "R")
  tab.click("Voice")
  drive(tab, "L")
  tab.click("Undo")
  drive(tab, "R")
  tab.click("Voice")
  drive(tab, "L")
  expect Speaker.say.calls.map(call => call.args.words) == [
    "Same directions for everyone.",
    "Turn left. You have arrived at the lake.",
    "Recalculating.",
    "Turn right.",
  ]
  expect Speaker.hush.calls.size == 1
}

test "the browser's own voice can be turned on, and stays on" with test_tabs {
  tab = open_tab("/")
  tab.click("Voice")
  tab.reload()
  drive(tab, "R")
  expect tab.attribute("Voice", "aria-pressed") == "true"
}

test "a flick back through a junction and on into the lake is announced"
    with test_tabs, Speaker = Mute {} {
  tab = open_tab("/")
  drive(tab, "RR")
  tab.click("Voice")
  press(tab, "C1")
  slide(tab, "C3")
  expect Speaker.say.calls.map(call => call.args.words).last()
    == "Turn left. You have arrived at the lake."
}
