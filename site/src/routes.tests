import test_tabs { BrowserTab, css, open_tab, wait }
import ./grid { Turn }
import ./playing { drive }

table Stop | slug: Str  | solution: Str {
  first    | "town-1"   | "RRLL"
  second   | "town-2"   | "RRRRL"
  made_up  | "hamlet-7" | "RRLLSLRRS"
}

type Step = steer(Turn) | undo | win | go(Stop) | look_away | reload | reload_in_replay | bad_link
type Steps = List<Step> where it.size <= 12

fn settled_screen(tab: BrowserTab) -> Text {
  wait(3s)
  tab.texts(css("main")).join("") + (tab.attribute(css(".trail.lead"), "points") else "")
}

test "every town is just as the player left it, however they come back" (steps: Steps)
    with test_tabs {
  set_time_limit(2m)
  var tab = open_tab("/#town-1"), here = Stop.first, left = Map<Stop, Text>()
  tab.set_frame_rate(2)
  left[here] = settled_screen(tab)
  for step in steps + [:steer(:right), :go(:first), :go(:second), :go(:made_up), :reload] {
    match step {
      :steer(turn) => if tab.is_visible(turn.label) and tab.is_enabled(turn.label) {
        tab.click(turn.label)
      }
      :undo => tab.press("down")
      :win => {
        tab.press("r")
        drive(tab, here.solution)
      }
      :go(stop) => {
        here = stop
        tab.visit("/#{stop.slug}")
      }
      :look_away => {
        tab.click("Towns")
        tab.click("Last Orders")
        tab.back()
      }
      :reload => tab.reload()
      :reload_in_replay => if tab.is_visible("Replay") {
        tab.click("Replay")
        wait(1500ms)
        tab.reload()
      }
      :bad_link => tab.visit("/#nowhere")
    }

    screen = settled_screen(tab)
    if step is :steer(_) | :undo | :win or not left.has(here) { left[here] = screen }
    expect screen == left[here]
  }
}
