// Keeps the draft's verdict up to date. The long search runs in a worker, so editing never waits.
import worker
import ./layout { Layout }
import ./travel
import ./verdict { Verdict, at_a_glance, judge }
import ./workshop

// An answer is kept with its question, so it can never be taken for another layout's.
var searched: (Layout, Verdict)? = none

// It's none while the present draft is being checked.
pub live verdict: Verdict? = if @searched is some((layout, answer)) and layout == workshop.layout {
  answer
} else {
  at_a_glance(workshop.layout)
}

pub live is_ready = @verdict is some(:ready(_))

task search {
  run while travel.is_in_workshop and @verdict is none
  restart on workshop.layout

  layout = copy workshop.layout

  // A worker can fail to load, as when the device has gone offline.
  answer = await worker.run(() => judge(layout)) else judge(layout)
  @searched = (layout, answer)
}
