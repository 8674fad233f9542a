// Whose route is whose. A player wanders among their own route and their friends' in Little Echo,
// and after each step the page is compared with a plain model of README.md's rules.
import random
import test_tabs { BrowserTab, css, open_tab, wait }
import ../helpers/game_steps { best, drive, offer, tally }
import ../helpers/handwritten { route_link }
import ../helpers/trips { turns_of }
import ../helpers/workshop_steps { open_workshop }
import ../tour
import ../trip { Trip }

with test_tabs

// All the directions, how many of them are in the list, and whether a friend gave the last.
data Kept { letters: Text = "", given: Int = 0, is_shared_win: Bool = false }

fn Kept.is_win(self) -> Bool {
  Trip.along(tour.levels[0].puzzle, turns_of(@letters[..@given])).outcome() == :solved
}

// Par is 4.
fn Kept.stars(self) -> Int {
  if not @is_win() or @is_shared_win { return 0 }
  if @given == 4 { 3 } else if @given <= 6 { 2 } else { 1 }
}

data Model { own: Kept = Kept {}, shared: Kept? = none, offered: Kept? = none, best: Int = 0 }

fn Model.shown(self) -> Kept { @shared else @own }

fn Model.move(edit self, next: Kept) {
  if @shared is not none and not @own.letters.is_empty() { @offered = @own }
  @shared = none
  @own = next
  @best = max(@best, next.stars())
}

type Step =
  | drive_home(letters: Text)
  | undo
  | restart
  | put_back
  | bring_back
  | follow_link(letters: Text)
  | own_link
  | other_town
  | workshop
  | reload

// Takes the step on the page and in the model, if it's on offer.
fn Model.take_step(edit self, tab: BrowserTab, step: Step) {
  shown = @shown()
  match step {
    :drive_home(letters) => {
      @take_step(tab, :restart)
      drive(tab, letters)
      @move(Kept { letters, given: letters.size })
    }
    :undo | :restart => if shown.given > 0 {
      tab.click(if step == :undo { "Undo" } else { "Restart" })
      @move(Kept { ..shown, given: if step == :undo { shown.given - 1 } else { 0 } })
    }
    :put_back => if shown.given < shown.letters.size {
      tab.click(css(".put-back"))
      @move(Kept { ..shown, given: shown.letters.size })
    }
    :bring_back => if @offered.take() is some(mine) {
      tab.click(offer)
      @move(mine)
    }
    :follow_link(letters) => {
      tab.visit(route_link("town-1", letters))
      @shared = Kept { letters, given: letters.size, is_shared_win: true }
      @offered = none
    }
    :own_link => if @shared.take() is not none { tab.visit("/#town-1") }
    :other_town => {
      tab.visit("/#town-2")
      expect not tab.is_visible(offer)
      tab.back()
      @offered = none
    }
    :workshop => {
      open_workshop(tab)
      tab.click("Back to Little Echo")
    }
    :reload => {
      tab.reload()
      @offered = none
    }
  }
}

// Each round follows a link, goes back on it and asks for the old route, with other steps between.
// The player's wins get better as it goes, so that stars which aren't theirs would show.
fn wandering(seed: Int) -> List<Step> {
  var rng = random.new(seed), steps = List<Step>()
  for own_win in ["RRLSLSLL", "RRLSLL", "RRLL"] {
    var others: List<Step> = [
      :drive_home(own_win),
      :undo,
      :restart,
      :put_back,
      :put_back,
      :put_back,
      :own_link,
      :other_town,
      :workshop,
      :reload,
    ]
    rng.shuffle(edit others)
    for pair in others.chunks(2) {
      link = Step.follow_link(["RL", "RR", "RRLL", "RRLSLL"][rng.below(4)])
      var round: List<Step> = [link, if rng.below(2) == 0 { :undo } else { :restart }]
      if rng.below(3) > 0 { round.push(:bring_back) }
      for other in pair { round.insert(rng.below(round.size + 1), other) }
      steps += round
    }
  }

  steps
}

test "a route that's saved over can be brought back as it was, and only one's own win has stars" {
  set_time_limit(3m)
  tab = open_tab("/#town-1")
  tab.set_frame_rate(1)
  var model = Model {}
  for step in wandering(each(0..4)) {
    model.take_step(tab, step)
    wait(3s)
    shown = model.shown()
    waiting = shown.letters.size - shown.given
    expect tally(tab) == "{shown.given} so far · par 4"
    expect tab.texts(css(".put-back")).join("")
      == if waiting == 0 { "" } else { "Put back {waiting.with_noun("direction", "directions")}" }
    expect tab.is_visible(offer) == (model.offered is not none)
    expect best(tab) == "Best: {model.best} of 3 stars"
    expect tab.count(css(".satnav .stars .won")) == shown.stars()
    expect tab.is_visible("A shared win earns no stars.")
      == (shown.is_win() and shown.is_shared_win)
    saved = (tab.stored(:local, "route/town-1") else "").replace("borrowed", "")
    expect saved.words().list() == turns_of(model.own.letters).map(turn => turn.name)
  }
}
