# Same Directions for Everyone

A puzzle in a web page. The town's satnav is broken and sends everybody the same directions. You
draw a route for the red car, it becomes a list of lefts, rights and straight-ons, and every other
car obeys that list from its own street. Park them all at the picnic, with nobody in the lake.

Drag from the red car along the streets, and drag back to undo (the rules below give its two limits).
You can also tap the next junction, or steer with the satnav's buttons or the arrow keys, by the
driver's own left and right. There's a tour of twelve towns, a daily town, and new ones in three
sizes. Each has a link to share, and so does any route in it. The satnav can give hints, replay a win
and speak aloud. In the workshop you can build a town of your own, play it and send it to a friend.

It's written in Stet, whose pages are experimental. It has only been tried in Chromium.

    stet run --watch    # serves it at http://127.0.0.1:8080, and needs Node 22.15 or later
    stet prove          # proves the claims
    stet test           # runs the tests, some of them in Chromium; --scripts adds the one in test/
    stet release        # writes the site to site/dist

## The rules

From the brief:

- Every car receives the identical list, and handles one direction at each junction.
- An impossible turn leaves that car waiting for the next direction.
- A town is offered only after a list that brings all its cars home has been found.

Where the brief is silent, the page decides:

- A car that reaches the picnic parks, and stops listening. The list is the red car's route, so it
  ends when that car parks, and nobody can arrive later.
- A corner is a junction, so a car waits there until it hears the turn that goes round it.
- A dead end swings a car round. It leaves at the next "straight on".
- Dragging back undoes a route, through any dead ends in it. But the way out of a dead end is also
  the way back, so from there only a drag that's already undoing goes on undoing, and any other
  drives out. A drag never undoes a win. The Undo button has neither limit.
- Nothing that's done during a replay loses the winning route. The map ignores the pointer, the three
  turn buttons are disabled, and their keys do nothing. Undo, Restart and a tap in the list stop the
  replay, even if they have nothing to take off, and the whole win can then be put back. Once it has
  ended or been stopped, steering works as usual.
- Choosing a direction in the list goes back to just after it. Whatever that, an undo or a restart
  takes off can be put back, until the player goes a different way.
- A splash stops the trip until it's undone. Cars never collide.
- Par is the length of a shortest solution, and wins three stars. Up to half as many directions again
  wins two, and any other solution one. Hints are free.
- The browser keeps the best stars for each town, the route in each as it was left, and whether the
  voice is on. So a town that was left won opens at its winning route. If two tabs are in one town,
  the later move is kept.
- The first time that the browser refuses to keep a route, a notice says so, and the game goes on.
  The notice stays until it's dismissed, and there's no other until the page is loaded again. Such a
  route lasts only until the player leaves its town. Stars that can't be kept have their own notice.
  They show until a reload, or until another tab saves its stars. If the winning route was kept, they
  come back when its town is opened.
- The stars shown as a town's best are the most that the player has won there, and never another
  town's. Every town has them beside its name, all three empty if it was never won, and a screen
  reader hears "Best: 2 of 3 stars". In Towns, "Today's town" has those for the device's date, and is
  called "Today's town, 2 of 3 stars".
- A postcard's name, for a screen reader, has all that it shows: "1. Little Echo, 2 cars, par 4, 2 of
  3 stars".
- The daily town goes by the date on the player's device.
- Where the red car's own turn leads into the lake, its arrow and ring look like a warning.
- Under each direction is a light for each car. It's a filled circle if the car drove, a hollow one if
  it waited, a square if it parked, a faint square after that, and a bar for a splash. With forced
  colors they keep those shapes, in the color of a button's text, and a hinted button has a border.
- Towns begins with the two buttons for building, and then "Today's town" and the three new-town
  buttons. Below them come "My towns" and "The tour".

### Shared routes

These must always hold:

- A route's link shows the same town, with the same directions in the same order, on any device.
- A town's link works as it did before routes had links.
- "Bring back my route" gives exactly the route that the player had in that town, and never stars that
  they didn't win.
- The satnav shows stars only for a win that earns them.

From the tickets:

- "Share route" copies a link with the town and all the directions in the list, but none that are
  waiting to be put back. It's disabled while the list is empty, and during a replay. If the browser
  refuses to copy, the link is shown. "Copy link" gives the town alone.
- The link opens with its route already driven, and the list is headed "A shared route" until the
  first move. After that, a reload brings back what the player did.
- A link whose directions are damaged, or can't all be given, gets "That link doesn't lead to a town.",
  and what was open stays.
- The first move on a shared route saves over the player's own. If that had any directions, counting
  those waiting to be put back, the satnav offers "Bring back my route". That restores and saves it as
  it was, and ends the offer. It's disabled during a replay.
- **The offer lasts only until the player reloads, or opens another town or route,** and their old route
  is then gone. It outlasts further moves and visits to the workshop.
- For a friend's win, the satnav says "A shared win earns no stars." in place of its stars, and keeps
  the line about par. So it does once that win has been replayed, put back, brought back or reloaded.

Where the tickets are silent, the page decides:

- A move is anything that steers or goes back. A hint isn't one, and nor is a replay, unless it's
  stopped by going back.
- Looking at a shared route saves nothing. Until the first move, a reload or a visit to the workshop
  comes back to it, and the town's postcard or its own link brings back the player's own route, as it
  was saved. The first move puts the town's own link in the address bar.
- The route on offer is the one that the first move saved over, even if another tab drove it. If the
  browser had refused to keep the player's latest route in that town, it's that one.
- Any route's link ends the offer, even the same one again. A link that's refused doesn't, and nor does
  the town's own, or that of a home-made town with the same layout.
- A friend's win earns no stars, even if it's replayed, or undone and put back. The player wins them by
  giving the direction that brings everyone home, whoever gave the earlier ones.
- While a shared route is in the address bar, "Copy link" also shows its link if it can't copy it.

### Home-made towns

These must always hold:

- A link opens exactly the town that was built, on any device.
- No town can be played until a list that brings its cars home has been found, however its link was
  made.
- Nothing leaves My towns unless the player has agreed to it.

Building:

- Towns has "Build a town", which opens the draft, and "Edit a copy of this town", which replaces the
  draft with the open town's name and starting layout. The workshop is at `#workshop`. The town that
  was being played stays open behind it, and a replay there skips to its end.
- The copy first asks "Replace your draft?", if the draft has an open street and its layout isn't in
  My towns. Remove always asks, as in "Remove Duck Pond from My towns?". "Keep it" or Escape changes
  nothing, and leaves Towns open. The keyboard starts on "Keep it", and a double click doesn't agree.
- A town is 3 to 7 spots across and 3 to 5 down, and A1 is its top left. It has one picnic, on land,
  and no street joins two lake spots. Each of up to five cars stands on an open street of its own,
  with neither end in the lake or at the picnic. It waits at the end that it faces, and a dead end
  swings it round. The first is red, and removing one moves the later ones up.
- A car, a street or a picnic that would break those rules is refused, with the reason. So the picnic
  can't be flooded, or put at the end of a car's street. Any other edit removes what it leaves no
  place for, and says so.
- A new car faces right or down, and choosing it again turns it round. A drag, from anywhere on the
  map, opens every street that it passes over if the first was closed, and otherwise closes them.
- On the map, the arrow keys move between spots and streets, and Enter or Space uses the tool. No key
  drives while the workshop is open.
- A name has up to 24 characters, counted as a reader would, so an accented letter or an emoji is one.
  Any more are cut off, and the page says so. A blank name means "My town".
- Undo and Redo take one whole edit, such as a drag, a copy or a spell of typing. They remember 1,000,
  until the page is reloaded or another tab changes the draft, which all tabs share.
- The verdict is the first that applies of "Add a picnic.", "Add at least two cars.", "Bo can't reach
  the picnic.", "No list brings everyone home.", "Too tangled to check." and "Ready: par 4." Until
  it's known, it's "Checking…". The search gives up after a set number of steps, and not a set time,
  so every device agrees. Play and Copy link work only while the present draft is ready.

Playing and sharing:

- A built town is captioned "A home-made town", and "Next town" leads to a new village. Its stars and
  its route belong to its layout, which is everything but its name, and includes its size and the order
  of its cars. A copy of a tour, daily or new town starts with neither.
- Play puts the town first in My towns, which has one postcard for each layout, under the name that it
  had at its latest Play. Remove takes a postcard off, and keeps its stars and its route. My towns
  is above the tour in Towns, and doesn't show while it's empty.
- The browser keeps the draft and My towns, and the page says so when it can't.
- A link holds the whole town, and opening one leaves the draft and My towns alone. One that's damaged,
  breaks a rule or isn't ready gets "That link doesn't lead to a town.", and what was open stays.

## What's proved

These hold for every town and every list. A *solution* is a list that parks every car, and in which
the red car can take every turn.

The proofs cover the game's rules, and that Remove and a copy ask first. Otherwise, what a click or a
key does, what's drawn and said, and what's saved and brought back are only tested. Nor do the proofs
rule out a panic.

Driving:

- A car that can take a turn moves one block, along a street, by its own left or right. One that
  can't stays exactly as it was. It turns round only at a dead end, and never drives to a junction
  that it can't leave. (`grid.stet`, `town.stet`)
- Every car is always where the one list has taken it, and the red car can take every turn in that
  list. A direction is accepted exactly when the red car can take it and nobody is afloat. It's added
  at the end, and an undo keeps the earlier ones. A saved list is driven by the same rules, up to the
  first direction that they refuse. (`trip.stet`)
- Cars that meet at a junction, facing the same way, stay together. (`directions.stet`)
- A car counts as having waited exactly when it was on the road and the turn wasn't there.
  (`narration.stet`)
- A drag never changes a route that has won. Once a drag is undoing, reaching the junction behind the
  red car takes back one more direction, even in a dead end. Telling when the pointer has reached it
  is only tested. (`tracing.stet`)

Winning:

- Every town that can be played has a solution, which a player can give turn by turn. The search that
  finds it isn't proved right, but its answer goes through a proved check on every call.
  (`puzzle.stet`, `trip.stet`)
- No solution is shorter than par, and the search says that there's none only when that's so.
  (`puzzle.stet`, `search.stet`, `proofs/search.stet`)
- A made-up town has as many cars as its size promises, and a par in that size's range.
  (`planner.stet`)
- A route wins exactly when every car is parked. They're then all at the picnic, and none was afloat
  at any point. (`trip.stet`, `directions.stet`)
- A win is worth three stars if no solution is shorter, two if it's longer than par by up to half, and
  otherwise one. Any other route is worth none. That the player gets those stars for their own win, and
  none for a friend's, is only tested. (`scores.stet`)
- Recording a score keeps the better of that town's old and new stars, and leaves every other town's
  alone. (`scores.stet`)
- Each town has its own key to save its stars and route under. Two share a key only if both are
  home-made with the same layout, and renaming a town doesn't change its key. (`places.stet`)
- A hint gives the next turn of a solution, or how many undos get back onto one. That solution is
  checked on every call. Unless the satnav says that it couldn't try every way, no fewer undos would
  leave a route that can win. That it says so only after giving up a search is only tested.
  (`hints.stet`, `search.stet`)

Links:

- A town's link reads back as what it was made for: a number in the tour, a date, a size and a seed, or
  a home-made town's name and layout. No two days share a seed. (`places.stet`,
  `proofs/spelling.stet`)
- If a home-made town's link opens, it has the streets, lake and picnic that were built, with each car
  where it was placed, swung round only at a dead end. That a ready town's link does open is only
  tested. (`places.stet`, `layout.stet`, `verdict.stet`)
- A route's link reads back as its town and its directions, in order and however many. It opens with
  all of them given, or not at all. If a player drove them in that town it does open, and each car has
  made the same journey as the sender's. (`links.stet`, `proofs/links.stet`)
- A town's link is never taken for a route's, and opens exactly when that town can be played.
  (`links.stet`)

Three things about links are only tested: that a number, a date or a seed gives the same town on every
device, that links from earlier versions of the page still work, and that a damaged link is refused.

Building:

- Every layout keeps the rules of building, whether it came of edits, a copy, storage or a link. An
  edit is refused only as those rules say, and then changes nothing. Any other removes just what it
  leaves no place for. (`layout.stet`)
- "Add a picnic." and "Add at least two cars." are the verdict exactly when they apply. A car is said
  not to reach the picnic, or a town to have no solution, only when that's so. That the first such car
  is the one named, and that the verdict on show is the present draft's, are only tested.
  (`verdict.stet`)
- Whatever control calls for it, Remove waits for a yes to a question. So does a copy, unless the page
  has found no work in the draft to lose. Finding that, and that the question names the right town,
  are only tested. (`app.stet`)
- Remove takes off just the postcards with that town's layout. Play puts its town first, and takes off
  none with another layout. That their lists are saved, and that nothing else changes My towns, are
  only tested. (`shelf.stet`)

## What's only tested

- That the search finds a solution when there is one. It's compared with trying every list on 200
  small towns, and with a plain search in the tour and in 36 made-up towns. It gives up after a set
  amount of work, and that town isn't offered.
- That each hint keeps to the plan of the last, and that a hint's search doesn't give up, on random
  routes in the tour. It can in a rare city, and the satnav then says that it couldn't try every way.
- That a seed gives a town at all. It's tried for every day of 2027 and 2028 and for 25 seeds of each
  size. For the rest, a test measures how often the planner's attempts work, and puts the odds at over
  a million to one against any link having no town. If one had none, the page would say so and stay
  where it was. Those 75 towns also have their cars on different streets, and one beside the lake.
- That old links lead to the same towns. Eleven are pinned by name and solution, seven of them daily,
  and three by every street and car.
- That each kind of town saves its stars under its own link, that hints are free, and that the daily
  town goes by the device's date.
- That a town's route is saved, and comes back after a reload, a link or Back, and that directions
  can be put back. Each kind of move is tried with storage full, where it has to bring the notice.
- That a replay can't lose a win. Every key, every button on the satnav, and taps and drags over the
  map are tried at each stage of one.
- That the best stars on show are that town's own. Wins are shuffled among three towns and two tabs,
  and the date changes with Towns open and closed.
- That a copy of a town is ready, and is the same puzzle. It's tried on the tour and 48 other towns.
  The verdict is also compared with a plain search, in small towns built at random.
- That a damaged link is refused. Two home-made towns' links and three routes' are cut at every length,
  and have each character changed in every way. Such a link ends in a check number, which other damage
  gets past about once in a thousand.
- What the page does with a shared route. One is sent to another browser from each kind of town, and
  the two pages' cars, trails, lists and tallies are compared. Its heading and address, that looking
  saves nothing, and that a friend's win earns no stars are tested too. A browser that refuses to copy
  is a fake one.
- That "Bring back my route" gives the player's own route, and that the satnav shows no stars but
  theirs. Links, moves, reloads and visits are drawn at random, and the page is compared with a plain
  model after each. The offer is also tried in two tabs, with storage full, and on a phone.
- The workshop's controls, by mouse, touch and keyboard, its Undo and Redo, the limit on a name, and
  My towns. The draft and My towns are tried in two tabs, and with storage full. The two questions are
  answered by mouse, touch and keyboard, and a double click is tried with "Remove" appearing under it.
- That a drag in the workshop takes the streets that it passes over. It's tried from 49 points, spread
  over the map and its border.
- The names that a screen reader is given. They're read from the page, and no real one has been tried.
- The rest of turning a drag into directions. Random routes in the tour are dragged out and back.
- Everything that the page draws and says. Page tests read back the streets, the lake, the list and
  the stars, and the places, trails, bays and roster lines of all five cars. They play the whole tour.
- The lights and the hinted button with forced colors, on a light and a dark background.
  test/high-contrast.mjs reads their pixels in Chromium, which only imitates a system's high contrast.
- The words that are spoken are tested with a fake voice. Nobody has listened to the real one.

## The code

It's all in site/src, with each view's styles and each file's tests beside it.

| Part | Files |
|-|-|
| The rules | `grid`, `town`, `directions`, `puzzle`, `trip`, `hints`, `scores` |
| Home-made towns | `layout`, `draft`, `verdict`, `spelling`, `proofs/spelling`, `cells`, `wording` |
| Finding towns | `search`, `proofs/search`, `planner`, `sketch`, `tour`, `places`, `links`, `proofs/links` |
| Working out what to show | `geometry`, `poses`, `playhead`, `tracing`, `landscape`, `narration`, `drivers` |
| The state | `game`, `routes`, `travel`, `copier`, `keys`, `voice`, `workshop`, `checking`, `shelf` |
| The views | `app`, `board`, `terrain`, `scenery`, `cars`, `confetti`, `satnav`, `roster`, `finish`, `stars`, `atlas`, `help`, `uncopied`, `plot`, `bench` |

spelling.stet gives the form of a home-made town's link, and links.stet that of a route's. The workshop
checks a draft in a worker. A link is checked on the page's own thread, which takes about a second for
the most tangled town. A route of 1,000 directions opens in a quarter of a second, and one of 10,000 in
a second and a half.

The page uses Stet's look, icons, dialog, toasts, tooltips and shortcuts, and extra/undo for the
draft. It leaves out some parts that might seem to fit. A route needs no extra/undo, since the list of
directions is already its own history. extra/zoomable and extra/gestures pan on a drag, which here has
to draw, and each map fits the screen. widgets/list_keys moves along one line, and the draft's map has
two directions. widgets/tabs switches between panels, and the tools all work on one map.
