# Same Directions for Everyone

This is a puzzle in a web page. The town's satnav is broken, and sends everybody the same directions.
You draw a route for the red car, it becomes a list of lefts, rights and straight-ons, and every other
car obeys that list from its own street. You win by parking them all at the picnic, with nobody in the
lake.

There's a tour of twelve towns, a daily town, and new towns in three sizes. The satnav can give hints,
replay a win and speak aloud. You can also build a town in the workshop, and send a friend the link to
any town or route.

## Run it, and win a town

You need Stet, and Node 22.15 or later. Stet's pages are experimental, and this one has only been tried
in Chromium.

1. Run `stet run --watch` in this folder.
2. Open <http://127.0.0.1:8080/#town-1>. This is Little Echo, where you drive the red car and Bo drives
   the blue one.
3. Press the satnav's Right button twice. Both cars take the first turn. Bo has no second right, so he
   waits, and you catch him up.
4. Press Left twice. The satnav says "Everyone has arrived.", and you win three stars.

Left and right are the driver's own. You can also steer with the arrow keys, tap the next junction, or
drag from the red car along the streets.

## What's proved

`stet prove` shows that these hold for every town and every list, though it doesn't rule out a panic.
A *solution* is a list that parks every car, and in which the red car can take every turn.

### Driving

- A car that can take a turn moves one block along a street, by its own left or right. One that can't
  stays exactly as it was. A car turns round only at a dead end, and never drives to a junction that it
  can't leave. (`grid`, `town`)
- Every car is always where the one list has taken it. A direction is accepted exactly when the red car
  can take it and nobody is afloat. It's added at the end, and an undo keeps the earlier ones. A saved
  list is driven by the same rules, up to the first direction that they refuse. (`trip`)
- A route's list is always the start of the directions that it keeps for putting back. (`route`)
- Cars that meet at a junction, facing the same way, stay together. (`directions`)
- A car counts as having waited exactly when it was on the road and the turn wasn't there.
  (`narration`)
- A drag never changes a route that has won. Once a drag is undoing, reaching the junction behind the
  red car takes back one more direction, even in a dead end. (`tracing`)

### Winning

- Every town that can be played has a solution, which a player can give turn by turn. This holds
  because the search's answer is checked on every call. (`puzzle`, `trip`)
- No solution is shorter than par, and the search says that there's none only when that's so.
  (`puzzle`, `search`)
- A daily or new town has as many cars as its size promises, and a par in that size's range.
  (`planner`)
- A route wins exactly when every car is parked. They're then all at the picnic, and none was ever
  afloat. (`trip`, `directions`)
- A win is worth three stars if no solution is shorter, two if it's longer than par by up to half, and
  otherwise one. Any other route is worth none. Recording a score keeps the better of that town's old
  and new stars, and leaves every other town's alone. (`scores`)
- Two towns have the same key for their stars and route only if both are home-made with the same
  layout. Renaming a town doesn't change its key. (`places`)
- A hint gives the next turn of a solution, or how many undos get back onto one. That solution is
  checked on every call. Unless the satnav says that it couldn't try every way, no fewer undos would
  leave a route that can win. (`hints`)

### Links

- A town's link reads back as what it was made for, which is a number in the tour, a date, a size and a
  seed, or a name and a layout. It's never taken for a route's, and it opens exactly when that town can
  be played. No two days have the same seed. (`places`, `spelling`, `links`)
- If a home-made town's link opens, it has the streets, lake and picnic that were built. Each car is
  where it was placed, and is swung round only at a dead end. (`places`, `layout`, `verdict`)
- A route's link reads back as its town and its directions, however many there are. It opens with all
  of them given, or not at all. If a player drove them in that town, it does open, and each car has
  made the same journey as the sender's. (`links`)

### Building

- Every layout keeps the rules of building, whether it came of edits, a copy, storage or a link. An
  edit is refused only as those rules say, and then changes nothing. Any other edit removes just what
  it leaves no place for. (`layout`)
- "Add a picnic." and "Add at least two cars." are the verdict exactly when they apply. A car is said
  not to reach the picnic, or a town to have no solution, only when that's so. (`verdict`)
- Whatever control calls for it, Remove waits for a yes to a question. So does a copy, unless the page
  has found no work in the draft to lose. (`app`)
- Remove takes off just the postcards with that town's layout. Play puts its town first, and takes off
  none with another layout. (`shelf`)

## What's only tested

Everything else is only tested. That includes what a click or a key does, what's drawn and said, and
what's saved and brought back.

- **The search finds a solution when there is one,** unless it gives up. It's compared with trying every
  list in 200 small towns, and with a plain search in the tour and 36 other towns.
- **Each hint keeps to the plan of the last,** and the satnav says that it couldn't try every way only
  after giving up a search. Hints are tried on random routes in the tour, and in one stubborn city.
- **A date or a seed gives a town,** with its cars on different streets and one beside the lake. Those
  details are tried for 25 seeds of each size, and every day of 2027 and 2028 has a town. A test puts
  the odds at over a million to one against any link having none.
- **A link leads to the same town on every device, and as it did in earlier versions.** Eleven links
  are pinned by name and solution, and three by every street and car. Saved towns and routes are pinned
  too.
- **A damaged link is refused.** Five links are cut at every length, and have each character changed in
  every way.
- **The pointer is read correctly,** which includes telling when it has reached a junction. Random routes
  are dragged out and back, and a drag in the workshop is started from 49 points.
- **A replay can't lose a win.** Every key, every button on the satnav, and taps and drags are tried at
  each stage of one.
- **Routes and stars are saved under their own town, and come back.** Wins are shuffled among three
  towns and two tabs, and each kind of move is tried with storage full.
- **The player gets stars for their own win and none for a shared one, and can bring back their route.**
  Links, moves, reloads and visits are drawn at random, and the page is compared with a plain model
  after each. A route is also sent to another browser from each kind of town.
- **The verdict on show is the present draft's,** and names the first car that can't get home. It's
  compared with a plain search in small random towns. A ready town's link opens, and a copy of the
  tour's towns and of 48 others is the same puzzle.
- **A copy finds the work that it would lose, and Remove's question names the right town.** The draft and
  My towns are saved, and nothing but Play and Remove changes My towns. The workshop is tried by mouse,
  touch and keyboard, in two tabs and with storage full.
- **The page draws and says the right things.** Tests play the whole tour, and read back the map, the
  list and all five cars. test/high-contrast.mjs reads pixels with Chromium's imitation of forced colors.
  The voice and a refusing clipboard are fakes, and nobody has tried a real screen reader or phone.

## The rules

### Rules that must always hold

- Every car receives the identical list, and handles one direction at each junction.
- An impossible turn leaves that car waiting for the next direction.
- No town can be played until a list that brings all its cars home has been found, however its link was
  made.
- On any device, a link opens exactly the town that it was made for. A route's link also has the same
  directions in the same order.
- "Bring back my route" gives exactly the route that the player had in that town, and never stars that
  they didn't win.
- The satnav shows stars only for a win that earns them.
- Nothing leaves My towns unless the player has agreed to it.

### Driving

- A car that reaches the picnic parks, and stops listening. The list ends when the red car parks, so
  nobody can arrive later.
- A corner is a junction, so a car waits there until it hears the turn that goes round it. A dead end
  swings a car round, and it leaves at the next "straight on". Cars never collide.
- A splash stops the trip until it's undone. Where the red car's own turn leads into the lake, its
  arrow and ring look like a warning.
- Under each direction is a light for each car. It's a filled circle if the car drove, a hollow one if
  it waited, a square if it parked, a faint square after that, and a bar for a splash. With forced
  colors the lights keep their shapes, in the color of a button's text, and a hinted button has a border.
- A swipe on the map never scrolls the page, and steers if it passes the red car's next junction. On a
  small phone held sideways, a win opens with its map scrolled out of sight.

### Going back, and replays

- Choosing a direction in the list goes back to just after it. Whatever that, Undo or Restart takes off
  can be put back, until the player goes a different way.
- Dragging back undoes a route too, with two limits. It never undoes a win. And since the way out of a
  dead end is also the way back, a drag drives out of one unless it's already undoing.
- Nothing that's done during a replay loses the win. The map and the steering keys do nothing, and the
  turn buttons, "Share route" and "Bring back my route" are disabled. Undo, Restart and a tap in the list
  stop the replay, even with nothing to take off, and the whole win can then be put back.

### Stars and hints

- Par is the length of a shortest solution, and wins three stars. Up to half as many directions again
  wins two, and any other solution wins one.
- Hints are free. In a rare city a hint's search gives up, and the satnav says that it couldn't try
  every way.
- Beside each town's name are the most stars that the player has won there, which are all empty if it
  was never won. A screen reader hears "Best: 2 of 3 stars".

### Choosing a town

- Towns has the two buttons for building, then "Today's town" and the three buttons for new towns, then
  "My towns" unless that's empty, and then "The tour".
- "Today's town" goes by the date on the player's device, and shows that day's stars. A screen reader
  hears "Today's town, 2 of 3 stars", and for a postcard, "1. Little Echo, 2 cars, par 4, 2 of 3 stars".

### Saving

- The browser keeps each town's best stars and its route as it was left, even if that's a win. It also
  keeps the draft, My towns and whether the voice is on. If two tabs are in one town, the later move is
  kept, even from a tab that was out of date.
- If the browser refuses to keep a route, the game goes on. A notice says so until it's dismissed, and
  there's no other until the page is loaded again. That route is lost when the player leaves its town,
  or goes back to the saved one from a shared route.
- Stars that can't be kept have their own notice. They show until a reload, or until another tab saves
  its stars. If the winning route was kept, they come back when its town is opened.
- The page also says when the draft or My towns can't be kept.

### Links

- "Copy link" copies the town alone. "Share route" copies it with the directions in the list, but none
  that are waiting to be put back, and is disabled while the list is empty.
- If the browser refuses to copy a town's link, the page says how to get it from the address bar. It
  shows the link instead for "Share route", or while a shared route is in the address bar.
- A link gets "That link doesn't lead to a town." if it's damaged, if it has no town that can be played,
  or if its directions can't all be given. Whatever was open stays.
- A route's link and a home-made town's end in a check number, which damage gets past about once in a
  thousand. Other links have none, so `#city-77` cut to `#city-7` opens a different city.
- The most tangled town's link takes about a second to open. A route of 1,000 directions takes a quarter
  of a second, and one of 10,000 a second and a half.

### Shared routes

- A route's link opens with the route already driven, under the heading "A shared route". Looking at it
  saves nothing. A reload or a visit to the workshop comes back to it, and the town's postcard or its own
  link opens the player's route as it was saved.
- The first move makes the route the player's, saves it over their old one, and puts the town's link in
  the address bar. A move is anything that steers or goes back, so a hint isn't one, and nor is a replay.
- If the old route had any directions, even to put back, the satnav then offers "Bring back my route",
  which restores it, saves it and ends the offer. The route on offer is the one that was saved over, even
  if another tab drove it. If the browser had refused to keep the player's latest route, it's that one.
- **The offer also ends when the player reloads, opens another town, or opens any route's link, even the
  same one again.** The old route is then gone. The offer outlasts further moves, the workshop, a refused
  link, and the link of the same town under any name.
- A win that came in a link is a *shared win*. The satnav says "A shared win earns no stars." in place
  of its stars, even once that win has been replayed, put back, brought back or reloaded. The player
  earns stars by giving the direction that brings everyone home, whoever gave the earlier ones.

### Building a town

- "Build a town" opens the draft in the workshop, at `#workshop`. The town that was being played stays
  open behind it until a reload, and a replay there skips to its end.
- "Edit a copy of this town" replaces the draft with the open town's name and starting layout. It first
  asks "Replace your draft?" if the draft has an open street and its layout isn't in My towns.
- A town is 3 to 7 spots across and 3 to 5 down, and A1 is its top left. It has one picnic, on land, and
  no street joins two lake spots. Each of up to five cars stands on an open street of its own, with
  neither end in the lake or at the picnic.
- A car, a street or a picnic that would break those rules is refused, with the reason, and so is
  flooding the picnic. Any other edit removes what it leaves no place for, and says so.
- A new car faces right or down, and choosing it again turns it round. It waits at the end that it faces,
  where a dead end swings it round. The first car is red, and removing one moves the later ones up.
- A drag from anywhere on the map opens every street that it passes over if the first was closed, and
  otherwise closes them. The arrow keys move between spots and streets, and Enter or Space uses the
  tool. No key drives while the workshop is open.
- A name has up to 24 characters, where an accented letter or an emoji is one. Any more are cut off, and
  the page says so. A blank name means "My town".
- Undo and Redo take one whole edit, such as a drag, a copy or a spell of typing. They remember 1,000,
  until the page is reloaded or another tab changes the draft, which all tabs share.
- The verdict is "Checking…" until it's known. It's then the first that applies of "Add a picnic.", "Add
  at least two cars.", "Bo can't reach the picnic.", "No list brings everyone home.", "Too tangled to
  check." and "Ready: par 4." The search gives up after a set number of steps, so every device agrees.
  Play and "Copy link" work only while the draft is ready.

### Playing a home-made town

- Its caption is "A home-made town", and "Next town" leads to a new village. Its link holds the whole
  town, and opening that leaves the draft and My towns alone.
- Its stars and route belong to its layout, which is everything but its name, including its size and the
  order of its cars. A copy of a tour, daily or new town starts with neither.
- Play puts the town first in My towns, which has one postcard for each layout, under the name that it
  had at its latest Play. Remove takes the postcard off, and keeps the stars and the route.
- Remove always asks first, as in "Remove Duck Pond from My towns?". For that question and a copy's,
  "Keep it" or Escape changes nothing and leaves Towns open. The keyboard starts on "Keep it", and a
  double click doesn't agree.

## The code

    stet prove            # proves the claims
    stet test --scripts   # runs the tests, some of them in Chromium, and the script in test/
    stet release          # writes the site to site/dist

The code is in site/src, and the longer proofs are in its proofs/ folder. Each view's styles are beside
it, and site/style.css has those that views have in common.

| Part | Files |
|-|-|
| The rules of play | `grid`, `town`, `directions`, `puzzle`, `trip`, `route`, `hints`, `scores` |
| The rules of building | `layout`, `draft`, `verdict`, `cells`, `wording` |
| Finding and naming towns | `search`, `planner`, `sketch`, `tour`, `places`, `spelling`, `links` |
| Working out what to show | `geometry`, `poses`, `playhead`, `landscape`, `narration`, `drivers` |
| Reading the pointer and the keys | `stroke`, `tracing`, `keys` |
| The game's state | `game`, `ownership`, `saved_routes`, `travel`, `copying`, `voice` |
| The workshop's state | `workshop`, `checking`, `shelf` |
| The game's views | `app`, `board`, `confetti`, `satnav`, `roster`, `finish`, `stars`, `atlas`, `help` |
| The workshop's views | `plot`, `bench` |
| Views that both use | `terrain`, `scenery`, `cars`, `badge` |

To follow a move, start in game.stet, which every control of the game calls. It works out the next
`Route` and gives that to ownership.stet, which knows whose route is open and has saved_routes.stet save
it. Only travel.stet changes the address. spelling.stet gives the form of a home-made town's link, and
links.stet that of a route's. The workshop checks a draft in a worker, but a link is checked on the page's
own thread.

A file's tests are beside it, so those of board.stet are in board.tests. Two folders hold the rest.

- **shared_routes/** has the page tests of shared routes, which cross several files. They cover sending
  a route, opening one, bringing back one's own, shared wins, and all of those against a model.
- **helpers/** has what the tests share, which is steps for the game and the workshop, drags, a phone,
  and sample trips and layouts. Its plain search and its handwritten links must stay separate from the
  code that they check, as must that model.

The page uses Stet's look, icons, dialog, toasts, tooltips and shortcuts, and extra/undo for the draft.
It leaves out some parts that might seem to fit. A route needs no extra/undo, since the list of
directions is already its own history. extra/zoomable and extra/gestures pan on a drag, which here has to
draw, and each map fits the screen. widgets/list_keys moves along one line, and the draft's map has two
directions. widgets/tabs switches between panels, and the tools all work on one map.
