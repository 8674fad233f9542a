# Reviews

## 2027-01-09, at c3d432a

No bug found.

I read the rules, the state and the views, and tried the built page in Chromium:

- 422 random home-made towns against a model written for the review: whether the link opens, par,
  and in the 179 that open, a win at par, where shared routes leave the cars, and 526 hints.
- 4,100 random steps against a model of README.md's rules: moves, route links, town links, Back,
  Forward, reloads, stopped replays and visits to the workshop, checking the address, list and stars.
- 40 odd links, in an open tab and a new one, with huge numbers, bad escapes, a route inside a route,
  and names with markup, emoji or nothing in them.
- Routes of 1,000 and 10,000 directions with five cars, which opened in 0.5 s and 1.9 s, and hints in
  towns that are hard to search.
- Two tabs, storage that's full or blocked, no clipboard, keys behind a dialog, double clicks, a name
  typed by an input method, and a touch drag at 360 by 740.

### For the owner to decide

None of these breaks a written rule, but each could hurt a player. The worst is first.

1. **The first move on a friend's route erases the player's own, with no warning.** Win `#town-1` with
   RRLL, open `#route-town-1-RL.387`, and press Undo. Little Echo now has R, with L to put back, and
   Back doesn't bring RRLL back. Restart does the same, and is what someone would press to have their
   own try. The stars stay. Should the player be warned, or be able to get their route back?
2. **A home-made town is easy to lose.** "Remove" in My towns asks nothing and has no Undo. "Edit a
   copy of this town" replaces the draft without asking, and after a reload Undo can't bring back one
   that was never played.
3. **With storage full, just looking at a route's link loses the player's route in that town.** Give
   RRL in `#town-1`, open `#route-town-1-R.436`, and go Back: "0 so far". The page had said that the
   route couldn't be saved, but README.md says that it lasts until the player leaves the town.
4. **A reload in the workshop forgets the town behind it.** Open `#route-city-77-RSRSL.419`, choose
   "Build a town", and reload. "Back to Great Dawdlecombe" becomes "Back to Little Echo". The
   browser's Back still finds the route.
5. **A friend's win shows stars that aren't awarded.** `#route-town-1-RRLL.850` shows three gold stars
   beside "Next town", while the town's best stays at 0, and nothing says why. Undo and then Left earns
   all three.
6. **A link that's cut short can open another town without a word.** Only routes and home-made towns
   have a check number, so `#city-77` cut to `#city-7` is a different city. In routes, 82 of 71,771
   ways of dropping a run of directions kept the same check number, about as README.md says.

## 2027-01-09, at dca7916

One small bug found, which loses nothing.

I looked where the last review didn't, on the built page in Chromium:

- 2,400 random steps in the workshop, by mouse, touch and keyboard, against a model written for the
  review: every tool, drags, sizes, names, Undo, Redo and reloads, checking the saved draft and the
  verdict. Also 1,005 edits undone, and quick edits while a tangled town was being checked.
- 279 shaky drags, out and back, in the tour and 40 new towns, whose pars the model agreed with. Also
  a second finger, a canceled touch, and a release off the map.
- "Today's town" in five time zones, with Thai, Persian and Japanese calendars, and from 1970 to 2099.
- Damaged storage, a tab that slept while another changed the draft, 300 postcards in My towns, a
  double click on Remove, a worker that won't start, and the page in a folder.
- Seven small or sideways screens, high contrast, keys with modifiers, and the words given to the voice.

In a test that isn't committed, 2,000 seeds of each size all gave a town, and a ready copy with the
same par.

### Bugs

1. **A drag in the workshop does nothing if it starts just outside the outermost spots.**
   - Input: with nothing saved, open `#workshop`, where the tool is Street. Press on the grass a fifth
     of a block to the left of A1, and drag along row 1 to E1. That's 12 pixels from A1's middle by
     touch at 360 by 740, and 27 by mouse at 1280 by 800.
   - Right answer: the four streets from A1 to E1 open. README.md says "A drag opens every street that
     it passes over if the first was closed, and otherwise closes them."
   - What it did: no street opened, and the page said nothing. Starting on A1 opens all four, and a
     drag that starts as far from an inner spot works too. It fails on all four sides of the map, and
     in closing. In a copy of Little Echo, a drag down to D2 from a fifth of a block above D1, which
     is on the dead end's own tarmac, leaves D1–D2 open.

### For the owner to decide

These are besides the six above, and again the worst is first.

1. **One move in a forgotten tab erases a winning route.** Open `#town-1` in two tabs, and win with
   RRLL in the first. The second still says "0 so far". Give R there, and reload the first: it has R,
   and nothing to put back. The stars stay. README.md says that the later move is kept, but should a
   tab catch up before it saves?
2. **Trying to scroll from the map can erase one too.** At 360 by 740, win `#town-1` with RRLL, press
   Restart and give R, which leaves three directions to put back. Swipe up column C from the lake.
   The list is now RR, with nothing to put back, though the swipe began well away from the red car.
3. **In high contrast, the list shows every car as having waited.** With forced colors, open
   `#route-city-77-RSRSL.419`. The lights under each direction are all hollow, whether the car drove
   or not.
4. **On a small phone held sideways, a win opens with its map out of sight.** At 568 by 320,
   `#route-town-1-RRLL.850` opens scrolled down to "Next town", and a replay plays off the screen.
