# Reviews

## 2027-01-09, at c3d432a

No bug found.

I read the rules, the state and the views, and tried the built page in Chromium:

- 422 random home-made towns against a model written for the review: whether the link opens, par,
  and in the 179 that open, a win at par, where shared routes leave the cars, and 526 hints.
- 4,100 random steps against a model of README.md's rules: moves, route links, town links, Back,
  Forward, reloads, stopped replays and visits to the workshop, checking the address, list and stars.
- 40 odd links, in an open tab and a new one, with huge numbers, bad escapes, a route inside a route,
  and names with markup, emoji or nothing in them.
- Routes of 1,000 and 10,000 directions with five cars, which opened in 0.5 s and 1.9 s, and hints in
  towns that are hard to search.
- Two tabs, storage that's full or blocked, no clipboard, keys behind a dialog, double clicks, a name
  typed by an input method, and a touch drag at 360 by 740.

### For the owner to decide

None of these breaks a written rule, but each could hurt a player. The worst is first.

1. **The first move on a friend's route erases the player's own, with no warning.** Win `#town-1` with
   RRLL, open `#route-town-1-RL.387`, and press Undo. Little Echo now has R, with L to put back, and
   Back doesn't bring RRLL back. Restart does the same, and is what someone would press to have their
   own try. The stars stay. Should the player be warned, or be able to get their route back?
2. **A home-made town is easy to lose.** "Remove" in My towns asks nothing and has no Undo. "Edit a
   copy of this town" replaces the draft without asking, and after a reload Undo can't bring back one
   that was never played.
3. **With storage full, just looking at a route's link loses the player's route in that town.** Give
   RRL in `#town-1`, open `#route-town-1-R.436`, and go Back: "0 so far". The page had said that the
   route couldn't be saved, but README.md says that it lasts until the player leaves the town.
4. **A reload in the workshop forgets the town behind it.** Open `#route-city-77-RSRSL.419`, choose
   "Build a town", and reload. "Back to Great Dawdlecombe" becomes "Back to Little Echo". The
   browser's Back still finds the route.
5. **A friend's win shows stars that aren't awarded.** `#route-town-1-RRLL.850` shows three gold stars
   beside "Next town", while the town's best stays at 0, and nothing says why. Undo and then Left earns
   all three.
6. **A link that's cut short can open another town without a word.** Only routes and home-made towns
   have a check number, so `#city-77` cut to `#city-7` is a different city. In routes, 82 of 71,771
   ways of dropping a run of directions kept the same check number, about as README.md says.
