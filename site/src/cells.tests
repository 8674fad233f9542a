import ./building { jumbled }

test "the arrow keys reach every part of the map, and each is undone by its opposite" (seed: Int) {
  layout = jumbled(seed)
  var reached = Set.of([Cell.spot(Spot { x: 0, y: 0 })]), done = 0
  while done < reached.size {
    cell = copy reached.key_at(done)
    done += 1
    for heading in Heading.all {
      expect cell.next(heading).next(heading.reversed()) == cell
      if cell.next(heading).is_in(layout) { reached.add(cell.next(heading)) }
    }
  }

  expect reached == Set.of(all(layout))
}
