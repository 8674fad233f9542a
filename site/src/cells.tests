import ./helpers/layouts { jumbled, street_at }

test "the arrow keys reach every part of the map, and each is undone by its opposite" (seed: Int) {
  layout = jumbled(seed)
  var reached = Set.of([Cell.spot(Spot { x: 0, y: 0 })]), done = 0
  while done < reached.size {
    cell = copy reached.key_at(done)
    done += 1
    for heading in Heading.all {
      expect cell.next(heading).next(heading.reversed()) == cell
      if cell.next(heading).is_in(layout) { reached.add(cell.next(heading)) }
    }
  }

  expect reached == Set.of(all(layout))
}

test "a drag along a road takes just that road, however quick, and even well off its middle" {
  stray = each(-34.0, 0.0, 34.0)
  (from, to) = (Point { x: 372.0, y: 172.0 + stray }, Point { x: -300.0, y: 172.0 + stray })
  expect streets_along(Layout.empty(), from, to)
    == ["C2-D2", "B2-C2", "A2-B2"].map(it => street_at(it))
}

test "a drag across streets takes each one that it crosses" {
  (from, to) = (Point { x: 72.0, y: 122.0 }, Point { x: 272.0, y: 122.0 })
  expect streets_along(Layout.empty(), from, to)
    == ["A1-A2", "B1-B2", "C1-C2"].map(it => street_at(it))
}
