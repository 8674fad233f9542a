part of search

// Why no solution is shorter than the search's answer.
//
// The search takes arrangements in order of their depth, which is how many directions it took to
// reach them. So by the time that it's at one of depth d, every list of up to d directions that
// could begin a solution leads to an arrangement that it has seen. None of those is home, so every
// solution has at least d + 1 directions. If it runs out of arrangements, the same goes for lists
// of any length, so there's no solution.

spec fn Chart.is_charted(self, number: Int) -> Bool { 0 <= number < @cars.size }

// Each move that has been charted so far is what that car really does.
spec fn Chart.has_true_moves(self, town: Town) -> Bool {
  every number in 0..@cars.size {
    every turn: Turn {
      slot = number * 3 + Int(turn)
      if slot < @moves.size {
        @is_charted(@moves[slot])
          and @cars.key_at(@moves[slot]) == town.obey(@cars.key_at(number), turn)
      }
    }
  }
}

spec fn Chart.is_whole(self) -> Bool {
  @moves.size == @cars.size * 3 and every number in @moves { @is_charted(number) }
}

spec fn Chart.is_chart_of(self, town: Town) -> Bool { @is_whole() and @has_true_moves(town) }

spec fn Chart.can_number(self, traffic: [Int]) -> Bool {
  traffic.size > 0 and every number in traffic { @is_charted(number) }
}

spec fn Chart.step(self, number: Int, turn: Turn) -> Int {
  require @is_whole(), @is_charted(number)
  claim @is_charted(result)

  @moves[number * 3 + Int(turn)]
}

// The lead can take this turn, and it floats nobody.
spec fn Chart.allows(self, traffic: [Int], turn: Turn) -> Bool {
  @is_whole()
    and @can_number(traffic)
    and @step(traffic[0], turn) != traffic[0]
    and every number in traffic { @cars.key_at(@step(number, turn)).status != :afloat }
}

spec fn Chart.leads(self, traffic: [Int], turn: Turn, next: [Int]) -> Bool {
  @is_whole()
    and @can_number(traffic)
    and next.size == traffic.size
    and every index, number in traffic { next[index] == @step(number, turn) }
}

// This arrangement is where the cars are after these directions.
spec fn Chart.shows(self, traffic: [Int], town: Town, cars: [Car], turns: [Turn]) -> Bool {
  traffic.size == cars.size and every index, number in traffic {
    @is_charted(number) and @cars.key_at(number) == after(town, cars[index], turns)
  }
}

// Somebody has yet to park.
spec fn Chart.is_on_the_way(self, traffic: [Int]) -> Bool {
  @can_number(traffic) and any number in traffic { @cars.key_at(number).status != :parked }
}

// Wherever this turn leads from this arrangement has been seen, and is at most one deeper.
spec fn Chart.has_tried(
  self,
  seen: Set<List<Int>>,
  depths: [Int],
  position: Int,
  turn: Turn,
) -> Bool {
  require 0 <= position < seen.size, depths.size == seen.size

  if @allows(seen.key_at(position), turn) {
    any next in 0..seen.size {
      @leads(seen.key_at(position), turn, seen.key_at(next))
        and depths[next] <= depths[position] + 1
    }
  }
}

// How many arrivals lead back from an arrangement to the start.
spec fn depth(arrivals: [Arrival], position: Int) -> Int {
  decreases position

  if not (0 < position <= arrivals.size and 0 <= arrivals[position - 1].from < position) {
    return 0
  }

  depth(arrivals, arrivals[position - 1].from) + 1
}

spec fn are_depths(arrivals: [Arrival], depths: [Int]) -> Bool {
  depths.size == arrivals.size + 1 and depths[0] == 0 and every index, arrival in arrivals {
    0 <= arrival.from <= index and depths[index + 1] == depths[arrival.from] + 1
  }
}

// The queue is sorted by depth, and nothing in it is more than one deeper than its front.
spec fn is_in_order(depths: [Int], front: Int) -> Bool {
  every later in 0..depths.size {
    (every earlier in 0..later { depths[earlier] <= depths[later] })
      and if 0 <= front < depths.size { depths[later] <= depths[front] + 1 }
  }
}

proof fn depths_count_arrivals(arrivals: [Arrival], depths: [Int], position: Int) {
  require are_depths(arrivals, depths), 0 <= position <= arrivals.size
  claim depth(arrivals, position) == depths[position]
  decreases position

  if position > 0 {
    depths_count_arrivals(arrivals, depths, arrivals[position - 1].from)
  }
}

// All that the search knows when the arrangement at `front` is the next to be tried.
spec fn Chart.has_searched(
  self,
  town: Town,
  cars: [Car],
  seen: Set<List<Int>>,
  depths: [Int],
  front: Int,
) -> Bool {
  @is_chart_of(town)
    and 0 <= front <= seen.size
    and depths.size == seen.size > 0
    and depths[0] == 0
    and @shows(seen.key_at(0), town, cars, [])
    and is_in_order(depths, front)
    and (every position in 0..seen.size { @is_on_the_way(seen.key_at(position)) })
    and every position in 0..front {
      every turn: Turn { @has_tried(seen, depths, position, turn) }
    }
}

// The chart allows each direction of a solution, and follows it truly.
proof fn the_chart_follows_solutions(
  chart: Chart,
  town: Town,
  cars: [Car],
  turns: [Turn],
  done: Int,
  traffic: [Int],
) {
  require chart.is_chart_of(town), is_solution(town, cars, turns), 0 <= done < turns.size
  require chart.shows(traffic, town, cars, turns[..done])
  claim chart.allows(traffic, turns[done])
  claim every next: List<Int> {
    if chart.leads(traffic, turns[done], next) { chart.shows(next, town, cars, turns[..done + 1]) }
  }

  prove every index in 0..cars.size {
    after(town, cars[index], turns[..done + 1]).status != :afloat
  } by {
    directions.solutions_keep_everyone_dry(town, cars, turns, index, done + 1)
  }
}

// Where this list leads has been seen, at a depth that's no more than its length.
spec fn Chart.has_seen(
  self,
  town: Town,
  cars: [Car],
  seen: Set<List<Int>>,
  depths: [Int],
  turns: [Turn],
) -> Bool {
  require depths.size == seen.size

  any position in 0..seen.size {
    @shows(seen.key_at(position), town, cars, turns) and depths[position] <= turns.size
  }
}

// The search has seen where the first `done` directions of any solution lead.
proof fn has_seen_the_start_of(
  chart: Chart,
  town: Town,
  cars: [Car],
  seen: Set<List<Int>>,
  depths: [Int],
  front: Int,
  turns: [Turn],
  done: Int,
) {
  require chart.has_searched(town, cars, seen, depths, front), is_solution(town, cars, turns)
  require 0 <= done <= turns.size, front == seen.size or done <= depths[front]
  claim chart.has_seen(town, cars, seen, depths, turns[..done])
  decreases done

  if done > 0 {
    has_seen_the_start_of(chart, town, cars, seen, depths, front, turns, done - 1)
    prove every position, traffic in seen.keys() {
      if chart.shows(traffic, town, cars, turns[..done - 1]) and depths[position] <= done - 1 {
        chart.has_seen(town, cars, seen, depths, turns[..done])
      }
    } by {
      // It's shallower than the front of the queue, so every turn has been tried from it.
      prove position < front
      the_chart_follows_solutions(chart, town, cars, turns, done - 1, traffic)
    }
  }
}

// A solution that was no longer than the front is deep would have been seen to get home.
proof fn nothing_nearer_is_home(
  chart: Chart,
  town: Town,
  cars: [Car],
  seen: Set<List<Int>>,
  depths: [Int],
  front: Int,
) {
  require chart.has_searched(town, cars, seen, depths, front), front < seen.size
  claim directions.none_is_shorter(town, cars, depths[front] + 1)

  prove every turns: List<Turn> {
    if is_solution(town, cars, turns) { turns.size > depths[front] }
  } by {
    if turns.size <= depths[front] {
      has_seen_the_start_of(chart, town, cars, seen, depths, front, turns, turns.size)
    }
  }
}

// Once every arrangement has been tried, any solution would have been seen to get home.
proof fn nothing_is_home(
  chart: Chart,
  town: Town,
  cars: [Car],
  seen: Set<List<Int>>,
  depths: [Int],
) {
  require chart.has_searched(town, cars, seen, depths, seen.size)
  claim every turns: List<Turn> { not is_solution(town, cars, turns) }

  prove every turns: List<Turn> { not is_solution(town, cars, turns) } by {
    if is_solution(town, cars, turns) {
      has_seen_the_start_of(chart, town, cars, seen, depths, seen.size, turns, turns.size)
    }
  }
}
