// Slow and obvious searches, which the planner's are compared with. They share no code with it.

import ../grid { Grid }
import ../route { Jump }

// Says that one jump has settled before another, at 100 frames a second.
pub fn may_follow(grid: Grid, before: Jump, next: Jump) -> Bool {
  next.from >= before.to + 8 and grid.beats[next.from] >= grid.beats[before.to] + 25
}

// Tries every route that takes no jump after `latest` frames, and returns each one's length and
// cost. Of those with the same last landing and the same length, it keeps the cheapest.
pub fn every_route(grid: Grid, jumps: [Jump], latest: Int, pause: Int = 0) -> List<(Int, F64)> {
  var cheapest = Map<(Int, Int), F64>(), due = Deque<(Int, Int, F64)>()
  due.push_back((0, grid.frames, 0.0))
  while due.pop_front() is some((earliest, frames, cost)) {
    if cheapest.get((earliest, frames)) is some(known) and known <= cost { continue }
    cheapest[(earliest, frames)] = cost

    for next in jumps {
      time = frames - (grid.frames - grid.beats[next.from])
      if next.from < earliest or time > latest { continue }

      length = frames + grid.beats[next.from] - grid.beats[next.to]
      paused = grid.beats.count(frame => frame < grid.beats[next.to] + pause)
      due.push_back((max(next.to + 8, paused), length, cost + 0.1 + F64(next.difference)))
    }
  }

  cheapest.map((state, cost) => (state.1, cost))
}

// Every length that a route can have, if it takes no jump after `latest` frames. Nothing is merged
// unless it's the same to the frame.
pub fn every_length(grid: Grid, jumps: [Jump], latest: Int) -> List<Int> {
  var lengths = Set<Int>(), seen = Set<(Int, Int)>(), due = List<(Int, Int)>()
  lengths.add(grid.frames)
  for at, first in jumps { due.push((at, grid.beats[first.from])) }

  while due.pop() is some((at, time)) {
    if time > latest or seen.has((at, time)) { continue }
    seen.add((at, time))

    landing = grid.beats[jumps[at].to]
    lengths.add(time + grid.frames - landing)
    for next_at, next in jumps {
      if may_follow(grid, jumps[at], next) {
        due.push((next_at, time + grid.beats[next.from] - landing))
      }
    }
  }

  lengths.keys()
}

// Every length that a route of at most so many jumps can have, found one more jump at a time.
pub fn every_length_within(splices: Int, grid: Grid, jumps: [Jump]) -> List<Int> {
  var lengths = Set.of([Int(grid.frames)]), routes: List<(Int?, Int)> = [(none, grid.frames)]
  for _ in 0..splices {
    var longer = Set<(Int?, Int)>()
    for (last, length) in routes {
      for at, next in jumps {
        if last is some(before) and not may_follow(grid, jumps[before], next) { continue }
        longer.add((at, length + grid.beats[next.from] - grid.beats[next.to]))
      }
    }

    routes = longer.keys()
    lengths.extend(routes.map(found => found.1))
  }

  lengths.keys()
}

// The length of every plain route within the limits.
pub fn every_plain_length(plays: Size, splices: Int, grid: Grid, jumps: [Jump]) -> List<Int> {
  var routes: List<(Int, Int, Int)> = [(0, grid.frames, 0)]
  for next in jumps.filter(back => may_follow(grid, back, back)).sorted_by(back => back.to) {
    added = grid.beats[next.from] - grid.beats[next.to]
    for (repeated_up_to, length, used) in copy routes {
      if repeated_up_to > next.to { continue }
      for times in 1..plays {
        if used + times <= splices {
          routes.push((next.from, length + times * added, used + times))
        }
      }
    }
  }

  routes.map(found => found.1)
}
