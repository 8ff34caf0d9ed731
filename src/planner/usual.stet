// The narrow and the wide search, which know nothing of a teacher's limits.
//
// The narrow search follows only the smoothest of the ways that reach a beat in the same tick. But
// a way can lose to one that's a little later, and that one to a later one still, until the lengths
// that are left are seconds from one that was lost.
//
// So the wide search follows the earliest and the latest way in each tick. Any way that it drops
// lies between two that it keeps, less than a tick apart, and that stays so however often they're
// merged again. So it ends within half a tick of the wish, or else as near as any route does. It
// follows the smoothest way too, or it would take any number of jumps to gain a few frames.

part of planner

fn search_usual(course: Course, goal: Goal) -> Found {
  claim is_ranked(result.taken, result.rank, goal, course)

  narrow = search_lanes(course, goal, [Lane.smoothest])
  if narrow.rank.excess == 0 { return narrow }

  wide = search_lanes(course, goal, [Lane.smoothest, :earliest, :latest])
  if wide.rank.excess == 0 { return wide }

  // The wide search's routes can be rougher, which a gain too small to notice isn't worth.
  is_close = 2 * (narrow.rank.excess + goal.tolerance) < course.tick
  if not is_close and wide.rank.beats(narrow.rank) { wide } else { narrow }
}

// The goal decides when to stop, but never which ways are followed. That's why a length that was
// found for one wish is found again when it's asked for.
fn search_lanes<n>(course: Course, goal: Goal, lanes: [Lane; n]) -> Found {
  claim is_ranked(result.taken, result.rank, goal, course)

  Course { grid, tick, .. } = course
  var trail = Trail(course, goal)
  var agenda = Agenda<Leaders<n>> { stops: List.filled_by(grid.beats.size, beat => beat) }
  first = trail.first_way()
  _ = agenda.cell(first.time / tick, 0).offer(first, lanes)

  while not agenda.rows.is_empty() and not trail.is_over_at(agenda.first_tick) {
    invariant agenda.is_sound(trail)

    for beat in 0..agenda.rows[0].size {
      for leader in copy agenda.rows[0][beat].ways {
        way = leader else continue
        if beat + 1 < grid.beats.size {
          onward = course.play_on(way, beat, beat + 1)
          _ = agenda.cell(onward.time / tick, beat + 1).offer(onward, lanes)
        }

        for exit in course.exits[beat] {
          leap = trail.leap(way, exit)
          trail.consider(leap)

          settled = leap.settled else continue
          landed = trail.way_after(leap, settled)
          if agenda.cell(landed.time / tick, settled).offer(landed, lanes) { trail.extend(leap) }
        }
      }
    }

    agenda.advance()
  }

  trail.best_route()
}

// Which to keep, of the ways that reach a beat in the same tick.
type Lane = smoothest | earliest | latest

fn Lane.prefers(self, way: Way, rival: Way) -> Bool {
  match self {
    :earliest if way.time != rival.time => way.time < rival.time
    :latest if way.time != rival.time => way.time > rival.time
    else => way.cost < rival.cost
  }
}

// The best way so far in each lane.
data Leaders<n> { ways: [Way?; n] }

Leaders<n> is Cell {
  fn empty() -> Leaders<n> { Leaders { ways: [none; n] } }

  spec fn way_at(self, place: Int) -> Way? {
    if 0 <= place < n { @ways[place] } else { none }
  }
}

// Puts a way in each lane where it's the best so far, and says whether there was one.
fn Leaders.offer(edit self, way: Way, lanes: [Lane; n]) -> Bool {
  claim every at in 0..n {
    identical(@ways[at], (old @ways)[at]) or (result and identical(@ways[at], way))
  }

  var is_kept = false
  for at, lane in lanes {
    if @ways[at] is some(rival) and not lane.prefers(way, rival) { continue }
    @ways[at] = way
    is_kept = true
  }

  is_kept
}
