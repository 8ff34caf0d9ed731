// The smoothing search, which looks for a far smoother route once a wish has been met.
//
// The narrow and wide searches keep few ways in each tick. So a smooth way that would have ended
// just inside the tolerance can be lost, and leave only a route of many short repeats. Here a way
// only gives up its place to ones that cost no more, so none is lost. That's affordable because
// most ways can soon be seen to cost too much, and usually all of them can.

part of planner

// It only looks for routes that cost less than this share of the one in hand.
const worthwhile_share = 2.0 / 3.0

fn smoothed(found: Found, course: Course, goal: Goal) -> List<Size> {
  proved require is_ranked(found.taken, found.rank, goal, course)
  proved require found.rank.excess == 0
  claim course.can_play(result)
  claim excess_of(course.grid.frames + course.added_by(result), goal) == 0

  // Both of the ways that are kept around another could miss a narrower tolerance.
  if goal.tolerance < course.tick / 2 { return found.taken }

  ceiling = Ceiling(course, goal, worthwhile_share * found.rank.cost)
  if ceiling.rules_out(course.grid.frames, 0.0) { return found.taken }

  other = search_smoother(course, goal, ceiling)
  if other.rank.beats(found.rank) { other.taken } else { found.taken }
}

fn search_smoother(course: Course, goal: Goal, ceiling: Ceiling) -> Found {
  claim is_ranked(result.taken, result.rank, goal, course)

  // Only cost is limited, and a way has that already, so a walk carries nothing else.
  var sweep = Sweep(course, goal, :by_length, ())
  while sweep.next_crowd() is some((stop, crowd)) {
    var walks = take crowd
    drop_outdone(edit walks, walk => {
      Score { frames: walk.way.time, cost: walk.way.cost, spent: walk.way.cost }
    })

    for walk in walks {
      for exit in course.exits[sweep.beat_at(stop)] {
        leap = sweep.trail.leap(walk.way, exit)
        sweep.trail.consider(leap)
        if ceiling.rules_out(leap.length, leap.cost) { continue }
        if sweep.stop_after(leap) is some(next) { sweep.land(leap, next, ()) }
      }

      sweep.play_on(stop, walk)
    }
  }

  sweep.trail.best_route()
}

// The cost that a route has to stay under, and the least that any jump costs for a frame that it
// adds.
data Ceiling { goal: Goal, cost: F64, per_frame: F64 }

fn Ceiling.new(course: Course, goal: Goal, cost: F64) -> Ceiling {
  var per_frame = F64.max_value()
  for jump in course.jumps {
    added = frames_back(jump, course.grid)
    if added > 0 { per_frame = min(per_frame, cost_of(jump) / F64(added)) }
  }

  Ceiling { goal, cost, per_frame }
}

// Says that a route of this length and cost can't be made to meet the goal under the ceiling.
fn Ceiling.rules_out(self, length: Int, cost: F64) -> Bool {
  lacking = max(@goal.wanted - length, 0)

  // Within the tolerance, it may be cheaper to fall short.
  optional = min(lacking, @goal.tolerance)
  rest = F64(lacking - optional) * @per_frame
    + F64(optional) * min(@per_frame, miss_cost / F64(@goal.rate))
  cost + rest >= @cost
}
