// The splices search, which keeps within most splices and misses no route.
//
// Like the wide search, it follows the smoothest, earliest and latest ways to reach a beat in each
// tick. But a way only gives up its place to ones with no more splices. So any way that it drops
// lies between two that it keeps, which can go wherever that one could.

part of planner

// Some route within the limit misses by no more than `miss` frames, so a way that has too few
// splices left to do as well is dropped. Apart from that, the goal only decides when to stop. A
// dropped way could only have displaced others that are dropped, so a length that was found for one
// wish is found again when it's asked for.
fn search_splices(course: Course, goal: Goal, most_splices: Int, miss: Int) -> (Found, Flanks) {
  claim is_ranked(result.0.taken, result.0.rank, goal, course)

  // What a walk has used is its number of splices.
  var sweep = Sweep(course, goal, :by_length, Size(0)), flanks = Flanks {}
  if most_splices == 0 { return (sweep.trail.best_route(), flanks) }

  reach = Reach(course, goal, miss)
  while sweep.next_crowd() is some((stop, crowd)) {
    var walks = take crowd
    drop_outdone(edit walks, walk => {
      Score { frames: walk.way.time, cost: walk.way.cost, spent: F64(walk.used) }
    })

    for walk in walks {
      for exit in course.exits[sweep.beat_at(stop)] {
        leap = sweep.trail.leap(walk.way, exit)
        sweep.trail.consider(leap)
        flanks.note(leap.length, goal.wanted)

        // Its route has been ranked, so it's only worth following if it may take another jump.
        splices = walk.used + 1
        if splices + max(1, reach.splices_from(leap.length)) > most_splices { continue }
        if sweep.stop_after(leap) is some(next) { sweep.land(leap, next, splices) }
      }

      sweep.play_on(stop, walk)
    }
  }

  (sweep.trail.best_route(), flanks)
}

// The length that routes have to reach, and the most that one splice can add, in whole ticks.
data Reach { tick: Size, needed: Int, stride: Int }

fn Reach.new(course: Course, goal: Goal, miss: Int) -> Reach {
  tick = course.tick
  var stride = 1
  for jump in course.jumps {
    stride = max(stride, frames_back(jump, course.grid).ceil_div(tick))
  }

  Reach { tick, needed: (goal.wanted - max(miss, max(goal.tolerance, tick))) / tick, stride }
}

// The fewest splices that it could take to get there, from a route of this many frames.
fn Reach.splices_from(self, length: Int) -> Int { (@needed - length / @tick).ceil_div(@stride) }

// How near the wish can be met by going round and round one repeat.
fn miss_by_one_jump(course: Course, wanted: Size, most_splices: Int) -> Int {
  grid = course.grid
  lacking = max(wanted - grid.frames, 0)
  var miss = (wanted - grid.frames).abs()
  for jump in course.jumps {
    added = frames_back(jump, grid)
    if jump.to + settling_beats > jump.from or added < course.tick { continue }

    times = min((lacking + added / 2) / added, most_splices)
    miss = min(miss, (grid.frames + times * added - wanted).abs())
  }

  miss
}
