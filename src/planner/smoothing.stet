// A second look at a wish that has been met, for a far smoother route.
//
// The planner's searches keep few ways in each tick. So a smooth way that would have ended just
// inside the tolerance can be lost, and leave only a route of many short repeats. Here a way only
// gives up its place to ones that cost no more, so none is lost. That's affordable because most
// ways can soon be seen to cost too much, and usually all of them can.

part of planner

// It only looks for routes that cost less than this share of the one in hand.
const worthwhile_share = 2.0 / 3.0

fn smoothed(found: Found, course: Course, goal: Goal) -> List<Size> {
  proved require is_ranked(found.taken, found.rank, goal, course)
  proved require found.rank.excess == 0
  claim course.can_play(result)
  claim excess_of(course.grid.frames + course.added_by(result), goal) == 0

  // Both of the ways that are kept around another could miss a narrower tolerance.
  if goal.tolerance < course.tick / 2 { return found.taken }

  var ceiling = Ceiling {
    goal,
    cost: worthwhile_share * found.rank.cost,
    per_frame: F64.max_value(),
  }

  for jump in course.jumps {
    added = course.frames_back(jump)
    if added > 0 {
      ceiling.per_frame = min(ceiling.per_frame, cost_of(jump) / F64(added))
    }
  }

  if ceiling.rules_out(course.grid.frames, 0.0) { return found.taken }

  (other, _) = search_within(Limits {}, course, goal, goal.tolerance, ceiling)
  if other.rank.beats(found.rank) { other.taken } else { found.taken }
}

// The cost that a route has to stay under, and the least that any jump costs for a frame that it
// adds.
data Ceiling { goal: Goal, cost: F64, per_frame: F64 }

// Says that a route of this length and cost can't be made to meet the goal under the ceiling.
fn Ceiling.rules_out(self, length: Int, cost: F64) -> Bool {
  lacking = max(@goal.wanted - length, 0)

  // Within the tolerance, it may be cheaper to fall short.
  optional = min(lacking, @goal.tolerance)
  rest = F64(lacking - optional) * @per_frame
    + F64(optional) * min(@per_frame, miss_cost / F64(@goal.rate))
  cost + rest >= @cost
}
