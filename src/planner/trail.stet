// How a search takes a jump, ranks the route that it makes, and remembers the way.

part of planner

// One way to reach a beat: the frame at which it's due, and its last jump so far, in the trail.
data Way { time: Size, cost: F64, step: Size? }

// The same way, once it has played on from one beat to a later one.
fn Course.play_on(self, way: Way, from: Size, to: Size) -> Way {
  Way { ..way, time: way.time + @grid.beats[to] - @grid.beats[from] }
}

// A jump that a way took, and where the one before it is in the trail. Proofs also see all the
// jumps up to this one.
data Step { jump: Size, before: Size?, taken: ProofOnly<List<Size>> }

// A way that has just taken a jump.
data Leap {
  step: Step,
  cost: F64,
  // How long its route is, if it now plays on to the end.
  length: Size,
  // The first beat from which it may take another.
  settled: Size?,
}

// The jumps that a search's ways have taken, and the best route that it has seen.
type Trail { course: read Course, goal: Goal, steps: List<Step>, best: Rank, best_step: Step? }
  claim every step in @steps { is_linked(step, @steps) }
  claim if @best_step is some(last) { is_linked(last, @steps) }
  claim is_ranked(taken_up_to(@best_step), @best, @goal, @course)

// The route to beat is the recording as it is.
fn Trail.new(course: Course, goal: Goal) -> Trail {
  Trail { course, goal, steps: [], best: goal.rank(course.grid.frames, 0.0), best_step: none }
}

// The way that plays from the start of the recording to its first beat.
fn Trail.first_way(self) -> Way { Way { time: @course.grid.beats[0], cost: 0.0, step: none } }

fn Trail.leap(self, way: Way, exit: Exit) -> Leap {
  spec taken = taken_by(way.step, @steps) + [exit.jump]

  Leap {
    step: Step { jump: exit.jump, before: way.step, taken: proof_only(taken) },
    cost: way.cost + exit.cost,
    length: way.time + @course.grid.frames - exit.landing,
    settled: exit.settled,
  }
}

// Keeps the route that ends with this leap, if it's the best so far.
fn Trail.consider(edit self, leap: Leap) {
  proved require @admits(leap)

  rank = @goal.rank(leap.length, leap.cost)
  if rank.beats(@best) { (@best, @best_step) = (rank, leap.step) }
}

// The way that plays on from a leap to a later beat. To follow it, `extend` the trail next.
fn Trail.way_after(self, leap: Leap, beat: Size) -> Way {
  time = leap.length - (@course.grid.frames - @course.grid.beats[beat])
  Way { time, cost: leap.cost, step: @steps.size }
}

fn Trail.extend(edit self, leap: Leap) {
  proved require @admits(leap)

  @steps.push(leap.step)
}

// Past the wanted length, a search stops once even a route with no cost couldn't do better.
fn Trail.is_over_at(self, tick: Int) -> Bool {
  now = tick * @course.tick
  now > @goal.wanted and not @goal.rank(now, 0.0).beats(@best)
}

fn Trail.best_route(self) -> Found {
  claim is_ranked(result.taken, result.rank, @goal, @course)

  var taken = List<Size>(), next = @best_step
  while next is some(step) {
    invariant if next is some(due) { is_linked(due, @steps) }
    invariant taken_up_to(next) + taken.reversed() == taken_up_to(@best_step)

    taken.push(step.jump)
    next = step.before.map(at => @steps[at])
  }

  Found { taken: taken.reversed(), rank: @best }
}
