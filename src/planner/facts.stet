// What the searches keep true, for the proof of the planner's claims. None of this runs.

part of planner

spec fn Course.can_play(self, taken: [Size]) -> Bool { is_playable(taken, @grid, @jumps, @tick) }

spec fn Course.added_by(self, taken: [Size]) -> Int { added_by(taken, @grid, @jumps) }

spec fn Course.has_settled(self, jump: Jump, beat: Int) -> Bool {
  has_settled(jump, beat, @grid, @tick)
}

spec fn Course.is_exit(self, exit: Exit, beat: Int) -> Bool {
  @jumps.get(exit.jump) is some(jump)
    and jump.from == beat
    and jump.to < @grid.beats.size
    and exit.landing == @grid.beats[jump.to]
    and if exit.settled is some(settled) { @has_settled(jump, settled) }
}

spec fn taken_up_to(last: Step?) -> [Size] {
  if last is some(step) { step.taken } else { [] }
}

spec fn taken_by(position: Size?, steps: [Step]) -> [Size] {
  if position is some(at) and at < steps.size { steps[at].taken } else { [] }
}

spec fn is_linked(step: Step, steps: [Step]) -> Bool {
  (if step.before is some(at) { at < steps.size })
    and step.taken == taken_by(step.before, steps) + [step.jump]
}

// Says that a way's jumps do reach the beat at its time, and that another may follow there.
spec fn Trail.leads_to(self, way: Way, beat: Int) -> Bool {
  taken = taken_by(way.step, @steps)
  0 <= beat < @course.grid.beats.size
    and (if way.step is some(at) { at < @steps.size })
    and @course.can_play(taken)
    and way.time == @course.grid.beats[beat] + @course.added_by(taken)
    and if taken.size > 0 {
      @course.has_settled(@course.jumps[taken[taken.size - 1]], beat)
    }
}

// Says that a leap's jumps make a route of its length, and that another may follow where it says.
spec fn Trail.admits(self, leap: Leap) -> Bool {
  is_linked(leap.step, @steps)
    and leap.step.jump < @course.jumps.size
    and @course.can_play(leap.step.taken)
    and leap.length == @course.grid.frames + @course.added_by(leap.step.taken)
    and if leap.settled is some(beat) { @course.has_settled(@course.jumps[leap.step.jump], beat) }
}

spec fn Agenda.way_at(self, row: Int, stop: Int, place: Int) -> Way? {
  if 0 <= row < @rows.size and 0 <= stop < @rows[row].size {
    @rows[row][stop].way_at(place)
  } else {
    none
  }
}

// Says that each way waits at a stop that it does reach.
spec fn Agenda.is_sound(self, stops: [Int], trail: Trail) -> Bool {
  every row: Int, stop: Int, place: Int {
    if @way_at(row, stop, place) is some(way) {
      0 <= stop < stops.size and trail.leads_to(way, stops[stop])
    }
  }
}

spec fn Race.is_sound(self) -> Bool {
  @agenda.is_sound(range_list(0, @trail.course.grid.beats.size), @trail)
}

spec fn Sweep.brings(self, way: Way, stop: Int) -> Bool {
  0 <= stop < @stops.size and @trail.leads_to(way, @stops[stop])
}

spec fn Sweep.brings_all(self, walks: [Walk<Used>], stop: Int) -> Bool {
  every walk in walks { @brings(walk.way, stop) }
}

// Says that a rank is that of the route's real length, and no worse than the recording's own.
spec fn is_ranked(taken: [Size], rank: Rank, goal: Goal, course: Course) -> Bool {
  course.can_play(taken)
    and rank.excess == excess_of(course.grid.frames + course.added_by(taken), goal)
    and rank.excess <= excess_of(course.grid.frames, goal)
}

spec fn excess_of(frames: Int, goal: Goal) -> Int {
  max((frames - goal.wanted).abs() - goal.tolerance, 0)
}

// The jumps that a plain route takes, from one of its repeats on.
spec fn taken_from(first: Frozen<Repeat>?) -> [Size] {
  if first is some(repeat) {
    repeated(repeat.jump, repeat.times, taken_from(repeat.next))
  } else {
    []
  }
}

spec fn repeated(jump: Size, times: Int, rest: [Size]) -> [Size] {
  if times <= 0 { rest } else { [jump] + repeated(jump, times - 1, rest) }
}

// Says that some jumps can be played and add so many frames, and that they begin at `beat` or
// later.
spec fn fits(taken: [Size], frames: Int, beat: Int, course: Course) -> Bool {
  course.can_play(taken)
    and course.added_by(taken) == frames
    and if taken.size > 0 { beat <= course.jumps[taken[0]].from < course.grid.beats.size }
}

spec fn Plain.fits_from(self, beat: Int, course: Course) -> Bool {
  fits(taken_from(@first), @extra.frames, beat, course)
}

spec fn Plains.holds(self, plain: Plain) -> Bool {
  any row in @rows {
    any other in row { identical(other, plain) }
  }
}

spec fn Plains.all_fit(self, beat: Int, course: Course) -> Bool {
  every plain: Plain {
    if @holds(plain) { plain.fits_from(beat, course) }
  }
}

// A jump that may follow itself may go in front of any jumps that begin where it does, or later.
proof fn repeats_fit(at: Size, times: Int, rest: [Size], frames: Int, course: Course) {
  require at < course.jumps.size,
    times >= 0,
    course.has_settled(course.jumps[at], course.jumps[at].from)
  require fits(rest, frames, course.jumps[at].from, course)
  claim fits(
    repeated(at, times, rest),
    frames + times * route.frames_added(course.jumps[at], course.grid),
    course.jumps[at].from,
    course,
  )

  if times > 0 { repeats_fit(at, times - 1, rest, frames, course) }
}

// Says that a route takes a jump some times, each of which adds `frames`, and goes on as another.
spec fn Plain.repeats_before(self, jump: Size, frames: Int, rest: Plain) -> Bool {
  @first is some(repeat)
    and repeat.jump == jump
    and identical(repeat.next, rest.first)
    and @extra.frames == rest.extra.frames + repeat.times * frames
}

proof fn repeat_fits(plain: Plain, at: Size, course: Course) {
  require at < course.jumps.size, course.has_settled(course.jumps[at], course.jumps[at].from)

  spec from = course.jumps[at].from
  spec once = route.frames_added(course.jumps[at], course.grid)

  claim every rest: Plain {
    if rest.fits_from(from, course) and plain.repeats_before(at, once, rest) {
      plain.fits_from(from, course)
    }
  }

  if plain.first is some(repeat) {
    frames = plain.extra.frames - repeat.times * once
    if fits(taken_from(repeat.next), frames, from, course) {
      repeats_fit(at, repeat.times, taken_from(repeat.next), frames, course)
    }
  }
}

// Says that each route was there before, or else repeats a jump in front of one of the `later`
// ones.
spec fn Plains.only_adds_repeats(
  self,
  before: Plains,
  jump: Size,
  frames: Int,
  later: Plains,
) -> Bool {
  every plain: Plain {
    if @holds(plain) {
      before.holds(plain) or any rest: Plain {
        later.holds(rest) and plain.repeats_before(jump, frames, rest)
      }
    }
  }
}

proof fn added_repeats_fit(after: Plains, before: Plains, later: Plains, at: Size, course: Course) {
  require at < course.jumps.size, course.has_settled(course.jumps[at], course.jumps[at].from)
  require before.all_fit(course.jumps[at].to, course), later.all_fit(course.jumps[at].from, course)
  require after.only_adds_repeats(
    before,
    at,
    route.frames_added(course.jumps[at], course.grid),
    later,
  )
  claim after.all_fit(course.jumps[at].to, course)

  prove every plain: Plain {
    if after.holds(plain) and not before.holds(plain) {
      plain.fits_from(course.jumps[at].from, course)
    }
  } by {
    repeat_fits(plain, at, course)
  }
}
