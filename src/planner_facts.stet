// What the search keeps true, for the proof of the planner's claims. None of this runs.

part of planner

spec fn taken_up_to(last: Step?) -> [Size] {
  if last is some(step) { step.taken } else { [] }
}

spec fn taken_by(position: Size?, trail: [Step]) -> [Size] {
  if position is some(at) and at < trail.size { trail[at].taken } else { [] }
}

spec fn is_linked(step: Step, trail: [Step]) -> Bool {
  (if step.before is some(at) { at < trail.size })
    and step.taken == taken_by(step.before, trail) + [step.jump]
}

spec fn is_trail(trail: [Step]) -> Bool {
  every step in trail { is_linked(step, trail) }
}

spec fn is_exit(exit: Exit, beat: Int, grid: Grid, jumps: [Jump], tick: Int) -> Bool {
  jumps.get(exit.jump) is some(jump)
    and jump.from == beat
    and jump.to < grid.beats.size
    and exit.landing == grid.beats[jump.to]
    and if exit.settled is some(settled) { has_settled(jump, settled, grid, tick) }
}

// Says that a way's jumps do reach the beat at its time, and that another may follow there.
spec fn leads_to(way: Way, beat: Int, trail: [Step], grid: Grid, jumps: [Jump], tick: Int) -> Bool {
  taken = taken_by(way.step, trail)
  0 <= beat < grid.beats.size
    and (if way.step is some(at) { at < trail.size })
    and is_playable(taken, grid, jumps, tick)
    and way.time == grid.beats[beat] + added_by(taken, grid, jumps)
    and if taken.size > 0 { has_settled(jumps[taken[taken.size - 1]], beat, grid, tick) }
}

spec fn Agenda.way_at(self, row: Int, place: Int) -> Way? {
  if 0 <= row < @rows.size and 0 <= place < @rows[row].size { @rows[row][place] } else { none }
}

spec fn Agenda.is_sound(self, trail: [Step], grid: Grid, jumps: [Jump], tick: Int) -> Bool {
  every row: Int, place: Int {
    if @way_at(row, place) is some(way) { leads_to(way, place / n, trail, grid, jumps, tick) }
  }
}

spec fn Waiting.way_at(self, row: Int, stop: Int, place: Int) -> Way? {
  if 0 <= row < @rows.size and 0 <= stop < @rows[row].size and 0 <= place < @rows[row][stop].size {
    @rows[row][stop][place].way
  } else {
    none
  }
}

spec fn Waiting.is_sound(
  self,
  stops: [Size],
  trail: [Step],
  grid: Grid,
  jumps: [Jump],
  tick: Int,
) -> Bool {
  every row: Int, stop: Int, place: Int {
    if @way_at(row, stop, place) is some(way) {
      0 <= stop < stops.size and leads_to(way, stops[stop], trail, grid, jumps, tick)
    }
  }
}

// Says that a rank is that of the route's real length, and no worse than the recording's own.
spec fn is_ranked(
  taken: [Size],
  rank: Rank,
  goal: Goal,
  grid: Grid,
  jumps: [Jump],
  tick: Int,
) -> Bool {
  is_playable(taken, grid, jumps, tick)
    and rank.excess == excess_of(grid.frames + added_by(taken, grid, jumps), goal)
    and rank.excess <= excess_of(grid.frames, goal)
}

spec fn excess_of(frames: Int, goal: Goal) -> Int {
  max((frames - goal.wanted).abs() - goal.tolerance, 0)
}
