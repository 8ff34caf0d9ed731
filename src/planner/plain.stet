// The plain search, which misses no plain route however few plays are allowed.
//
// In a plain route, each jump goes back far enough to be taken twice running, and no two different
// jumps repeat the same beat. So each may be taken until its own beats have had all their plays,
// whatever the others do, and nothing has to be counted.
//
// The search goes backward through the tune, and puts repeats in front of the routes that it has.
// Of those that add the same number of ticks, it keeps the shortest, the longest and the smoothest,
// and a route only gives way to one with no more splices. So any route that it drops lies between
// two that it keeps, less than a tick apart.

part of planner

// It skips routes that are sure to miss by more than `miss` frames. Those never outdo the others,
// so a length that was found for one wish is found again when it's asked for.
fn search_plain(limits: Limits, course: Course, goal: Goal, miss: Int) -> Found {
  claim is_ranked(result.taken, result.rank, goal, course)

  Course { grid, jumps, tick, .. } = course
  needed = (goal.wanted - miss - grid.frames) / tick
  last_row = (goal.wanted + miss - grid.frames) / tick

  // `later` has the routes that repeat nothing before this beat. The others wait at the first beat
  // that they repeat.
  var later = Plains { tick }, earlier = List.filled(grid.beats.size, Plains { tick })
  later.add(Plain { extra: Score { frames: 0, cost: 0.0, spent: 0.0 }, first: none })

  for beat, leaving in reverse course.exits {
    invariant later.all_fit(beat, course)
    invariant every start, waiting in earlier { waiting.all_fit(start, course) }

    later.merge(replace(edit earlier[beat], Plains { tick }))
    first_row = first_row_at(beat, needed, limits, course)
    for exit in leaving {
      invariant later.all_fit(beat, course)
      invariant every start, waiting in earlier { waiting.all_fit(start, course) }

      if not (exit.settled is some(settled) and settled <= beat) { continue }

      // Splices aren't counted unless they're limited, so that fewer routes are kept.
      once = Score {
        frames: grid.beats[beat] - exit.landing,
        cost: exit.cost,
        spent: if limits.splices is none { 0.0 } else { 1.0 },
      }

      to = jumps[exit.jump].to
      prove course.is_exit(exit, beat)
      spec before = earlier[to]
      earlier[to].add_repeats(exit.jump, once, later, limits, first_row, last_row)
      proof added_repeats_fit(earlier[to], before, later, exit.jump, course)
    }
  }

  var best = goal.rank(grid.frames, 0.0), first: Frozen<Repeat>? = none
  for row in later.rows {
    invariant is_ranked(taken_from(first), best, goal, course)

    for plain in row {
      invariant is_ranked(taken_from(first), best, goal, course)

      prove later.holds(plain)
      rank = goal.rank(grid.frames + plain.extra.frames, plain.extra.cost)
      if rank.beats(best) { (best, first) = (rank, plain.first) }
    }
  }

  Found { taken: spell_out(first), rank: best }
}

// The first row from which repeats before this beat could lead to the `needed` one. Each of them
// may gain a row by rounding.
fn first_row_at(beat: Size, needed: Int, limits: Limits, course: Course) -> Size {
  plays = limits.plays else return 0
  frames = (plays - 1).checked_mul(course.grid.beats[beat]) else return 0
  max(max(needed - beat / settling_beats, 0) - frames / course.tick, 0)
}

// A plain route, by what it adds to the tune and the first of its repeats.
data Plain { extra: Score, first: Frozen<Repeat>? }

// A jump that's taken several times running, and the repeat that follows it.
data Repeat { jump: Size, times: Size, next: Frozen<Repeat>? }

fn Score.plus(self, more: Score) -> Score {
  Score { frames: @frames + more.frames, cost: @cost + more.cost, spent: @spent + more.spent }
}

fn spell_out(first: Frozen<Repeat>?) -> List<Size> {
  claim result == taken_from(first)

  var taken = List<Size>(), due = first
  while due is some(repeat) {
    invariant taken + taken_from(due) == taken_from(first)

    for done in 0..repeat.times {
      invariant taken + repeated(repeat.jump, repeat.times - done, taken_from(repeat.next))
        == taken_from(first)

      taken.push(repeat.jump)
    }

    due = repeat.next
  }

  taken
}

// Plain routes, in a row for each number of ticks that they add.
type Plains { tick: Size, rows: List<List<Plain>> = [] }

// Adds the routes that take a jump once or more, and then go on as one of the `later` ones does.
fn Plains.add_repeats(
  edit self,
  jump: Size,
  once: Score,
  later: Plains,
  limits: Limits,
  first_row: Int,
  last_row: Int,
) {
  claim @only_adds_repeats(old self, jump, once.frames, later)

  for row in first_row..later.rows.size {
    for rest in later.rows[row] {
      var extra = rest.extra
      for times in 1..(limits.plays else Int.max_value()) {
        invariant extra.frames == rest.extra.frames + (times - 1) * once.frames

        extra = extra.plus(once)
        if extra.frames / @tick > last_row { break }
        if limits.splices is some(most) and extra.spent > F64(most) { break }

        // Routes that outdo this one without the jump can still take it as often as this one could.
        if later.outdoes(extra) { break }
        if @outdoes(extra) { continue }
        @add(Plain { extra, first: Frozen.of(Repeat { jump, times, next: rest.first }) })
      }
    }
  }
}

fn Plains.merge(edit self, take others: Plains) {
  claim every plain: Plain {
    if @holds(plain) { (old self).holds(plain) or (old others).holds(plain) }
  }

  for row in take others.rows {
    for plain in take row {
      if not @outdoes(plain.extra) { @add(plain) }
    }
  }
}

// Adds a route, and drops those that it leaves outdone.
fn Plains.add(edit self, take plain: Plain) {
  claim every other: Plain {
    if @holds(other) { (old self).holds(other) or identical(other, old plain) }
  }

  ticks = plain.extra.frames / @tick
  while @rows.size <= ticks { @rows.push([]) }
  edit row = @rows[ticks]
  row.push(plain)
  drop_outdone(edit row, rival => rival.extra)
}

fn Plains.outdoes(self, extra: Score) -> Bool {
  @rows.get(extra.frames / @tick) is some(row) and is_outdone(extra, row, rival => rival.extra)
}
