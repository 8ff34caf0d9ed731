// Chooses the jumps that bring a tune near a wanted length.
//
// It follows every way through the tune at once, in order of playing time. Ways that reach the same
// beat within the same tick have nearly the same future, so only the smoothest is followed further.
// That keeps the work in proportion to the wanted length.
//
// But a way can lose to one that's a little later, and that one to a later one still, until the
// lengths that are left are seconds from one that was lost. So before a wish is given up, a second
// search follows the earliest and the latest way in each tick. Any way that it drops lies between
// two that it keeps, less than a tick apart, and that stays so however often they're merged again.
// So it ends within half a tick of the wish, or else as near as any route does. It follows the
// smoothest way too, or it would take any number of jumps to gain a few frames.
//
// Either search can lose a far smoother route, so one that meets the wish is given a second look.

part planner/facts, planner/limits, planner/plain, planner/smoothing

import ./grid { Grid }
import ./route { Jump, Route }
import ./sound { SampleRate }

const ticks_per_second = 4

// After a jump, the music plays on for at least one eight-count, so that it never stutters.
const settling_beats = 8

// Even a perfect jump costs this much on top of its difference. So a few long repeats are preferred
// to one phrase that goes round and round.
const jump_cost = 0.1

// What it costs to miss the wanted length by a second, within the tolerance.
const miss_cost = 0.02

// Says that `taken` has positions in `jumps`, and that each jump has settled before the next.
pub spec fn is_playable(taken: [Size], grid: Grid, jumps: [Jump], pause: Int) -> Bool {
  (every at in taken { at < jumps.size }) and every k in 1..taken.size {
    has_settled(jumps[taken[k - 1]], jumps[taken[k]].from, grid, pause)
  }
}

// Says that `beat` is at least eight beats and `pause` frames after a jump has landed.
pub spec fn has_settled(jump: Jump, beat: Int, grid: Grid, pause: Int) -> Bool {
  jump.to + 8 <= beat < grid.beats.size and grid.beats[jump.to] + pause <= grid.beats[beat]
}

// How many frames longer a tune gets by the jumps that are taken.
pub spec fn added_by(taken: [Size], grid: Grid, jumps: [Jump]) -> Int {
  taken.sum(at => if jumps.get(at) is some(jump) { route.frames_added(jump, grid) } else { 0 })
}

// Returns positions in `jumps`, in the order they're taken. They make the cheapest route that was
// found within `tolerance` of `wanted` frames, or failing that, the nearest.
pub fn choose_jumps(
  grid: Grid,
  jumps: [Jump],
  rate: SampleRate,
  wanted: Size,
  tolerance: Size,
) -> List<Size> {
  claim is_playable(result, grid, jumps, Int(rate).ceil_div(4))

  // Jumps are never taken only to end up further from the wish.
  claim (grid.frames + added_by(result, grid, jumps) - wanted).abs()
    <= max(tolerance, (grid.frames - wanted).abs())

  goal = Goal { wanted, tolerance, rate }
  tick = Int(rate).ceil_div(ticks_per_second)

  found = search_usual(grid, jumps, goal, tick)
  if found.rank.excess == 0 { smoothed(found, grid, jumps, goal, tick) } else { found.taken }
}

fn search_usual(grid: Grid, jumps: [Jump], goal: Goal, tick: Size) -> Found {
  claim is_ranked(result.taken, result.rank, goal, grid, jumps, tick)

  narrow = search(grid, jumps, goal, tick, [Lane.smoothest])
  if narrow.rank.excess == 0 { return narrow }

  wide = search(grid, jumps, goal, tick, [Lane.smoothest, :earliest, :latest])
  if wide.rank.excess == 0 { return wide }

  // The wide search's routes can be rougher, which a gain too small to notice isn't worth.
  is_close = 2 * (narrow.rank.excess + goal.tolerance) < tick
  if not is_close and wide.rank.beats(narrow.rank) { wide } else { narrow }
}

data Found { taken: List<Size>, rank: Rank }

// The goal decides when to stop, but never which ways are followed. That's why a length that was
// found for one wish is found again when it's asked for.
fn search<n>(grid: Grid, jumps: [Jump], goal: Goal, tick: Size, lanes: [Lane; n]) -> Found {
  claim is_ranked(result.taken, result.rank, goal, grid, jumps, tick)

  exits = exits_by_beat(grid, jumps, tick)
  var agenda = Agenda { beats: grid.beats.size, tick, lanes }, trail = List<Step>()
  var best = goal.rank(grid.frames, 0.0), last_step: Step? = none
  _ = agenda.offer(0, Way { time: grid.beats[0], cost: 0.0, step: none })

  while not agenda.rows.is_empty() {
    invariant is_trail(trail)
    invariant agenda.is_sound(trail, grid, jumps, tick)
    invariant if last_step is some(last) { is_linked(last, trail) }
    invariant is_ranked(taken_up_to(last_step), best, goal, grid, jumps, tick)

    if goal.is_over(agenda.first_tick * tick, best) { break }

    for place in 0..agenda.rows[0].size {
      invariant is_trail(trail)
      invariant agenda.is_sound(trail, grid, jumps, tick)
      invariant if last_step is some(last) { is_linked(last, trail) }
      invariant is_ranked(taken_up_to(last_step), best, goal, grid, jumps, tick)

      way = agenda.rows[0][place] else continue
      beat = place / lanes.size
      prove identical(agenda.way_at(0, place), way)
      prove leads_to(way, beat, trail, grid, jumps, tick)
      if beat + 1 < grid.beats.size {
        onward = Way { ..way, time: way.time + grid.beats[beat + 1] - grid.beats[beat] }
        _ = agenda.offer(beat + 1, onward)
      }

      for exit in exits[beat] {
        invariant is_trail(trail)
        invariant agenda.is_sound(trail, grid, jumps, tick)
        invariant if last_step is some(last) { is_linked(last, trail) }
        invariant is_ranked(taken_up_to(last_step), best, goal, grid, jumps, tick)
        invariant leads_to(way, beat, trail, grid, jumps, tick)

        step = step_after(way, exit, trail)
        prove is_exit(exit, beat, grid, jumps, tick)
        prove is_playable(step.taken, grid, jumps, tick)
        prove added_by(step.taken, grid, jumps) == way.time - exit.landing
        cost = way.cost + exit.cost
        rank = goal.rank(way.time + grid.frames - exit.landing, cost)
        if rank.beats(best) { (best, last_step) = (rank, step) }

        settled = exit.settled else continue
        onward = Way { time: way.time + grid.beats[settled] - exit.landing, cost, step: trail.size }
        if agenda.offer(settled, onward) { trail.push(step) }
      }
    }

    agenda.advance()
  }

  Found { taken: retrace(trail, last_step), rank: best }
}

data Goal { wanted: Size, tolerance: Size, rate: SampleRate }

// How good a whole route is. `excess` is the frames by which it's outside the tolerance.
data Rank { excess: Int, cost: F64 }

fn Goal.rank(self, frames: Int, cost: F64) -> Rank {
  miss = (frames - @wanted).abs()
  Rank { excess: max(miss - @tolerance, 0), cost: cost + miss_cost * F64(miss) / F64(@rate) }
}

// Past the wanted length, a search stops once even a route with no cost couldn't do better.
fn Goal.is_over(self, now: Int, best: Rank) -> Bool {
  now > @wanted and not @rank(now, 0.0).beats(best)
}

fn Rank.beats(self, other: Rank) -> Bool {
  @excess < other.excess or (@excess == other.excess and @cost < other.cost)
}

fn cost_of(jump: Jump) -> F64 { jump_cost + F64(jump.difference) }

// A jump, with the frame that it lands on, and the first beat from which another may follow.
data Exit { jump: Size, cost: F64, landing: Size, settled: Size? }

fn exits_by_beat(grid: Grid, jumps: [Jump], tick: Size) -> List<List<Exit>> {
  claim result.size == grid.beats.size
  claim every beat, leaving in result {
    every exit in leaving { is_exit(exit, beat, grid, jumps, tick) }
  }

  var exits = List.filled(grid.beats.size, List<Exit>())
  for at, jump in jumps {
    landing = grid.beats[jump.to]

    // However short the beats are, a jump has to lead to a later tick, or its way would be missed.
    beat =
      max(jump.to + settling_beats, grid.beats.partition_point(frame => frame < landing + tick))
    settled: Size? = if beat < grid.beats.size { beat } else { none }
    exits[jump.from].push(Exit { jump: at, cost: cost_of(jump), landing, settled })
  }

  exits
}

// One way to reach a beat: the frame at which it's due, and the last jump so far, in the trail.
data Way { time: Size, cost: F64, step: Size? }

// A jump that a way took, and where the one before it is in the trail. Proofs also see all the
// jumps up to this one.
data Step { jump: Size, before: Size?, taken: ProofOnly<List<Size>> }

fn step_after(way: Way, exit: Exit, trail: [Step]) -> Step {
  Step {
    jump: exit.jump,
    before: way.step,
    taken: proof_only(taken_by(way.step, trail) + [exit.jump]),
  }
}

fn retrace(trail: [Step], last: Step?) -> List<Size> {
  proved require is_trail(trail) and if last is some(step) { is_linked(step, trail) }
  claim result == taken_up_to(last)

  var taken = List<Size>(), next = last
  while next is some(step) {
    invariant if next is some(due) { is_linked(due, trail) }
    invariant taken_up_to(next) + taken.reversed() == taken_up_to(last)

    taken.push(step.jump)
    next = step.before.map(at => trail[at])
  }

  taken.reversed()
}

// Which to keep, of the ways that reach a beat in the same tick.
type Lane = smoothest | earliest | latest

fn Lane.prefers(self, way: Way, rival: Way) -> Bool {
  match self {
    :earliest if way.time != rival.time => way.time < rival.time
    :latest if way.time != rival.time => way.time > rival.time
    else => way.cost < rival.cost
  }
}

// The ways that are yet to be followed. There's a row for each tick from `first_tick` on, which is
// either empty or has a place for each lane of each beat.
type Agenda<n> {
  beats: Size,
  tick: Size,
  lanes: [Lane; n],
  first_tick: Size = 0,
  rows: Deque<List<Way?>> = Deque(),
}

// Puts a way in each lane where it's the best so far, and says whether there was one.
fn Agenda.offer(edit self, beat: Size, way: Way) -> Bool {
  claim every row: Int, place: Int {
    identical(@way_at(row, place), (old self).way_at(row, place))
      or (result and place / n == beat and identical(@way_at(row, place), way))
  }

  ticks_ahead = way.time / @tick - @first_tick
  while @rows.size <= ticks_ahead { @rows.push_back([]) }
  edit row = @rows[ticks_ahead]
  if row.is_empty() { row = List.filled(@beats * @lanes.size, none) }

  var is_kept = false
  for at, lane in @lanes {
    place = beat * @lanes.size + at
    if row[place] is some(rival) and not lane.prefers(way, rival) { continue }
    row[place] = way
    is_kept = true
  }

  is_kept
}

fn Agenda.advance(edit self) {
  claim every row: Int, place: Int {
    if @way_at(row, place) is some(way) { identical((old self).way_at(row + 1, place), way) }
  }

  _ = @rows.pop_front()
  @first_tick += 1
}
