// Chooses the jumps that bring a tune near a wanted length.
//
// It follows every way through the tune at once, in order of playing time. Ways that reach the same
// beat within the same tick have nearly the same future, so only the smoothest is followed further.
// That keeps the work in proportion to the wanted length.
//
// But a way can lose to one that's a little later, and that one to a later one still, until the
// lengths that are left are seconds from one that was lost. So before a wish is given up, a second
// search follows the earliest and the latest way in each tick. Any way that it drops lies between
// two that it keeps, less than a tick apart, and that stays so however often they're merged again.
// So it ends within half a tick of the wish, or else as near as any route does. It follows the
// smoothest way too, or it would take any number of jumps to gain a few frames.
//
// Either search can lose a far smoother route, so one that meets the wish is given a second look.

part planner/course, planner/facts, planner/limits, planner/plain, planner/smoothing, planner/trail

import ./grid { Grid }
import ./route { Jump, Route }
import ./sound { SampleRate }

// Says that `taken` has positions in `jumps`, and that each jump has settled before the next.
pub spec fn is_playable(taken: [Size], grid: Grid, jumps: [Jump], pause: Int) -> Bool {
  (every at in taken { at < jumps.size }) and every k in 1..taken.size {
    has_settled(jumps[taken[k - 1]], jumps[taken[k]].from, grid, pause)
  }
}

// Says that `beat` is at least eight beats and `pause` frames after a jump has landed.
pub spec fn has_settled(jump: Jump, beat: Int, grid: Grid, pause: Int) -> Bool {
  jump.to + 8 <= beat < grid.beats.size and grid.beats[jump.to] + pause <= grid.beats[beat]
}

// How many frames longer a tune gets by the jumps that are taken.
pub spec fn added_by(taken: [Size], grid: Grid, jumps: [Jump]) -> Int {
  taken.sum(at => if jumps.get(at) is some(jump) { route.frames_added(jump, grid) } else { 0 })
}

// Returns positions in `jumps`, in the order they're taken. They make the cheapest route that was
// found within `tolerance` of `wanted` frames, or failing that, the nearest.
pub fn choose_jumps(
  grid: Grid,
  jumps: [Jump],
  rate: SampleRate,
  wanted: Size,
  tolerance: Size,
) -> List<Size> {
  claim is_playable(result, grid, jumps, Int(rate).ceil_div(4))

  // Jumps are never taken only to end up further from the wish.
  claim (grid.frames + added_by(result, grid, jumps) - wanted).abs()
    <= max(tolerance, (grid.frames - wanted).abs())

  course = Course(grid, jumps, rate)
  goal = Goal { wanted, tolerance, rate }
  found = search_usual(course, goal)
  if found.rank.excess == 0 { smoothed(found, course, goal) } else { found.taken }
}

fn search_usual(course: Course, goal: Goal) -> Found {
  claim is_ranked(result.taken, result.rank, goal, course)

  narrow = search(course, goal, [Lane.smoothest])
  if narrow.rank.excess == 0 { return narrow }

  wide = search(course, goal, [Lane.smoothest, :earliest, :latest])
  if wide.rank.excess == 0 { return wide }

  // The wide search's routes can be rougher, which a gain too small to notice isn't worth.
  is_close = 2 * (narrow.rank.excess + goal.tolerance) < course.tick
  if not is_close and wide.rank.beats(narrow.rank) { wide } else { narrow }
}

// The goal decides when to stop, but never which ways are followed. That's why a length that was
// found for one wish is found again when it's asked for.
fn search<n>(course: Course, goal: Goal, lanes: [Lane; n]) -> Found {
  claim is_ranked(result.taken, result.rank, goal, course)

  grid = course.grid
  var agenda = Agenda { beats: grid.beats.size, tick: course.tick, lanes }
  var trail = Trail(course, goal)
  _ = agenda.offer(0, trail.first_way())

  while not agenda.rows.is_empty() {
    invariant agenda.is_sound(trail)

    if trail.is_over_at(agenda.first_tick) { break }

    for place in 0..agenda.rows[0].size {
      invariant agenda.is_sound(trail)

      way = agenda.rows[0][place] else continue
      beat = place / lanes.size
      prove identical(agenda.way_at(0, place), way)
      prove trail.leads_to(way, beat)
      if beat + 1 < grid.beats.size {
        onward = Way { ..way, time: way.time + grid.beats[beat + 1] - grid.beats[beat] }
        _ = agenda.offer(beat + 1, onward)
      }

      for exit in course.exits[beat] {
        invariant agenda.is_sound(trail)
        invariant trail.leads_to(way, beat)

        leap = trail.leap(way, exit)
        trail.consider(leap)
        settled = leap.settled else continue
        if agenda.offer(settled, trail.way_after(leap, settled)) { trail.extend(leap) }
      }
    }

    agenda.advance()
  }

  trail.best_route()
}

// Which to keep, of the ways that reach a beat in the same tick.
type Lane = smoothest | earliest | latest

fn Lane.prefers(self, way: Way, rival: Way) -> Bool {
  match self {
    :earliest if way.time != rival.time => way.time < rival.time
    :latest if way.time != rival.time => way.time > rival.time
    else => way.cost < rival.cost
  }
}

// The ways that are yet to be followed. There's a row for each tick from `first_tick` on, which is
// either empty or has a place for each lane of each beat.
type Agenda<n> {
  beats: Size,
  tick: Size,
  lanes: [Lane; n],
  first_tick: Size = 0,
  rows: Deque<List<Way?>> = Deque(),
}

// Puts a way in each lane where it's the best so far, and says whether there was one.
fn Agenda.offer(edit self, beat: Size, way: Way) -> Bool {
  claim every row: Int, place: Int {
    identical(@way_at(row, place), (old self).way_at(row, place))
      or (result and place / n == beat and identical(@way_at(row, place), way))
  }

  ticks_ahead = way.time / @tick - @first_tick
  while @rows.size <= ticks_ahead { @rows.push_back([]) }
  edit row = @rows[ticks_ahead]
  if row.is_empty() { row = List.filled(@beats * @lanes.size, none) }

  var is_kept = false
  for at, lane in @lanes {
    place = beat * @lanes.size + at
    if row[place] is some(rival) and not lane.prefers(way, rival) { continue }
    row[place] = way
    is_kept = true
  }

  is_kept
}

fn Agenda.advance(edit self) {
  claim every row: Int, place: Int {
    if @way_at(row, place) is some(way) { identical((old self).way_at(row + 1, place), way) }
  }

  _ = @rows.pop_front()
  @first_tick += 1
}
