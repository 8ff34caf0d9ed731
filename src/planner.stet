// Chooses the jumps that bring a tune near a wanted length.
//
// It follows every way through the tune at once, in order of playing time. Ways that reach the same
// beat within the same tick have nearly the same future, so only the smoothest is followed further.
// That keeps the work in proportion to the wanted length.
//
// Either search can lose a far smoother route, so one that meets the wish is given a second look.

part planner/agenda
part planner/course
part planner/facts
part planner/limits
part planner/plain
part planner/plays
part planner/score
part planner/smoothing
part planner/splices
part planner/sweep, planner/trail
part planner/usual

import ./grid { Grid }
import ./route { Jump, Route }
import ./sound { SampleRate }

// Says that `taken` has positions in `jumps`, and that each jump has settled before the next.
pub spec fn is_playable(taken: [Size], grid: Grid, jumps: [Jump], pause: Int) -> Bool {
  (every at in taken { at < jumps.size }) and every k in 1..taken.size {
    has_settled(jumps[taken[k - 1]], jumps[taken[k]].from, grid, pause)
  }
}

// Says that `beat` is at least eight beats and `pause` frames after a jump has landed.
pub spec fn has_settled(jump: Jump, beat: Int, grid: Grid, pause: Int) -> Bool {
  jump.to + 8 <= beat < grid.beats.size and grid.beats[jump.to] + pause <= grid.beats[beat]
}

// How many frames longer a tune gets by the jumps that are taken.
pub spec fn added_by(taken: [Size], grid: Grid, jumps: [Jump]) -> Int {
  taken.sum(at => if jumps.get(at) is some(jump) { route.frames_added(jump, grid) } else { 0 })
}

// Returns positions in `jumps`, in the order they're taken. They make the cheapest route that was
// found within `tolerance` of `wanted` frames, or failing that, the nearest.
pub fn choose_jumps(
  grid: Grid,
  jumps: [Jump],
  rate: SampleRate,
  wanted: Size,
  tolerance: Size,
) -> List<Size> {
  claim is_playable(result, grid, jumps, Int(rate).ceil_div(4))

  // Jumps are never taken only to end up further from the wish.
  claim (grid.frames + added_by(result, grid, jumps) - wanted).abs()
    <= max(tolerance, (grid.frames - wanted).abs())

  course = Course(grid, jumps, rate)
  goal = Goal { wanted, tolerance, rate }
  found = search_usual(course, goal)
  if found.rank.excess == 0 { smoothed(found, course, goal) } else { found.taken }
}
