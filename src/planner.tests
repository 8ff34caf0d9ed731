// The tunes and helpers that the planner's tests share. The tests themselves are in planner/,
// beside the search that they check.

import random

import ./planner/slow_searches { may_follow }

// At this rate a tick is 10 frames.
const rate = 40

fn jump(from: Size, to: Size, difference: F32 = 0.0) -> Jump { Jump { from, to, difference } }

// Six phrases of eight beats, each of which lasts 20 frames.
fn steady() -> Grid {
  Grid.new(960, List.filled_by(48, beat => beat * 20), [0, 8, 16, 24, 32, 40])
}

// A band that speeds up and keeps loose time, at 100 frames a second, and some jumps in its tune.
fn loose_tune(seed: u32) -> (Grid, List<Jump>) {
  var rng = random.new(u64(seed)), beats = List<Size>(), end = 0

  // Eight of the shortest beats take less than a quarter of a second.
  usual = [2, 20, 33, 33, 33, 50][rng.below(6)]
  for beat in 0..48 {
    beats.push(end)
    end += usual - usual * beat / 400 + rng.below(3)
  }

  jumps = List.filled_by(3 + rng.below(6), _ => {
    position = rng.below(8)
    jump(8 * rng.below(6) + position, 8 * rng.below(6) + position, F32(0.35 * rng.float()))
  })

  (Grid.new(end, beats, [0]), jumps)
}

// Six wishes for a loose tune, of up to four times its length, each with its tolerance.
fn loose_wishes(seed: u32, grid: Grid) -> List<(Size, Size)> {
  List.filled_by(6, step => {
    wanted = (step * 1_000 + Int(seed) % 1_000) * grid.frames / 1_500
    (wanted, [0, 12, 50][(step + Int(seed)) % 3])
  })
}

// The length of the route that takes these jumps, at 100 frames a second. It has to be playable.
fn length_by(chosen: [Size], grid: Grid, jumps: [Jump]) -> Int {
  taken = chosen.map(at => jumps[at])
  for k in 1..taken.size { expect may_follow(grid, taken[k - 1], taken[k]) }
  grid.frames + taken.sum(next => grid.beats[next.from] - grid.beats[next.to])
}

fn planned_length(grid: Grid, jumps: [Jump], wanted: Size, tolerance: Size) -> Int {
  length_by(choose_jumps(grid, jumps, 100, wanted, tolerance), grid, jumps)
}

fn planned_within(limits: Limits, grid: Grid, jumps: [Jump], wanted: Size, tolerance: Size) -> Int {
  chosen = choose_jumps_within(limits, grid, jumps, 100, wanted, tolerance)
  if limits.splices is some(most) { expect chosen.size <= most }
  length_by(chosen, grid, jumps)
}

// Says that `choose_jumps` has its route from the smoothing search.
pub fn is_smoothed(
  grid: Grid,
  jumps: [Jump],
  frames_per_second: SampleRate,
  wanted: Size,
  tolerance: Size,
) -> Bool {
  goal = Goal { wanted, tolerance, rate: frames_per_second }
  usual = search_usual(Course(grid, jumps, frames_per_second), goal)
  choose_jumps(grid, jumps, frames_per_second, wanted, tolerance) != usual.taken
}

// At 100 frames a second.
const eighth_of_a_second = 12

fn least_miss(lengths: [Int], wanted: Size) -> Int {
  lengths.map(length => (length - wanted).abs()).min() else panic("no lengths")
}

// Expects that none of `lengths` is nearer than the one that's planned, unless that's within the
// tolerance or an eighth of a second, and that it can be had again within `leeway`. Returns it.
fn expect_nearest(
  lengths: [Int],
  wanted: Size,
  tolerance: Size,
  plan: fn(Size, Size) -> Int,
  leeway: Size = 0,
) -> Int {
  length = plan(wanted, tolerance)
  expect (length - wanted).abs()
    <= max(least_miss(lengths, wanted), max(tolerance, eighth_of_a_second))
  expect (plan(length, leeway) - length).abs() <= leeway
  length
}
