import random

// At this rate a tick is 10 frames.
const rate = 40

// Six phrases of eight beats, each of which lasts 20 frames.
fn steady() -> Grid {
  Grid.new(960, List.filled_by(48, beat => beat * 20), [0, 8, 16, 24, 32, 40])
}

fn jump(from: Size, to: Size, difference: F32 = 0.0) -> Jump { Jump { from, to, difference } }

test "a tune that's the right length already is left alone" {
  expect choose_jumps(steady(), [jump(20, 12), jump(20, 28)], rate, 960, 200) == []
}

test "a tune is made longer by jumps back, and shorter by jumps ahead" {
  jumps = [jump(20, 12), jump(20, 36)]
  expect choose_jumps(steady(), jumps, rate, 1_440, 0) == [0, 0, 0]
  expect choose_jumps(steady(), jumps, rate, 640, 0) == [1]
  expect choose_jumps(steady(), jumps, rate, 800, 0) == [0, 1]
}

test "one long repeat is preferred to the same phrase four times" {
  expect choose_jumps(steady(), [jump(20, 12), jump(36, 4, 0.2)], rate, 1_600, 0) == [1]
}

test "a smoother route is preferred to a nearer one, but only within the tolerance" {
  jumps = [jump(20, 12, 0.3), jump(28, 12)]
  expect choose_jumps(steady(), jumps, rate, 1_120, 160) == []
  expect choose_jumps(steady(), jumps, rate, 1_150, 130) == [1]
  expect choose_jumps(steady(), jumps, rate, 1_150, 129) == [0]
}

test "the search ends with the widest tolerance, and when no jump leads back" {
  expect choose_jumps(steady(), [jump(36, 4)], rate, 2_240, 1 << 56) == [0, 0]
  expect choose_jumps(steady(), [jump(20, 28)], rate, 1 << 56, 0) == []
}

test "beats that are far shorter than a tick can still be repeated" {
  expect choose_jumps(steady(), [jump(36, 4)], 2_000, 2_880, 0) == [0, 0, 0]
}

// Tries every route that takes no jump after `latest` frames, and returns each one's length and
// cost. Of those with the same last landing and the same length, it keeps the cheapest.
fn every_route(grid: Grid, jumps: [Jump], latest: Int, pause: Int = 0) -> List<(Int, F64)> {
  var cheapest = Map<(Int, Int), F64>(), due = Deque<(Int, Int, F64)>()
  due.push_back((0, grid.frames, 0.0))
  while due.pop_front() is some((earliest, frames, cost)) {
    if cheapest.get((earliest, frames)) is some(known) and known <= cost { continue }
    cheapest[(earliest, frames)] = cost

    for next in jumps {
      time = frames - (grid.frames - grid.beats[next.from])
      if next.from < earliest or time > latest { continue }

      length = frames + grid.beats[next.from] - grid.beats[next.to]
      paused = grid.beats.count(frame => frame < grid.beats[next.to] + pause)
      due.push_back((max(next.to + 8, paused), length, cost + 0.1 + F64(next.difference)))
    }
  }

  cheapest.map((state, cost) => (state.1, cost))
}

test "the search that the planner is compared with copes with three jumps over the same beats" {
  expect every_route(steady(), List.filled(3, jump(8, 0)), 30 * 160).size == 31
}

type Beat = Int where 0 <= it < 48
type Wanted = Int where 0 <= it <= 1_300
type Ticks = Int where 1 <= it <= 3

// Beats here last whole ticks, so ways are only merged when they're due at exactly the same time.
test "no route is better than the one chosen, even when the tempo changes" (
  pairs: [(Beat, Beat, u8); 3],
  tempos: [Ticks; 6],
  wanted: Wanted,
  tolerance: u8,
) {
  var beats = List<Size>(), end = 0
  for beat in 0..48 {
    beats.push(end)
    end += 10 * tempos[beat / 8]
  }

  grid = Grid.new(end, beats, [0])
  jumps = pairs.map(((from, to, difference)) => jump(from, to, F32(difference) / 512.0))

  var frames = end, cost = 0.0, earliest = 0
  for at in choose_jumps(grid, jumps, rate, wanted, tolerance) {
    expect jumps[at].from >= earliest
    earliest = jumps[at].to + 8
    frames += beats[jumps[at].from] - beats[jumps[at].to]
    cost += 0.1 + F64(jumps[at].difference)
  }

  miss = (frames - wanted).abs()
  for (other_frames, other_cost) in every_route(grid, jumps, wanted + max(miss, tolerance)) {
    other_miss = (other_frames - wanted).abs()
    if miss > tolerance {
      expect other_miss >= miss
    } else if other_miss <= tolerance {
      expect other_cost + F64(other_miss) / 2_000.0 > cost + F64(miss) / 2_000.0 - 1e-9
    }
  }
}

// A band that speeds up and keeps loose time, at 100 frames a second, and some jumps in its tune.
fn loose_tune(seed: u32) -> (Grid, List<Jump>) {
  var rng = random.new(u64(seed)), beats = List<Size>(), end = 0

  // Eight of the shortest beats take less than a quarter of a second.
  usual = [2, 20, 33, 33, 33, 50][rng.below(6)]
  for beat in 0..48 {
    beats.push(end)
    end += usual - usual * beat / 400 + rng.below(3)
  }

  jumps = List.filled_by(3 + rng.below(6), _ => {
    position = rng.below(8)
    jump(8 * rng.below(6) + position, 8 * rng.below(6) + position, F32(0.35 * rng.float()))
  })

  (Grid.new(end, beats, [0]), jumps)
}

fn may_follow(grid: Grid, before: Jump, next: Jump) -> Bool {
  next.from >= before.to + 8 and grid.beats[next.from] >= grid.beats[before.to] + 25
}

// Every length that a route can have, if it takes no jump after `latest` frames. Nothing is merged
// unless it's the same to the frame.
fn every_length(grid: Grid, jumps: [Jump], latest: Int) -> List<Int> {
  var lengths = Set<Int>(), seen = Set<(Int, Int)>(), due = List<(Int, Int)>()
  lengths.add(grid.frames)
  for at, first in jumps { due.push((at, grid.beats[first.from])) }

  while due.pop() is some((at, time)) {
    if time > latest or seen.has((at, time)) { continue }
    seen.add((at, time))

    landing = grid.beats[jumps[at].to]
    lengths.add(time + grid.frames - landing)
    for next_at, next in jumps {
      if may_follow(grid, jumps[at], next) {
        due.push((next_at, time + grid.beats[next.from] - landing))
      }
    }
  }

  lengths.keys()
}

fn planned_length(grid: Grid, jumps: [Jump], wanted: Size, tolerance: Size) -> Int {
  taken = choose_jumps(grid, jumps, 100, wanted, tolerance).map(at => jumps[at])
  for k in 1..taken.size { expect may_follow(grid, taken[k - 1], taken[k]) }
  grid.frames + taken.sum(next => grid.beats[next.from] - grid.beats[next.to])
}

// Says that `choose_jumps` has its route from the smoothing search.
pub fn is_smoothed(
  grid: Grid,
  jumps: [Jump],
  frames_per_second: SampleRate,
  wanted: Size,
  tolerance: Size,
) -> Bool {
  goal = Goal { wanted, tolerance, rate: frames_per_second }
  usual = search_usual(Course(grid, jumps, frames_per_second), goal)
  choose_jumps(grid, jumps, frames_per_second, wanted, tolerance) != usual.taken
}

test "with uneven beats, no route is nearer, unless the miss is within an eighth of a second" (
  seed: u32,
) {
  (grid, jumps) = loose_tune(seed)
  lengths = every_length(grid, jumps, 8 * grid.frames)
  for step in 0..6 {
    wanted = (step * 1_000 + Int(seed) % 1_000) * grid.frames / 1_500
    tolerance = [0, 12, 50][(step + Int(seed)) % 3]
    least = lengths.map(length => (length - wanted).abs()).min() else panic("no lengths")

    length = planned_length(grid, jumps, wanted, tolerance)
    expect (length - wanted).abs() <= max(least, max(tolerance, 12))

    // Any length can be had to the frame, unless it came from the smoothing search.
    slack = if is_smoothed(grid, jumps, 100, wanted, tolerance) { 12 } else { 0 }
    expect (planned_length(grid, jumps, length, slack) - length).abs() <= slack
  }
}

test "with uneven beats, no route is twice as rough as the smoothest within the tolerance" (
  seed: u32,
) {
  (grid, jumps) = loose_tune(seed)
  routes = every_route(grid, jumps, 4 * grid.frames + 100, pause: 25)
  for step in 0..40 {
    wanted = (step * 100 + Int(seed) % 100) * grid.frames / 1_000
    tolerance = [12, 25, 100][step % 3]
    near = routes.filter(((frames, _)) => (frames - wanted).abs() <= tolerance)
    (_, least) = near.min_by(found => found.1) else continue

    taken = choose_jumps(grid, jumps, 100, wanted, tolerance)
    expect taken.sum(at => 0.1 + F64(jumps[at].difference)) < 2.0 * least + 1e-9
  }
}

// Beat 16 is two frames longer than the rest. So one jump makes a smooth repeat of 160 frames, and
// the other a rough one of 162.
fn repeats_for(added: Size, tolerance: Size) -> List<Size> {
  beats: List<Size> = List.filled_by(48, beat => if beat > 16 { beat * 20 + 2 } else { beat * 20 })
  jumps = [jump(16, 8), jump(17, 9, 0.3)]
  choose_jumps(Grid.new(962, beats, [0]), jumps, rate, 962 + added, tolerance)
}

// The narrow search alone ends more than a second short.
test "a length is reached even if every repeat on the way loses to a smoother one" {
  expect repeats_for(30 * 162, 0) == List.filled(30, 1)
}

test "a rougher route that's barely nearer is only taken if it meets the wish" {
  expect repeats_for(2 * 162 + 1, 0) == [0, 1]
  expect repeats_for(2 * 162 + 1, 1) == [1, 1]
}

test "a wish that a smooth route meets isn't met by a rough one of nearly the same length" {
  var beats: List<Size> = List.filled_by(48, beat => beat * 20 + 4)
  beats[16] += 1
  beats[17] -= 1

  // The repeats last 160, 161 and 159 frames, so the smooth one is neither earliest nor latest.
  jumps = [jump(18, 10), jump(16, 8, 0.3), jump(17, 9, 0.3)]
  expect choose_jumps(Grid.new(960, beats, [0]), jumps, rate, 960 + 3 * 160, 5) == [0, 0, 0]
}

test "a jump may follow another after just a quarter of a second, but no sooner" {
  (frames_per_second, taken) = each((1_280, 2), (1_281, 1))
  expect choose_jumps(steady(), [jump(28, 12)], u32(frames_per_second), 1_600, 0).size == taken
}

fn planned_within(limits: Limits, grid: Grid, jumps: [Jump], wanted: Size, tolerance: Size) -> Int {
  taken = choose_jumps_within(limits, grid, jumps, 100, wanted, tolerance).map(at => jumps[at])
  for k in 1..taken.size { expect may_follow(grid, taken[k - 1], taken[k]) }
  if limits.splices is some(most) { expect taken.size <= most }
  grid.frames + taken.sum(next => grid.beats[next.from] - grid.beats[next.to])
}

// Every length that a route of at most so many jumps can have, found one more jump at a time.
fn every_length_within(splices: Int, grid: Grid, jumps: [Jump]) -> List<Int> {
  var lengths = Set.of([Int(grid.frames)]), routes: List<(Int?, Int)> = [(none, grid.frames)]
  for _ in 0..splices {
    var longer = Set<(Int?, Int)>()
    for (last, length) in routes {
      for at, next in jumps {
        if last is some(before) and not may_follow(grid, jumps[before], next) { continue }
        longer.add((at, length + grid.beats[next.from] - grid.beats[next.to]))
      }
    }

    routes = longer.keys()
    lengths.extend(routes.map(found => found.1))
  }

  lengths.keys()
}

test "within a limit on splices, no route is nearer, unless the miss is within an eighth of a second" (
  seed: u32,
) {
  (grid, jumps) = loose_tune(seed)
  most = Int(seed) / 7 % 12
  lengths = every_length_within(most, grid, jumps)
  for step in 0..6 {
    wanted = (step * 1_000 + Int(seed) % 1_000) * grid.frames / 1_500
    tolerance = [0, 12, 50][(step + Int(seed)) % 3]
    least = lengths.map(length => (length - wanted).abs()).min() else panic("no lengths")

    length = planned_within(Limits { splices: most }, grid, jumps, wanted, tolerance)
    expect (length - wanted).abs() <= max(least, max(tolerance, 12))
    expect planned_within(Limits { splices: most }, grid, jumps, length, 0) == length
  }
}

// Two of the smooth repeat last as long as one of the rough one.
fn repeats_within(splices: Size) -> List<Size> {
  jumps = [jump(16, 8), jump(19, 3, 0.3)]
  choose_jumps_within(Limits { splices }, steady(), jumps, rate, 960 + 4 * 320, 0).sorted()
}

test "a rough way with few splices isn't lost to a smooth one with many" {
  expect repeats_within(4) == [1, 1, 1, 1]
}

test "the smoothest route within the limit is chosen, and not the one with the fewest splices" {
  expect repeats_within(6) == [0, 0, 0, 0, 1, 1]
  expect repeats_within(99) == List.filled(8, 0)
}

test "within a limit on plays, repeats are spread over the tune" {
  jumps = [jump(16, 8), jump(32, 24, 0.3)]
  expect choose_jumps(steady(), jumps, rate, 1_280, 0) == [0, 0]
  expect choose_jumps_within(Limits { plays: 2 }, steady(), jumps, rate, 1_280, 0) == [0, 1]
}

// After the second jump, playing on to the end would repeat beats 28 to 35.
test "a way that can't play on to the end may still jump over what it has used up" {
  jumps = [jump(10, 28), jump(36, 14), jump(26, 40)]
  expect choose_jumps_within(Limits { plays: 1 }, steady(), jumps, rate, 760, 0) == [0, 1, 2]
}

// The length of every plain route within the limits.
fn every_plain_length(plays: Size, splices: Int, grid: Grid, jumps: [Jump]) -> List<Int> {
  var routes: List<(Int, Int, Int)> = [(0, grid.frames, 0)]
  for next in jumps.filter(back => may_follow(grid, back, back)).sorted_by(back => back.to) {
    added = grid.beats[next.from] - grid.beats[next.to]
    for (repeated_up_to, length, used) in copy routes {
      if repeated_up_to > next.to { continue }
      for times in 1..plays {
        if used + times <= splices {
          routes.push((next.from, length + times * added, used + times))
        }
      }
    }
  }

  routes.map(found => found.1)
}

// On tunes this small the plays search misses nothing, so the plain search is called by itself.
fn plain_length(limits: Limits, grid: Grid, jumps: [Jump], wanted: Size, miss: Int) -> Int {
  goal = Goal { wanted, tolerance: 0, rate: 100 }
  taken = search_plain(limits, Course(grid, jumps, 100), goal, miss).taken.map(at => jumps[at])
  grid.frames + taken.sum(next => grid.beats[next.from] - grid.beats[next.to])
}

test "no plain route is nearer, unless the miss is within an eighth of a second" (seed: u32) {
  (grid, _) = loose_tune(seed)
  var rng = random.new(u64(seed) + 1)
  jumps = List.filled_by(14, _ => {
    to = rng.below(40)
    jump(min(to + 7 + rng.below(4), 47), to, F32(0.35 * rng.float()))
  })

  plays = 1 + rng.below(6)
  limits = Limits { plays, splices: if rng.below(2) == 0 { rng.below(12) } else { none } }
  lengths = every_plain_length(plays, limits.splices else 99, grid, jumps)
  for _ in 0..10 {
    wanted = rng.below((plays + 1) * grid.frames)
    least = lengths.map(length => (length - wanted).abs()).min() else panic("no lengths")

    length = plain_length(limits, grid, jumps, wanted, max(least, 12))
    expect lengths.has(length) and (length - wanted).abs() <= max(least, 12)
    expect plain_length(limits, grid, jumps, length, 0) == length
  }
}

test "of two plain routes that are as long, the smoother is chosen if it keeps the limits" {
  jumps = [jump(16, 8), jump(32, 16, 0.3)]
  goal = Goal { wanted: 1_280, tolerance: 0, rate }
  (limits, taken): (Limits, List<Size>) = each(
    (Limits { plays: 3 }, [0, 0]),
    (Limits { plays: 2 }, [1]),
    (Limits { plays: 3, splices: 1 }, [1]),
  )

  expect search_plain(limits, Course(steady(), jumps, rate), goal, 0).taken == taken
}

// A tune in 24 eight-counts with loose beats, and a jump from each to each other one.
fn dense_tune(seed: u32) -> (Grid, List<Jump>) {
  var rng = random.new(u64(seed)), beats = List<Size>(), end = 0, jumps = List<Jump>()
  for _ in 0..24 * 8 {
    beats.push(end)
    end += 5 + rng.below(2)
  }

  for left in 0..24 {
    for reached in 0..24 {
      position = rng.below(8)
      if left == reached { continue }
      jumps.push(jump(8 * left + position, 8 * reached + position, F32(rng.float())))
    }
  }

  (Grid.new(end, beats, [0]), jumps)
}

test "a single splice may be any of very many jumps" {
  (grid, jumps) = dense_tune(1)
  for only in jumps.filter(ahead => ahead.from < ahead.to).first_items(40) {
    length = grid.frames + grid.beats[only.from] - grid.beats[only.to]
    expect planned_within(Limits { plays: 1, splices: 1 }, grid, jumps, length, 0) == length
  }
}

test "with more jumps than the shortlist holds, no plain route is nearer, and the nearest can be had" {
  (grid, jumps) = dense_tune(each(1, 2))
  expect jumps.size > shortlisted
  lengths = every_plain_length(2, 2, grid, jumps)
  for wanted in grid.frames..2 * grid.frames by 97 {
    least = lengths.map(length => (length - wanted).abs()).min() else panic("no lengths")
    length = planned_within(Limits { plays: 2, splices: 2 }, grid, jumps, wanted, 0)
    expect (length - wanted).abs() <= max(least, 12)
    expect planned_within(Limits { plays: 2, splices: 2 }, grid, jumps, length, 0) == length
  }
}

test "with more jumps than the shortlist holds, a limit on splices misses no route" {
  (grid, jumps) = dense_tune(each(1, 2))
  lengths = every_length_within(2, grid, jumps)
  for wanted in 0..3 * grid.frames by 97 {
    least = lengths.map(length => (length - wanted).abs()).min() else panic("no lengths")
    length = planned_within(Limits { splices: 2 }, grid, jumps, wanted, 0)
    expect (length - wanted).abs() <= max(least, 12)
    expect planned_within(Limits { splices: 2 }, grid, jumps, length, 0) == length
  }
}

test "dropping the ways that have too few splices left changes no route" (seed: u32) {
  (grid, jumps) = loose_tune(seed)
  course = Course(grid, jumps, 100)
  most = Int(seed) / 7 % 12
  for step in 1..6 {
    wanted = (step * 1_000 + Int(seed) % 1_000) * grid.frames / 1_000
    goal = Goal { wanted, tolerance: [0, 12, 50][step % 3], rate: 100 }
    (all, _) = search_splices(course, goal, most, wanted)
    (hopeful, _) = search_splices(course, goal, most, goal.tolerance + all.rank.excess)
    expect hopeful.taken == all.taken
  }
}
