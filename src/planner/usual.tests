import ./slow_searches { every_length, every_route }

type Beat = Int where 0 <= it < 48
type Wanted = Int where 0 <= it <= 1_300
type Ticks = Int where 1 <= it <= 3

// Beat 16 is two frames longer than the rest. So one jump makes a smooth repeat of 160 frames, and
// the other a rough one of 162.
fn repeats_for(added: Size, tolerance: Size) -> List<Size> {
  beats: List<Size> = List.filled_by(48, beat => if beat > 16 { beat * 20 + 2 } else { beat * 20 })
  jumps = [jump(16, 8), jump(17, 9, 0.3)]
  choose_jumps(Grid.new(962, beats, [0]), jumps, rate, 962 + added, tolerance)
}

test "a tune that's the right length already is left alone" {
  expect choose_jumps(steady(), [jump(20, 12), jump(20, 28)], rate, 960, 200) == []
}

test "a tune is made longer by jumps back, and shorter by jumps ahead" {
  jumps = [jump(20, 12), jump(20, 36)]
  expect choose_jumps(steady(), jumps, rate, 1_440, 0) == [0, 0, 0]
  expect choose_jumps(steady(), jumps, rate, 640, 0) == [1]
  expect choose_jumps(steady(), jumps, rate, 800, 0) == [0, 1]
}

test "one long repeat is preferred to the same phrase four times" {
  expect choose_jumps(steady(), [jump(20, 12), jump(36, 4, 0.2)], rate, 1_600, 0) == [1]
}

test "a smoother route is preferred to a nearer one, but only within the tolerance" {
  jumps = [jump(20, 12, 0.3), jump(28, 12)]
  expect choose_jumps(steady(), jumps, rate, 1_120, 160) == []
  expect choose_jumps(steady(), jumps, rate, 1_150, 130) == [1]
  expect choose_jumps(steady(), jumps, rate, 1_150, 129) == [0]
}

test "the search ends with the widest tolerance, and when no jump leads back" {
  expect choose_jumps(steady(), [jump(36, 4)], rate, 2_240, 1 << 56) == [0, 0]
  expect choose_jumps(steady(), [jump(20, 28)], rate, 1 << 56, 0) == []
}

test "beats that are far shorter than a tick can still be repeated" {
  expect choose_jumps(steady(), [jump(36, 4)], 2_000, 2_880, 0) == [0, 0, 0]
}

test "a jump may follow another after just a quarter of a second, but no sooner" {
  (frames_per_second, taken) = each((1_280, 2), (1_281, 1))
  expect choose_jumps(steady(), [jump(28, 12)], u32(frames_per_second), 1_600, 0).size == taken
}

// The narrow search alone ends more than a second short.
test "a length is reached even if every repeat on the way loses to a smoother one" {
  expect repeats_for(30 * 162, 0) == List.filled(30, 1)
}

test "a rougher route that's barely nearer is only taken if it meets the wish" {
  expect repeats_for(2 * 162 + 1, 0) == [0, 1]
  expect repeats_for(2 * 162 + 1, 1) == [1, 1]
}

test "a wish that a smooth route meets isn't met by a rough one of nearly the same length" {
  var beats: List<Size> = List.filled_by(48, beat => beat * 20 + 4)
  beats[16] += 1
  beats[17] -= 1

  // The repeats last 160, 161 and 159 frames, so the smooth one is neither earliest nor latest.
  jumps = [jump(18, 10), jump(16, 8, 0.3), jump(17, 9, 0.3)]
  expect choose_jumps(Grid.new(960, beats, [0]), jumps, rate, 960 + 3 * 160, 5) == [0, 0, 0]
}

test "the search that the planner is compared with copes with three jumps over the same beats" {
  expect every_route(steady(), List.filled(3, jump(8, 0)), 30 * 160).size == 31
}

// Beats here last whole ticks, so ways are only merged when they're due at exactly the same time.
test "no route is better than the one chosen, even when the tempo changes" (
  pairs: [(Beat, Beat, u8); 3],
  tempos: [Ticks; 6],
  wanted: Wanted,
  tolerance: u8,
) {
  var beats = List<Size>(), end = 0
  for beat in 0..48 {
    beats.push(end)
    end += 10 * tempos[beat / 8]
  }

  grid = Grid.new(end, beats, [0])
  jumps = pairs.map(((from, to, difference)) => jump(from, to, F32(difference) / 512.0))

  var frames = end, cost = 0.0, earliest = 0
  for at in choose_jumps(grid, jumps, rate, wanted, tolerance) {
    expect jumps[at].from >= earliest
    earliest = jumps[at].to + 8
    frames += beats[jumps[at].from] - beats[jumps[at].to]
    cost += 0.1 + F64(jumps[at].difference)
  }

  miss = (frames - wanted).abs()
  for (other_frames, other_cost) in every_route(grid, jumps, wanted + max(miss, tolerance)) {
    other_miss = (other_frames - wanted).abs()
    if miss > tolerance {
      expect other_miss >= miss
    } else if other_miss <= tolerance {
      expect other_cost + F64(other_miss) / 2_000.0 > cost + F64(miss) / 2_000.0 - 1e-9
    }
  }
}

test "with uneven beats, no route is nearer, unless the miss is within an eighth of a second" (
  seed: u32,
) {
  (grid, jumps) = loose_tune(seed)
  lengths = every_length(grid, jumps, 8 * grid.frames)
  for (wanted, tolerance) in loose_wishes(seed, grid) {
    // Any length can be had to the frame, unless it came from the smoothing search.
    leeway = if is_smoothed(grid, jumps, 100, wanted, tolerance) { eighth_of_a_second } else { 0 }
    _ = expect_nearest(
      lengths,
      wanted,
      tolerance,
      (frames, slack) => planned_length(grid, jumps, frames, slack),
      leeway,
    )
  }
}
