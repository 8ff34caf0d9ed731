import random

import ./slow_searches { every_length_within, every_plain_length }

// A tune in 24 eight-counts with loose beats, and a jump from each to each other one.
fn dense_tune(seed: u32) -> (Grid, List<Jump>) {
  var rng = random.new(u64(seed)), beats = List<Size>(), end = 0, jumps = List<Jump>()
  for _ in 0..24 * 8 {
    beats.push(end)
    end += 5 + rng.below(2)
  }

  for left in 0..24 {
    for reached in 0..24 {
      position = rng.below(8)
      if left == reached { continue }
      jumps.push(jump(8 * left + position, 8 * reached + position, F32(rng.float())))
    }
  }

  (Grid.new(end, beats, [0]), jumps)
}

test "a single splice may be any of very many jumps" {
  (grid, jumps) = dense_tune(1)
  for only in jumps.filter(ahead => ahead.from < ahead.to).first_items(40) {
    length = grid.frames + grid.beats[only.from] - grid.beats[only.to]
    expect planned_within(Limits { plays: 1, splices: 1 }, grid, jumps, length, 0) == length
  }
}

test "with more jumps than the shortlist holds, no plain route is nearer, and the nearest can be had" {
  (grid, jumps) = dense_tune(each(1, 2))
  expect jumps.size > shortlisted
  lengths = every_plain_length(2, 2, grid, jumps)
  for wanted in grid.frames..2 * grid.frames by 97 {
    _ = expect_nearest(lengths, wanted, 0, (frames, slack) => {
      planned_within(Limits { plays: 2, splices: 2 }, grid, jumps, frames, slack)
    })
  }
}

test "with more jumps than the shortlist holds, a limit on splices misses no route" {
  (grid, jumps) = dense_tune(each(1, 2))
  lengths = every_length_within(2, grid, jumps)
  for wanted in 0..3 * grid.frames by 97 {
    _ = expect_nearest(lengths, wanted, 0, (frames, slack) => {
      planned_within(Limits { splices: 2 }, grid, jumps, frames, slack)
    })
  }
}
