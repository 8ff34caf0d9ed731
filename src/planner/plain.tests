import random

import ./slow_searches { every_plain_length }

// On tunes this small the plays search misses nothing, so the plain search is called by itself.
fn plain_length(limits: Limits, grid: Grid, jumps: [Jump], wanted: Size, miss: Int) -> Int {
  goal = Goal { wanted, tolerance: 0, rate: 100 }
  length_by(search_plain(limits, Course(grid, jumps, 100), goal, miss).taken, grid, jumps)
}

test "of two plain routes that are as long, the smoother is chosen if it keeps the limits" {
  jumps = [jump(16, 8), jump(32, 16, 0.3)]
  goal = Goal { wanted: 1_280, tolerance: 0, rate }
  (limits, taken): (Limits, List<Size>) = each(
    (Limits { plays: 3 }, [0, 0]),
    (Limits { plays: 2 }, [1]),
    (Limits { plays: 3, splices: 1 }, [1]),
  )

  expect search_plain(limits, Course(steady(), jumps, rate), goal, 0).taken == taken
}

test "no plain route is nearer, unless the miss is within an eighth of a second" (seed: u32) {
  (grid, _) = loose_tune(seed)
  var rng = random.new(u64(seed) + 1)
  jumps = List.filled_by(14, _ => {
    to = rng.below(40)
    jump(min(to + 7 + rng.below(4), 47), to, F32(0.35 * rng.float()))
  })

  plays = 1 + rng.below(6)
  limits = Limits { plays, splices: if rng.below(2) == 0 { rng.below(12) } else { none } }
  lengths = every_plain_length(plays, limits.splices else 99, grid, jumps)
  for _ in 0..10 {
    wanted = rng.below((plays + 1) * grid.frames)

    // The search is told how near some route comes, and has to come as near.
    miss = max(least_miss(lengths, wanted), eighth_of_a_second)
    length = expect_nearest(lengths, wanted, miss, (frames, slack) => {
      plain_length(limits, grid, jumps, frames, slack)
    })

    expect lengths.has(length)
  }
}
