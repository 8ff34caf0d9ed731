import ./slow_searches { every_length_within }

// Two of the smooth repeat last as long as one of the rough one.
fn repeats_within(splices: Size) -> List<Size> {
  jumps = [jump(16, 8), jump(19, 3, 0.3)]
  choose_jumps_within(Limits { splices }, steady(), jumps, rate, 960 + 4 * 320, 0).sorted()
}

test "a rough way with few splices isn't lost to a smooth one with many" {
  expect repeats_within(4) == [1, 1, 1, 1]
}

test "the smoothest route within the limit is chosen, and not the one with the fewest splices" {
  expect repeats_within(6) == [0, 0, 0, 0, 1, 1]
  expect repeats_within(99) == List.filled(8, 0)
}

test "within a limit on splices, no route is nearer, unless the miss is within an eighth of a second" (
  seed: u32,
) {
  (grid, jumps) = loose_tune(seed)
  most = Int(seed) / 7 % 12
  lengths = every_length_within(most, grid, jumps)
  for (wanted, tolerance) in loose_wishes(seed, grid) {
    _ = expect_nearest(lengths, wanted, tolerance, (frames, slack) => {
      planned_within(Limits { splices: most }, grid, jumps, frames, slack)
    })
  }
}

test "dropping the ways that have too few splices left changes no route" (seed: u32) {
  (grid, jumps) = loose_tune(seed)
  course = Course(grid, jumps, 100)
  most = Int(seed) / 7 % 12
  for step in 1..6 {
    wanted = (step * 1_000 + Int(seed) % 1_000) * grid.frames / 1_000
    goal = Goal { wanted, tolerance: [0, 12, 50][step % 3], rate: 100 }
    (all, _) = search_splices(course, goal, most, wanted)
    (hopeful, _) = search_splices(course, goal, most, goal.tolerance + all.rank.excess)
    expect hopeful.taken == all.taken
  }
}
