import ./slow_searches { every_route }

test "with uneven beats, no route is twice as rough as the smoothest within the tolerance" (
  seed: u32,
) {
  (grid, jumps) = loose_tune(seed)
  routes = every_route(grid, jumps, 4 * grid.frames + 100, pause: 25)
  for step in 0..40 {
    wanted = (step * 100 + Int(seed) % 100) * grid.frames / 1_000
    tolerance = [12, 25, 100][step % 3]
    near = routes.filter(((frames, _)) => (frames - wanted).abs() <= tolerance)
    (_, least) = near.min_by(found => found.1) else continue

    taken = choose_jumps(grid, jumps, 100, wanted, tolerance)
    expect taken.sum(at => 0.1 + F64(jumps[at].difference)) < 2.0 * least + 1e-9
  }
}

test "a smoothed route's length may take an eighth of a second's tolerance to find again" {
  (grid, jumps) = loose_tune(945_791_413)
  expect is_smoothed(grid, jumps, 100, 4_621, 50)
  expect planned_length(grid, jumps, 4_621, 50) == 4_667
  expect (planned_length(grid, jumps, 4_667, eighth_of_a_second) - 4_667).abs()
    <= eighth_of_a_second
}
