test "within a limit on plays, repeats are spread over the tune" {
  jumps = [jump(16, 8), jump(32, 24, 0.3)]
  expect choose_jumps(steady(), jumps, rate, 1_280, 0) == [0, 0]
  expect choose_jumps_within(Limits { plays: 2 }, steady(), jumps, rate, 1_280, 0) == [0, 1]
}

// After the second jump, playing on to the end would repeat beats 28 to 35.
test "a way that can't play on to the end may still jump over what it has used up" {
  jumps = [jump(10, 28), jump(36, 14), jump(26, 40)]
  expect choose_jumps_within(Limits { plays: 1 }, steady(), jumps, rate, 760, 0) == [0, 1, 2]
}
