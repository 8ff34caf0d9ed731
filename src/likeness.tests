import ./band

fn jumps_in(form: Str, limit: F32) -> List<Jump> {
  played = band.play_form(form)
  grid = Grid.new(played.samples.size, played.beats, played.phrase_starts())
  find_jumps(grid, sound.describe_beats(played.samples, 1, band.rate, grid), limit)
}

fn phrases_joined(form: Str) -> List<(Int, Int)> {
  jumps_in(form, 0.2).map(jump => (jump.from / 8, jump.to / 8))
}

test "phrases that sound alike are joined, in both directions" {
  expect phrases_joined("dababd") == [(1, 3), (2, 4), (3, 1), (4, 2)]
}

test "phrases with other chords, or another tone color, aren't" {
  expect phrases_joined(each("dab", "daAb")) == []
}

test "the jump is made where two phrases are most alike" {
  expect jumps_in("dacb", 0.2).map(jump => (jump.from, jump.to)) == [(12, 20), (20, 12)]
}

test "a stricter limit leaves out a jump that's only close" { expect jumps_in("dacb", 0.05) == [] }

test "no jump leaves the opening or lands inside the ending, however alike they are" {
  jumps = jumps_in("aaaa", 0.2)
  expect phrases_joined("aaaa") == [(1, 0), (1, 2), (2, 0), (2, 1), (2, 3), (3, 1), (3, 2)]
  expect jumps.all(jump => jump.from > 8 and jump.to <= 24)
}
