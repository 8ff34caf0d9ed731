import ./band { Chord, Take }

fn jumps_in(form: Str, limit: F32) -> List<Jump> { jumps_of(band.play_form(form), limit) }

fn jumps_of(played: Take, limit: F32) -> List<Jump> {
  grid = Grid.new(played.samples.size, played.beats, played.phrase_starts())
  find_jumps(grid, sound.describe_beats(played.samples, 1, band.rate, grid), limit)
}

fn phrases_joined(form: Str) -> List<(Int, Int)> {
  jumps_in(form, 0.2).map(jump => (jump.from / 8, jump.to / 8))
}

test "phrases that sound alike are joined, in both directions" {
  expect phrases_joined("dababd") == [(1, 3), (2, 4), (3, 1), (4, 2)]
}

test "phrases with other chords, or another tone color, aren't" {
  expect phrases_joined(each("dab", "daAb")) == []
}

test "the jump is made where two phrases are most alike" {
  expect jumps_in("dacb", 0.2).map(jump => (jump.from, jump.to)) == [(12, 20), (20, 12)]
}

test "a stricter limit leaves out a jump that's only close" { expect jumps_in("dacb", 0.05) == [] }

test "no jump leaves the opening or lands inside the ending, however alike they are" {
  jumps = jumps_in("aaaa", 0.2)
  expect phrases_joined("aaaa") == [(1, 0), (1, 2), (2, 0), (2, 1), (2, 3), (3, 1), (3, 2)]
  expect jumps.all(jump => jump.from > 8 and jump.to <= 24)
}

test "a repeat is joined if the band has crept ahead, but not if it has changed tempo" {
  (later_frames, is_joined) = each((970, true), (880, false), (1_130, false))
  early = List.filled(16, Chord { root: 0 })
  late = List.filled(24, Chord { root: 0, frames: later_frames })

  jumps = jumps_of(band.play(early + late), 0.2)
  expect jumps.any(jump => jump.from >= 24 and jump.to < 8) == is_joined
}
