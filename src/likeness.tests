import ./band { Chord, Take }

fn jumps_in(form: Str, limit: F32) -> List<Jump> { jumps_of(band.play_form(form), limit) }

fn jumps_of(played: Take, limit: F32) -> List<Jump> {
  grid = Grid.new(played.samples.size, played.beats, played.phrase_starts())
  find_jumps(grid, sound.describe_beats(played.samples, 1, band.rate, grid), limit)
}

fn phrases_joined(form: Str) -> List<(Int, Int)> {
  jumps_in(form, 0.2).map(jump => (jump.from / 8, jump.to / 8))
}

test "phrases that sound alike are joined, in both directions" {
  expect phrases_joined("dababd") == [(1, 3), (2, 4), (3, 1), (4, 2)]
}

test "phrases with other chords, or another tone color, aren't" {
  expect phrases_joined(each("dab", "daAb")) == []
}

test "the jump is made where two phrases are most alike" {
  expect jumps_in("dacb", 0.2).map(jump => (jump.from, jump.to)) == [(12, 20), (20, 12)]
}

test "a stricter limit leaves out a jump that's only close" { expect jumps_in("dacb", 0.05) == [] }

test "no jump leaves the opening or lands inside the ending, however alike they are" {
  jumps = jumps_in("aaaa", 0.2)
  expect phrases_joined("aaaa") == [(1, 0), (1, 2), (2, 0), (2, 1), (2, 3), (3, 1), (3, 2)]
  expect jumps.all(jump => jump.from > 8 and jump.to <= 24)
}

test "a repeat is joined if the band has crept ahead, but not if it has changed tempo" {
  (later_frames, is_joined) = each((970, true), (880, false), (1_130, false))
  early = List.filled(16, Chord { root: 0 })
  late = List.filled(24, Chord { root: 0, frames: later_frames })

  jumps = jumps_of(band.play(early + late), 0.2)
  expect jumps.any(jump => jump.from >= 24 and jump.to < 8) == is_joined
}

// Five phrases of eight beats, in which every beat sounds the same.
fn drone() -> (Grid, List<Sound>) {
  grid = Grid.new(400, List.filled_by(40, beat => beat * 10), [0, 8, 16, 24, 32])
  (grid, List.filled(39, sound_of(0)))
}

fn sound_of(root: Int) -> Sound {
  played = band.play([Chord { root }, Chord { root }])
  grid = Grid.new(played.samples.size, played.beats, [0])
  sound.describe_beats(played.samples, 1, band.rate, grid)[0]
}

test "a jump may be four beats from the first and last marks, but no nearer" {
  (grid, sounds) = drone()
  (beat, is_compared) = each((3, false), (4, true), (35, true), (36, false))
  expect (difference_around(grid, sounds, beat, 20) is not none) == is_compared
  expect (difference_around(grid, sounds, 20, beat) is not none) == is_compared
}

test "a wrong chord counts for four beats on each side of a jump, and most beside it" {
  (grid, same) = drone()
  wrong = sound_of(6)
  beat = each(12, 28)
  percents = List.filled_by(10, at => {
    var sounds = copy same
    sounds[beat - 5 + at] = wrong
    difference = difference_around(grid, sounds, 28, 12) else panic("too near an end")
    (100.0 * difference / wrong.difference(same[0])).round()
  })

  expect percents == [0.0, 5.0, 10.0, 15.0, 20.0, 20.0, 15.0, 10.0, 5.0, 0.0]
}

test "a jump whose difference is just the limit is offered" {
  (grid, sounds) = drone()
  expect find_jumps(grid, sounds, 0.0).has(Jump { from: 16, to: 8, difference: 0.0 })
}
