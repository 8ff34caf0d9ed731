import random

import ./band { Chord }

fn describe(samples: [F32], beats: [Size], channels: Channels = 1) -> List<Sound> {
  describe_beats(samples, channels, band.rate, Grid.new(samples.size / channels, beats, [0]))
}

fn hear(a: Chord, b: Chord) -> (Sound, Sound) {
  rest = Chord { root: 0, level: 0.0 }

  // The last beat isn't described, so it takes two rests to give b the same neighbors as a.
  played = band.play([rest, a, rest, b, rest, rest])
  sounds = describe(played.samples, played.beats)
  (sounds[1], sounds[3])
}

const a_major = Chord { root: 0 }

// A low note spills a little into its neighbors, so those may be above the average too.
test "a chord's own notes are its three strongest" {
  root = each(0..12)
  (sound, _) = hear(Chord { root }, a_major)
  third_strongest = sound.harmony.sorted_by(strength => -strength)[2]
  for note, strength in sound.harmony {
    expect (strength >= third_strongest) == [0, 4, 7].has((note - root).floor_mod(12))
  }
}

test "a chord sounds like itself, even at another tempo" {
  (a, b) = hear(a_major, Chord { ..a_major, frames: each(900, 1_000, 1_100) })
  expect a.difference(b) < 0.01
}

test "another chord differs in harmony" {
  (a, b) = hear(a_major, Chord { root: each(1, 2, 5, 6, 7) })
  expect squared_distance(a.harmony, b.harmony) > 0.6
}

test "a nearby chord on the same instrument differs less in tone color than in harmony" {
  (a, b) = hear(a_major, Chord { root: each(1, 2, 5, 6) })
  expect squared_distance(a.tone, b.tone) < squared_distance(a.harmony, b.harmony)
}

test "a brighter or a louder chord differs in tone color alone" {
  (a, b) = hear(a_major, each(Chord { ..a_major, bright: 1.0 }, Chord { ..a_major, level: 1.0 }))
  expect squared_distance(a.harmony, b.harmony) < 0.05
  expect squared_distance(a.tone, b.tone) > 0.4
}

test "one beat's rest in the treble matters far less than a change of instrument" {
  bright = Chord { ..a_major, bright: 1.0 }
  played = band.play([bright, bright, bright, a_major, bright, a_major, a_major, a_major, a_major])
  sounds = describe(played.samples, played.beats)
  expect sounds[1].difference(sounds[3]) < 0.05
  expect sounds[1].difference(sounds[6]) > 0.4
}

test "two beats of noise sound alike, though their pitches are random" {
  var rng = random.new(1)
  sounds = describe(List.filled_by(4_000, _ => F32(rng.float() - 0.5)), [1_000, 2_000, 3_000])
  expect sounds[0].difference(sounds[1]) < 0.2
}

test "neither the recording's level nor channels that cancel out make a difference" {
  played = band.play([a_major, Chord { root: 5 }, a_major])
  gain = each(F32(1), F32(1e-30), F32(1e38))
  stereo = played.samples.flat_map(sample => [sample * gain, -sample * gain])

  expected = describe(played.samples, played.beats)
  for beat, sound in describe(stereo, played.beats, 2) {
    expect sound.difference(expected[beat]) < 1e-6
  }
}

// A chord whose notes are all between 110 Hz and 3 kHz.
type Root = Int where -12 <= it <= 12
type UsualRate = u32 where 8_000 <= it <= 96_000

fn hear_at(rate: SampleRate, chords: [Chord]) -> List<Sound> {
  played = band.play(chords, rate)
  describe_beats(played.samples, 1, rate, Grid.new(played.samples.size, played.beats, [0]))
}

// A slot that straddles two low notes is shared as if its power were even. That's worst, at about
// 0.02, for a bare bass chord at a rate whose window just fills the transform.
test "music sounds the same at any sample rate" (beats: [(Root, Bool); 3], rate: UsualRate) {
  chords =
    beats.map(((root, is_bright)) => Chord { root, bright: if is_bright { 1.0 } else { 0.0 } })
  on_cd = hear_at(44_100, chords)
  for beat, sound in hear_at(rate, chords) { expect sound.difference(on_cd[beat]) < 0.03 }
}

type Rumble = Int where 1 <= it <= 8

// The offsets are up to ten times the music's level, and the rumble of a warped record equals it.
test "what's too low to be heard makes no difference" (
  roots: [Root; 4],
  offsets: [i8; 2],
  hertz: Rumble,
) {
  played = band.play(roots.map(root => Chord { root }))
  stereo = List.filled_by(2 * played.samples.size, at => {
    rumble = 0.1 * (2.0 * pi * F64(hertz * (at / 2)) / F64(band.rate)).sin()
    played.samples[at / 2] + F32(rumble + F64(offsets[at % 2]) / 128.0)
  })

  expected = describe(played.samples, played.beats)
  for beat, sound in describe(stereo, played.beats, 2) {
    expect sound.difference(expected[beat]) < 0.01
  }
}

type Exponent = Int where 0 <= it <= 38

// The damage is in the lead-in or the first two beats, and the beats from the fifth on are
// compared.
test "damage in one place doesn't change how alike the other beats are" (
  roots: [Root; 12],
  damage: List<(u16, Exponent)>,
) {
  played = band.play(roots.map(root => Chord { root }))
  var damaged = copy played.samples
  for (at, exponent) in damage { damaged[at % 3_000] = F32(F64(10).powi(exponent)) }

  expected = describe(played.samples, played.beats[1..])
  sounds = describe(damaged, played.beats[1..])
  for beat in 5..sounds.size {
    change = sounds[beat].difference(sounds[4]) - expected[beat].difference(expected[4])
    expect change.abs() < 0.01
  }
}

// A beat here has three or four windows, so some transforms are given only one signal.
test "every channel is heard, and as well as any other" {
  channels = each(2..=6)
  playing = each(0..channels)
  played = band.play([a_major, Chord { root: 5, frames: 700 }, Chord { root: 2 }, a_major])
  samples = List.filled_by(played.samples.size * channels, at => {
    if at % channels == playing { played.samples[at / channels] } else { 0.0 }
  })

  expected = describe(played.samples, played.beats)
  for beat, sound in describe(samples, played.beats, channels) {
    expect sound.difference(expected[beat]) < 1e-6
  }
}

test "a beat is heard at both of its ends, and not in the middle of its neighbors" {
  (at, is_heard) = each((3_500, false), (4_050, true), (4_850, true), (5_400, false))
  burst = band.play([Chord { root: 0, frames: 100 }]).samples

  // The marks are within a window of the recording's ends, in two channels.
  samples = List.filled_by(2 * 6_001, sample => burst.get(sample / 2 - at) else 0.0)
  sounds = describe(samples, [0, 3_000, 4_000, 5_000, 6_000], 2)
  expect (squared_distance(sounds[2].harmony, sounds[0].harmony) > 0.1) == is_heard
}

test "a chord sounds the same wherever it is in the tune" {
  played = band.play(List.filled(12, Chord { ..a_major, frames: 1_024 }))
  sounds = describe(played.samples, played.beats)
  for sound in sounds[2..] { expect sound.difference(sounds[2]) < 1e-10 }

  // The first beat's window begins in silence, and the second's tone color takes in the first.
  for sound in sounds[..2] { expect sound.difference(sounds[2]) < 1e-4 }
}

test "chords are told apart in a quiet passage, but not far below the rest of the tune" {
  (level, is_heard) = each((0.003, true), (0.000_1, false))
  quiet = [Chord { root: 0, level }, Chord { root: 6, level }]
  played = band.play(List.filled(40, a_major) + List.filled(2, quiet[0]) + quiet + quiet)
  sounds = describe(played.samples, played.beats)
  difference = squared_distance(sounds[42].harmony, sounds[43].harmony)
  expect if is_heard { difference > 0.6 } else { difference < 0.01 }
}

test "harmony is heard from 110 Hz for four octaves, and tone color from 20 Hz to 10 kHz" {
  expect [100, 110, 1_661, 1_760].map(hertz => math.sum(power_at(hertz).notes))
    == [0.0, 1.0, 1.0, 0.0]
  expect [0, 18, 20, 9_900, 10_100].map(hertz => math.sum(power_at(hertz).bands))
    == [0.0, 0.0, 1.0, 1.0, 0.0]
}

fn power_at(hertz: Int) -> Power {
  power_of(List.filled_by(22_050, at => if at == hertz { 1.0 } else { 0.0 }), 1.0)
}

test "a band hides faint sound in the bands on both sides of it" {
  var alone = Power {}
  alone.bands[8] = 1.0
  var with_more = copy alone
  with_more.bands[each(7, 9)] = 0.09
  expect tone_of([with_more], 1e-5) == tone_of([alone], 1e-5)
}

test "silence sounds like silence" {
  sounds = describe(List.filled(3_000, F32(0)), [0, 1_000, 2_000])
  expect sounds[0].difference(sounds[1]) == 0.0
}

test "a long silence after the music doesn't change how it sounds" {
  chords: List<Chord> = [a_major, Chord { root: 5 }, a_major, a_major]
  rest = Chord { root: 0, level: 0.0 }
  (short, long) = (band.play(chords), band.play(chords + List.filled(20, rest)))
  expect describe(long.samples, long.beats)[1].difference(describe(short.samples, short.beats)[1])
    < 0.01
}

test "any finite samples at any rate can be compared" (
  first: [F32; 6],
  rest: List<F32>,
  rate: SampleRate,
) {
  samples =
    (first[..] + rest).map(sample => if sample.is_finite() { sample } else { F32.max_value() })
  sounds = describe_beats(samples, 1, rate, Grid.new(samples.size, [0, 1, samples.size - 1], [0]))
  expect sounds[0].difference(sounds[1]).is_finite()
}
