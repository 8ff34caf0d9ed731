import random

import ./band { Chord }

fn describe(samples: [F32], beats: [Size], channels: Channels = 1) -> List<Sound> {
  describe_beats(samples, channels, band.rate, Grid.new(samples.size / channels, beats, [0]))
}

fn hear(a: Chord, b: Chord) -> (Sound, Sound) {
  rest = Chord { root: 0, level: 0.0 }

  // The last beat isn't described, so it takes two rests to give b the same neighbors as a.
  played = band.play([rest, a, rest, b, rest, rest])
  sounds = describe(played.samples, played.beats)
  (sounds[1], sounds[3])
}

const a_major = Chord { root: 0 }

// A low note spills a little into its neighbors, so those may be above the average too.
test "a chord's own notes are its three strongest" {
  root = each(0..12)
  (sound, _) = hear(Chord { root }, a_major)
  third_strongest = sound.harmony.sorted_by(strength => -strength)[2]
  for note, strength in sound.harmony {
    expect (strength >= third_strongest) == [0, 4, 7].has((note - root).floor_mod(12))
  }
}

test "a chord sounds like itself, even at another tempo" {
  (a, b) = hear(a_major, Chord { ..a_major, frames: each(900, 1_000, 1_100) })
  expect a.difference(b) < 0.01
}

test "another chord differs in harmony" {
  (a, b) = hear(a_major, Chord { root: each(1, 2, 5, 6, 7) })
  expect squared_distance(a.harmony, b.harmony) > 0.6
}

test "a nearby chord on the same instrument differs less in tone color than in harmony" {
  (a, b) = hear(a_major, Chord { root: each(1, 2, 5, 6) })
  expect squared_distance(a.tone, b.tone) < squared_distance(a.harmony, b.harmony)
}

test "a brighter or a louder chord differs in tone color alone" {
  (a, b) = hear(a_major, each(Chord { ..a_major, bright: 1.0 }, Chord { ..a_major, level: 1.0 }))
  expect squared_distance(a.harmony, b.harmony) < 0.05
  expect squared_distance(a.tone, b.tone) > 0.4
}

test "one beat's rest in the treble matters far less than a change of instrument" {
  bright = Chord { ..a_major, bright: 1.0 }
  played = band.play([bright, bright, bright, a_major, bright, a_major, a_major, a_major, a_major])
  sounds = describe(played.samples, played.beats)
  expect sounds[1].difference(sounds[3]) < 0.05
  expect sounds[1].difference(sounds[6]) > 0.4
}

test "two beats of noise sound alike, though their pitches are random" {
  var rng = random.new(1)
  sounds = describe(List.filled_by(4_000, _ => F32(rng.float() - 0.5)), [1_000, 2_000, 3_000])
  expect sounds[0].difference(sounds[1]) < 0.2
}

test "neither the recording's level nor channels that cancel out make a difference" {
  played = band.play([a_major, Chord { root: 5 }, a_major])
  gain = each(F32(1), F32(1e-30), F32(1e38))
  stereo = played.samples.flat_map(sample => [sample * gain, -sample * gain])

  expected = describe(played.samples, played.beats)
  for beat, sound in describe(stereo, played.beats, 2) {
    expect sound.difference(expected[beat]) < 1e-6
  }
}

// A beat here has three or four windows, so some transforms are given only one signal.
test "every channel is heard, and as well as any other" {
  channels = each(2..=6)
  playing = each(0..channels)
  played = band.play([a_major, Chord { root: 5, frames: 700 }, Chord { root: 2 }, a_major])
  samples = List.filled_by(played.samples.size * channels, at => {
    if at % channels == playing { played.samples[at / channels] } else { 0.0 }
  })

  expected = describe(played.samples, played.beats)
  for beat, sound in describe(samples, played.beats, channels) {
    expect sound.difference(expected[beat]) < 1e-6
  }
}

test "silence sounds like silence" {
  sounds = describe(List.filled(3_000, F32(0)), [0, 1_000, 2_000])
  expect sounds[0].difference(sounds[1]) == 0.0
}

test "any finite samples at any rate can be compared" (
  first: [F32; 6],
  rest: List<F32>,
  rate: SampleRate,
) {
  samples =
    (first[..] + rest).map(sample => if sample.is_finite() { sample } else { F32.max_value() })
  sounds = describe_beats(samples, 1, rate, Grid.new(samples.size, [0, 1, samples.size - 1], [0]))
  expect sounds[0].difference(sounds[1]).is_finite()
}
