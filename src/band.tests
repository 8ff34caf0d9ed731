// A tiny band, which plays recordings for the tests.

import math { tau }

pub const rate = 4_000

// One beat of a major chord, whose root is in semitones above the A at 220 Hz. `bright` is the
// strength of the overtone two octaves up, which changes the tone color but not the harmony.
pub data Chord { root: Int, bright: F64 = 0.0, level: F64 = 0.1, frames: Size = 1_000 }

// A recording in one channel, and the frame on which each beat falls.
pub data Take { samples: List<F32> = [], beats: List<Size> = [] }

// The chords last as long at any `recording_rate`, since their frames are counted at `rate`.
pub fn play(chords: [Chord], recording_rate: Int = rate) -> Take {
  var played = Take {}
  for chord in chords {
    played.beats.push(played.samples.size)
    frames = chord.frames * recording_rate / rate
    speeds = [0, 4, 7].map(step => {
      tau * 220.0 * (F64(chord.root + step) / 12.0).exp2() / F64(recording_rate)
    })

    for at in 0..frames {
      var sum = 0.0
      for speed in speeds {
        sum += (speed * F64(at)).sin() + chord.bright * (4.0 * speed * F64(at)).sin()
      }

      swell = (tau / 2.0 * F64(at) / F64(frames)).sin()
      played.samples.push(F32(chord.level * swell * sum))
    }
  }

  played
}

// Plays a phrase of eight beats for each letter. A capital is the same phrase with a brighter
// sound.
pub fn play_form(form: Str) -> Take {
  var chords = List<Chord>()
  for letter in form.bytes {
    roots = match letter.lower_ascii() {
      'a' => [0, 0, 5, 5, 0, 0, 7, 7]
      'b' => [2, 2, 9, 9, 4, 4, 11, 11]
      // This one has the chords of `a` in all but its first and last beats.
      'c' => [6, 0, 5, 5, 0, 0, 7, 1]
      else => [3, 3, 8, 8, 10, 10, 6, 6]
    }

    bright = if letter == letter.lower_ascii() { 0.0 } else { 2.0 }
    for root in roots { chords.push(Chord { root, bright }) }
  }

  play(chords)
}

pub fn Take.phrase_starts(self) -> List<Size> { List.filled_by(@beats.size / 8, at => at * 8) }
