// Describes how each beat sounds, by its harmony and its tone color.

import math { pi }

import ./fourier { Transform }
import ./grid { Grid }
import ./route { Channels }

// Frames in a second.
pub type SampleRate = u32 where it > 0

const pitch_classes = 12
const bands = 16

// Harmony is heard in the four octaves from the A at 110 Hz. Lower notes are too close together to
// tell apart within a beat, and higher up there's little but overtones and cymbals.
const lowest_note = 110.0
const notes = 4 * pitch_classes

// Tone color is heard between these, in Hz. Old records have only rumble below, and hiss above.
const lowest_tone = 20.0
const highest_tone = 10_000.0

// Each window lasts 186 ms at any rate, which is just this many frames of a CD. That tells notes
// apart, roughly so in the bass, and fits in a fast beat.
const cd_window = 8_192
const cd_rate = 44_100

// Anything with less than this share of a typical beat's power, which is 50 dB down, is silence.
const silence = 1e-5

// A band hides anything in the next one that has less than this share of its power. Without that, a
// melody that steps into an empty band would count as a wholly different tone color.
const masking = 0.1

// A change of this many decibels in every band counts as much as an unrelated chord.
const unrelated_decibels = 12.0

// A beat whose pitch classes stand out less than this, as a drum's do, has no clear harmony. The
// scale runs from 0, where they're all equal, to nearly 1 for a single note.
const clear_harmony = 0.3

// Both parts are scaled so that the squared distance between unrelated beats is about 1.
pub type Sound {
  // How far each pitch class stands out from the rest.
  harmony: [F32; pitch_classes],
  // The level in each band, from bass to treble.
  tone: [F32; bands],
}

// How unlike two beats sound: 0 if they're the same, and 1 or more if they're unrelated.
pub fn Sound.difference(self, other: Sound) -> F32 {
  squared_distance(@harmony, other.harmony) + squared_distance(@tone, other.tone)
}

fn squared_distance(a: [F32], b: [F32]) -> F32 {
  math.sum_of_pairs(a, b, (x, y) => (x - y) * (x - y))
}

// Describes each beat but the last, whose end isn't marked. The samples have to be finite.
pub fn describe_beats(
  samples: [F32],
  channels: Channels,
  rate: SampleRate,
  grid: Grid,
) -> List<Sound> {
  require samples.size == grid.frames * channels
  claim result.size == grid.beats.size - 1

  var meter = Meter.new(rate, grid.frames), powers = List<Power>()
  for beat in 1..grid.beats.size {
    powers.push(meter.measure(samples, channels, grid.beats[beat - 1], grid.beats[beat]))
  }

  // Levels are relative to the whole tune, so how loud it was mastered makes no difference.
  floor = typical_power(powers) * silence + F64.smallest_normal()
  List.filled_by(powers.size, beat => {
    nearby = powers[max(beat - 1, 0)..min(beat + 2, powers.size)]
    Sound { harmony: harmony_of(powers[beat], floor), tone: tone_of(nearby, floor) }
  })
}

// The median of the beats that have any sound. Unlike a mean, it can't be raised by one wild sample
// until all the music counts as silence.
fn typical_power(powers: [Power]) -> F64 {
  totals = powers
    .map(power => math.sum(power.bands))
    .filter(total => total > 0.0)
    .sorted_by(total => total)
  if totals.is_empty() { 0.0 } else { totals[totals.size / 2] }
}

// The bits of floats without their signs are in the order of their sizes, and compare faster.
simd fn peak(samples: [F32]) -> F32 {
  var highest: u32 = 0
  for sample in samples { highest = max(highest, sample.bits() & 0x7fff_ffff) }
  F32.from_bits(highest)
}

fn harmony_of(power: Power, floor: F64) -> [F32; pitch_classes] {
  var strengths = [0.0; pitch_classes]
  for note, amount in power.notes { strengths[note % pitch_classes] += (amount + floor).sqrt() }

  // What all the classes share is noise, and would make any two chords look alike.
  mean = math.sum(strengths) / F64(pitch_classes)
  spread = math.sum_of(strengths, strength => (strength - mean) * (strength - mean))
  scale = (2.0 * max(spread, clear_harmony * clear_harmony * math.dot(strengths, strengths))).sqrt()

  var harmony = [F32(0); pitch_classes]
  for class, strength in strengths { harmony[class] = F32((strength - mean) / scale) }
  harmony
}

// Tone color is taken from a beat and its neighbors. In one beat alone, a soloist who takes a
// breath would sound like another band.
fn tone_of(nearby: [Power], floor: F64) -> [F32; bands] {
  var heard = [0.0; bands]
  for band in 0..bands {
    heard[band] = math.sum_of(nearby, power => power.bands[band]) / F64(nearby.size)
  }

  for band in 1..bands { heard[band] = max(heard[band], heard[band - 1] * masking) }
  for band in reverse 1..bands {
    heard[band - 1] = max(heard[band - 1], heard[band] * masking)
  }

  scale = unrelated_decibels * F64(bands).sqrt()
  var tone = [F32(0); bands]
  for band, amount in heard {
    tone[band] = F32(10.0 * (1.0 + amount / floor).log10() / scale)
  }

  tone
}

// A beat's mean power, in each semitone and in each band.
data Power { notes: [F64; notes] = [0.0; notes], bands: [F64; bands] = [0.0; bands] }

type Meter {
  transform: Transform,
  // A Hann window. Silence fills the rest of the transform.
  window: List<F32>,
  // The frequency of each of the transform's slots, in steps of `step_hertz`.
  cycles: List<Int>,
  step_hertz: F64,
  real: List<F32>,
  imaginary: List<F32>,
  power: List<F32>,
}
  claim 2 <= @window.size <= @transform.size() and @cycles.size == @transform.size()
  claim every cycles in @cycles { 0 <= cycles <= @cycles.size / 2 }
  claim @real.size == @cycles.size
    and @imaginary.size == @cycles.size
    and @power.size == @cycles.size

fn Meter.new(rate: SampleRate, frames: Size) -> Meter {
  // A window that's longer than the whole recording would only waste memory.
  length = max(min(Int(rate) * cd_window / cd_rate, frames), 2)
  var bits: fourier.Bits = 2
  while (1 << bits) < length { bits += 1 }

  transform = Transform.new(bits)
  size = transform.size()
  window = List.filled_by(length, at => F32((pi * (F64(at) + 0.5) / F64(length)).sin().powi(2)))
  cycles = List.filled_by(size, slot => transform.cycles(slot))
  step_hertz = F64(rate) / F64(size)

  zeros = List.filled(size, F32(0))
  Meter { transform, window, cycles, step_hertz, real: zeros, imaginary: zeros, power: zeros }
}

// Sorts a spectrum, which has the power at each multiple of `step_hertz`, into notes and bands.
fn power_of(spectrum: [F64], step_hertz: F64) -> Power {
  var power = Power {}
  for note in 0..notes {
    power.notes[note] =
      sum_between(spectrum, note_start(note) / step_hertz, note_start(note + 1) / step_hertz)
  }

  for band in 0..bands {
    power.bands[band] =
      sum_between(spectrum, band_start(band) / step_hertz, band_start(band + 1) / step_hertz)
  }

  power
}

// Each amount is spread over half a step on each side of its position. A low note is hardly wider
// than a step, so giving it whole steps would make its strength depend on the sample rate.
fn sum_between(spectrum: [F64], low: F64, high: F64) -> F64 {
  first = low.round().to_int_clamped(0, spectrum.size)
  end = (high.round() + 1.0).to_int_clamped(0, spectrum.size)
  var sum = 0.0
  for at in first..end {
    sum += spectrum[at] * max(min(high, F64(at) + 0.5) - max(low, F64(at) - 0.5), 0.0)
  }

  sum
}

// Where a note begins, in Hz: a quarter tone below its pitch.
fn note_start(note: Int) -> F64 {
  on_cd_edge(lowest_note * ((F64(note) - 0.5) / F64(pitch_classes)).exp2())
}

// Where a band begins, in Hz. They're equal steps on the mel scale, so they sound equally wide.
fn band_start(band: Int) -> F64 {
  hertz = 700.0 * ((1.0 + highest_tone / 700.0).pow(F64(band) / F64(bands)) - 1.0)
  on_cd_edge(max(hertz, lowest_tone))
}

// The nearest frequency that's halfway between two steps of a CD's spectrum. The default limit was
// set with notes and bands that end there. With exact edges, a quarter fewer jumps are within it.
fn on_cd_edge(hertz: F64) -> F64 {
  step = F64(cd_rate) / F64(cd_window)
  ((hertz / step).ceil() - 0.5) * step
}

// Measures the frames from `start` up to `end`, through windows that overlap by at least half.
// Each channel is measured by itself, since in a mix of them some sounds could cancel out.
fn Meter.measure(edit self, samples: [F32], channels: Channels, start: Size, end: Size) -> Power {
  require start < end, end * channels <= samples.size

  size = @window.size
  windows = (end - start).ceil_div(size / 2)
  step = (end - start) / windows

  // A signal is one channel in one window, and each transform takes two.
  signals = windows * channels
  first = start + step / 2 - size / 2

  // The samples are brought within 1, so that their squares neither overflow nor vanish.
  nearby = samples[max(start - size, 0) * channels..min((end + size) * channels, samples.size)]
  level = max(peak(nearby), F32.smallest_normal())
  gain = 1.0 / level

  @power.fill(0.0)
  for signal in 0..signals by 2 {
    cut_out(
      samples,
      channels,
      first + signal / channels * step,
      signal % channels,
      gain,
      @window,
      edit @real,
    )
    next = signal + 1
    if next < signals {
      cut_out(
        samples,
        channels,
        first + next / channels * step,
        next % channels,
        gain,
        @window,
        edit @imaginary,
      )
    } else {
      @imaginary.fill(0.0)
    }

    @transform.add_power(edit @real, edit @imaginary, edit @power)
  }

  var spectrum = List.filled(@cycles.size / 2 + 1, 0.0)
  share = F64(level) * F64(level) / F64(signals)
  for at, cycles in @cycles { spectrum[cycles] += F64(@power[at]) * share }
  power_of(spectrum, @step_hertz)
}

// Copies one channel through the window, from frame `first` on. Outside the recording it's silent.
fn cut_out(
  samples: [F32],
  channels: Channels,
  first: Int,
  channel: Size,
  gain: F32,
  window: [F32],
  edit out: [F32],
) {
  out.fill(0.0)
  start = max(-first, 0)
  end = min(window.size, samples.size / channels - first)
  if end <= start { return }

  for at in start..end { out[at] = samples[(first + at) * channels + channel] * gain }

  // A constant offset can't be heard, but the window would spread it into the bass.
  offset = math.sum(out[start..end]) / F32(end - start)
  for at in start..end { out[at] = (out[at] - offset) * window[at] }
}
