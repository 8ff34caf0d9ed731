//! A made-up swing band, so that the demo and the tests need no recording. It never plays a bar the
//! same way twice: the tempo creeps up, the timing is loose, and the solos are improvised.

use crate::Recording;
use std::f32::consts::TAU;

/// MIDI notes, with the root first.
pub type Chord = [i32; 4];

const C6: Chord = [48, 52, 55, 57];
const C7: Chord = [48, 52, 55, 58];
const D7: Chord = [50, 54, 57, 60];
const DM7: Chord = [50, 53, 57, 60];
const E7: Chord = [52, 56, 59, 62];
const F6: Chord = [53, 57, 60, 62];
const G7: Chord = [55, 59, 62, 65];
const A7: Chord = [57, 61, 64, 67];
const AM: Chord = [45, 48, 52, 57];
const EM7: Chord = [52, 55, 59, 62];
const FM6: Chord = [53, 56, 60, 62];

// A chord for each bar.
const INTRO: &[Chord] = &[G7, G7, DM7, G7];
const VERSE: &[Chord] = &[C6, A7, DM7, G7, C7, F6, G7, C6];
const BRIDGE: &[Chord] = &[E7, E7, A7, A7, D7, D7, G7, G7];
const ENDING: &[Chord] = &[F6, G7, C6, C6];

// Two chords to a bar, with many that share most of their notes, such as C6 and A minor.
const CLOSE_INTRO: &[Chord] = &[C6, AM, DM7, G7, EM7, A7, DM7, G7];
const CLOSE_FIRST: &[Chord] = &[C6, AM, DM7, G7, C6, AM, DM7, G7, C6, C7, F6, FM6, C6, AM, DM7, G7];
const CLOSE_SECOND: &[Chord] = &[AM, C6, F6, G7, EM7, AM, DM7, G7, C6, C7, F6, FM6, C6, G7, C6, C6];
const CLOSE_BRIDGE: &[Chord] = &[E7, E7, AM, AM, F6, DM7, C6, AM, D7, D7, AM, D7, DM7, F6, G7, G7];
const CLOSE_ENDING: &[Chord] = &[C6, AM, F6, FM6, C6, G7, C6, C6];

// The strength of each overtone.
const BASS: &[f32] = &[1.0, 0.5, 0.2];
const GUITAR: &[f32] = &[1.0, 0.6, 0.4, 0.2];
const CLARINET: &[f32] = &[1.0, 0.05, 0.6, 0.05, 0.3];
const TRUMPET: &[f32] = &[0.6, 0.8, 0.7, 0.6, 0.4, 0.3, 0.2];

const RATE: u32 = 44_100;

/// The three minutes that `practice demo` writes.
pub fn demo() -> Recording {
    play(4, 1, 0.0).0
}

/// Plays an intro, some choruses in AABA form and an ending, and says which chord each beat had.
/// Four choruses take three minutes. `detune` is in semitones, as on a record that runs fast.
pub fn play(choruses: usize, seed: u32, detune: f32) -> (Recording, Vec<Chord>) {
    perform(INTRO, [VERSE, VERSE, BRIDGE, VERSE], ENDING, 4, choruses, seed, detune)
}

/// Plays a tune that's harder to follow, in a hall. The default limit wasn't set on this one.
pub fn play_close_harmony(choruses: usize, seed: u32) -> (Recording, Vec<Chord>) {
    let chorus = [CLOSE_FIRST, CLOSE_SECOND, CLOSE_BRIDGE, CLOSE_SECOND];
    let (mut tape, chords) = perform(CLOSE_INTRO, chorus, CLOSE_ENDING, 2, choruses, seed, 0.0);

    // Each echo comes round again, at about half its strength.
    let dry = tape.samples.clone();
    for delay in [1_913, 2_749, 3_571, 4_447] {
        let mut echo = vec![0.0; dry.len()];
        for at in 2 * delay..dry.len() {
            echo[at] = dry[at - 2 * delay] + 0.55 * echo[at - 2 * delay];
            tape.samples[at] += 0.2 * echo[at];
        }
    }
    (tape, chords)
}

fn perform(
    intro: &[Chord],
    chorus: [&[Chord]; 4],
    ending: &[Chord],
    chord_beats: usize,
    choruses: usize,
    seed: u32,
    detune: f32,
) -> (Recording, Vec<Chord>) {
    let mut phrases = vec![(intro, None)];
    for count in 0..choruses {
        let lead = if count % 3 == 0 { TRUMPET } else { CLARINET };
        phrases.extend(chorus.map(|changes| (changes, Some(lead))));
    }
    phrases.push((ending, Some(TRUMPET)));

    let tape = Recording { channels: 2, rate: RATE, ..Recording::default() };
    let mut band = Band { tape, seed, detune, now: RATE as usize / 4 };
    let mut chords = Vec::new();
    for (index, (changes, lead)) in phrases.iter().enumerate() {
        band.tape.phrase_starts.push(chords.len());
        let tempo = 178.0 + 7.0 * index as f32 / phrases.len() as f32;
        for beat in 0..changes.len() * chord_beats {
            chords.push(changes[beat / chord_beats]);
            band.beat(changes[beat / chord_beats], beat % chord_beats, *lead, tempo);
        }
    }

    band.tape.samples.resize((band.now + RATE as usize / 2) * 2, 0.0);
    (band.tape, chords)
}

struct Band {
    tape: Recording,
    seed: u32,
    detune: f32,
    now: usize,
}

impl Band {
    fn beat(&mut self, chord: Chord, count: usize, lead: Option<&[f32]>, tempo: f32) {
        let length = (RATE as f32 * 60.0 / tempo * (0.99 + 0.02 * self.random())) as usize;
        let (now, swung) = (self.now, self.now + length * 2 / 3);
        self.tape.beats.push(now);
        self.now += length;

        let walk = if count == 0 { chord[0] } else { self.pick(chord) };
        self.note(now, length, walk - 12, BASS, 0.16, 0.5);
        for pitch in chord {
            self.note(now, length * 2 / 3, pitch, GUITAR, 0.05, 0.3);
        }

        self.cymbal(now, 0.03);
        if count % 2 == 1 {
            self.cymbal(swung, 0.02);
        }

        let Some(lead) = lead else { return };
        if self.random() < 0.85 {
            let pitch = self.pick(chord) + 12;
            self.note(now, length * 2 / 3, pitch, lead, 0.09, 0.7);
        }
        if self.random() < 0.5 {
            let passing = self.pick(chord) + 11 + (self.random() * 3.0) as i32;
            self.note(swung, length / 3, passing, lead, 0.07, 0.7);
        }
    }

    fn note(&mut self, at: usize, frames: usize, pitch: i32, tone: &[f32], level: f32, pan: f32) {
        let speed = TAU * 440.0 * ((pitch as f32 + self.detune - 69.0) / 12.0).exp2() / RATE as f32;
        let level = level * (0.8 + 0.4 * self.random());
        let at = at + (self.random() * 300.0) as usize;
        for frame in 0..frames {
            let time = frame as f32;
            let shape = (time / 200.0).min(1.0) * (1.0 - time / frames as f32);
            let overtones = tone.iter().zip(1u8..);
            let wave: f32 = overtones.map(|(a, n)| a * (speed * time * f32::from(n)).sin()).sum();
            self.add(at + frame, level * shape * wave, pan);
        }
    }

    fn cymbal(&mut self, at: usize, level: f32) {
        let mut before = 0.5;
        for frame in 0..12_000 {
            let noise = self.random();
            self.add(at + frame, level * (noise - before) * (frame as f32 / -2_500.0).exp(), 0.6);
            before = noise;
        }
    }

    fn add(&mut self, frame: usize, sample: f32, pan: f32) {
        let samples = &mut self.tape.samples;
        samples.resize(samples.len().max(2 * frame + 2), 0.0);
        samples[2 * frame] += sample * (1.0 - pan) * 2.0;
        samples[2 * frame + 1] += sample * pan * 2.0;
    }

    fn pick(&mut self, chord: Chord) -> i32 {
        chord[(self.random() * 4.0) as usize]
    }

    /// From 0 up to 1.
    fn random(&mut self) -> f32 {
        self.seed = self.seed.wrapping_mul(1_664_525).wrapping_add(1_013_904_223);
        (self.seed >> 8) as f32 / (1 << 24) as f32
    }
}
