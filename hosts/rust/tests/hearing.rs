//! Changes a recording in ways that leave its music alone, and expects the same jumps.

mod common;

use common::usual_jumps;
use practice::{band, Recording};
use std::f64::consts::PI;
use stet_encore::Wish;

/// The beats that each jump joins, at the default limit.
fn jumps_offered(recording: &Recording) -> Vec<(usize, usize)> {
    let jumps = usual_jumps(&recording.analyze().unwrap());
    jumps.iter().map(|jump| (jump.from, jump.to)).collect()
}

/// How many jumps it takes to last two, five and eight minutes, or none where that's refused.
fn jumps_taken(recording: &Recording) -> [Option<usize>; 3] {
    let (tune, second) = (recording.analyze().unwrap(), recording.rate as usize);
    [120, 300, 480].map(|seconds| {
        let route = tune.plan(&Wish::with_defaults(seconds * second, 6 * second)).ok()?;
        Some(route.list_jumps().unwrap().len())
    })
}

/// Converts a stereo recording to another rate, through a windowed sinc.
fn resample(recording: &Recording, rate: u32) -> Recording {
    const REACH: usize = 16;
    const PHASES: usize = 512;

    let step = f64::from(recording.rate) / f64::from(rate);
    let cutoff = 0.9 * step.recip().min(1.0);
    let weight = |distance: f64| {
        let sinc =
            if distance == 0.0 { cutoff } else { (PI * cutoff * distance).sin() / (PI * distance) };
        (sinc * (PI * distance / (2 * REACH) as f64).cos().powi(2)) as f32
    };
    let filters: Vec<[f32; 2 * REACH]> = (0..PHASES)
        .map(|phase| (REACH - 1) as f64 + phase as f64 / PHASES as f64)
        .map(|center| std::array::from_fn(|tap| weight(tap as f64 - center)))
        .collect();

    let padded = [&[0.0; 2 * (REACH - 1)][..], &recording.samples, &[0.0; 2 * REACH]].concat();
    let convert = |frame: usize| (frame as f64 / step) as usize;
    let samples = (0..2 * convert(recording.samples.len() / 2)).map(|at| {
        let time = (at / 2) as f64 * step;
        let filter = &filters[(time.fract() * PHASES as f64) as usize];
        let nearby = padded[2 * time as usize + at % 2..].iter().step_by(2);
        nearby.zip(filter).map(|(sample, weight)| sample * weight).sum()
    });

    let beats = recording.beats.iter().map(|&frame| convert(frame)).collect();
    Recording { samples: samples.collect(), rate, beats, ..recording.clone() }
}

#[test]
fn a_tune_is_stretched_as_well_at_other_sample_rates() {
    let (cd, _) = band::play(4, 3, 0.3);
    assert_eq!(jumps_taken(&cd), [Some(3), Some(1), Some(3)]);
    for rate in [32_000, 48_000] {
        assert_eq!(jumps_taken(&resample(&cd, rate)), [Some(3), Some(1), Some(3)], "at {rate} Hz");
    }
}

#[test]
fn a_quiet_transfer_with_a_constant_offset_has_the_same_jumps() {
    let (clean, _) = band::play_close_harmony(4, 1);
    let samples = clean.samples.iter().map(|sample| 0.1 * sample + 0.05).collect();
    assert_eq!(jumps_offered(&Recording { samples, ..clean.clone() }), jumps_offered(&clean));
}

#[test]
fn one_wild_sample_in_the_intro_leaves_the_jumps_alone() {
    let clean = band::demo();
    let mut damaged = clean.clone();

    // This is what a reader makes of a file's tag if it takes it for a sample.
    damaged.samples[2 * clean.beats[1]] = f32::from_le_bytes(*b"LIST");
    let (jumps, expected) = (jumps_offered(&damaged), jumps_offered(&clean));
    assert_eq!(jumps.len(), expected.len());
    assert_eq!(jumps, expected);
}
