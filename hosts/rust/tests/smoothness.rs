//! Checks that a tight tolerance doesn't bring many more splices than it has to.

mod common;

use common::{on_four_threads, seconds, usual_jumps, SECOND};
use practice::{band, Recording};
use std::collections::BTreeMap;
use stet_encore::Jump;

#[test]
fn a_length_that_ten_jumps_reach_is_not_reached_by_thirty() {
    let tune = band::play_close_harmony(4, 3).0.analyze().unwrap();
    let route = tune.plan(&seconds(441, 1)).unwrap();
    let jumps = route.list_jumps().unwrap().len();
    assert!(jumps <= 13, "{jumps} jumps");
}

/// A splice counts for something even if it's perfect.
fn roughness(jump: &Jump) -> f32 {
    0.1 + jump.difference
}

/// The length and roughness of routes of up to `longest` frames. Only those that take the same jump
/// within 25 ms are merged, which is ten times finer than the planner.
fn slow_routes(recording: &Recording, jumps: &[Jump], longest: usize) -> Vec<(usize, f32)> {
    let (beats, frames) = (&recording.beats, recording.samples.len() / 2);
    let key = |time: usize, at: usize| (time / (SECOND / 40), at);
    let mut due = BTreeMap::new();
    for (at, jump) in jumps.iter().enumerate() {
        due.insert(key(beats[jump.from], at), (beats[jump.from], roughness(jump)));
    }

    let mut routes = vec![(frames, 0.0)];
    while let Some(((_, at), (time, so_far))) = due.pop_first() {
        let landing = jumps[at].to;
        routes.push((time + frames - beats[landing], so_far));
        for (at, next) in jumps.iter().enumerate().filter(|(_, next)| next.from >= landing + 8) {
            let way = (time + beats[next.from] - beats[landing], so_far + roughness(next));
            if way.0 < longest {
                let kept = due.entry(key(way.0, at)).or_insert(way);
                if way.1 < kept.1 {
                    *kept = way;
                }
            }
        }
    }
    routes
}

/// Tries every length from 200 to 500 seconds, give or take one or two as `slacks` says, and
/// returns the wishes whose routes are twice as rough as the slow search's.
fn rough_wishes(recording: &Recording, slacks: fn(usize) -> Vec<usize>) -> Vec<String> {
    let tune = recording.analyze().unwrap();
    let jumps = usual_jumps(&tune);
    let routes = slow_routes(recording, &jumps, 502 * SECOND);

    let mut rough = Vec::new();
    for (wanted, slack) in (200..500).flat_map(|at| slacks(at).into_iter().map(move |by| (at, by)))
    {
        let wish = seconds(wanted, slack);
        let near = routes.iter().filter(|route| route.0.abs_diff(wish.frames) <= wish.tolerance);
        let Some(least) = near.map(|route| route.1).min_by(f32::total_cmp) else { continue };

        let taken = tune.plan(&wish).unwrap().list_jumps().unwrap();
        let planned: f32 = taken.iter().map(roughness).sum();
        if planned >= 2.0 * least {
            rough.push(format!("{wanted} ± {slack} s: {planned} against {least}"));
        }
    }
    rough
}

#[test]
fn no_route_of_the_demo_is_twice_as_rough_as_a_slow_search_finds() {
    for seed in [1, 2] {
        let rough = rough_wishes(&band::play(4, seed, 0.0).0, |wanted| vec![1 + wanted % 2]);
        assert_eq!(rough, [""; 0]);
    }
}

#[test]
fn no_route_in_close_harmony_is_twice_as_rough_as_a_slow_search_finds() {
    for seed in [3, 4] {
        let rough =
            rough_wishes(&band::play_close_harmony(4, seed).0, |wanted| vec![1 + wanted % 2]);
        assert_eq!(rough, [""; 0]);
    }
}

/// Tries both tolerances on these seeds of both bands.
fn all_rough_wishes(seeds: std::ops::RangeInclusive<u32>) -> Vec<String> {
    let both_bands = |seed| {
        let takes = [band::play(4, seed, 0.0).0, band::play_close_harmony(4, seed).0];
        takes.map(|take| rough_wishes(&take, |_| vec![1, 2])).concat()
    };
    on_four_threads(seeds, both_bands).concat()
}

#[test]
#[ignore = "takes a minute, so slow/smoothness.sh runs it"]
fn no_route_of_seeds_1_to_12_is_twice_as_rough() {
    assert_eq!(all_rough_wishes(1..=12), [""; 0]);
}

#[test]
#[ignore = "takes minutes, so slow/smoothness.sh runs it"]
fn the_count_of_exceptions_in_the_readme_is_right() {
    assert_eq!(all_rough_wishes(13..=48), [""; 0]);
}

#[test]
fn one_short_repeat_is_not_taken_twenty_times_where_ten_splices_would_do() {
    for (recording, wanted, bound) in
        [(band::play(4, 11, 0.0).0, 302, 8.52), (band::play_close_harmony(4, 6).0, 270, 7.01)]
    {
        let wish = seconds(wanted, 1);
        let taken = recording.analyze().unwrap().plan(&wish).unwrap().list_jumps().unwrap();
        let planned: f32 = taken.iter().map(roughness).sum();
        assert!(planned < bound, "{wanted} s: {planned}");
    }
}
