//! With most plays, no plain route may be missed. In a plain route, each splice goes back far enough
//! to be taken twice running, and no two different splices repeat the same beat.

mod common;

use common::{length, plan, seconds, Dice, SECOND};
use practice::{band, Recording};
use stet_encore::{Jump, Wish};

fn wish(wanted: usize, most_plays: usize, max_difference: f32) -> Wish {
    Wish { most_plays: Some(most_plays), max_difference, ..seconds(wanted, 6) }
}

#[test]
fn three_repeats_taken_nine_times_each_fill_fifteen_minutes() {
    let tune = band::play_close_harmony(3, 3).0.analyze().unwrap();
    plan(&tune, &wish(900, 10, 0.25)).unwrap();
    plan(&tune, &Wish { most_splices: Some(27), ..wish(900, 10, 0.25) }).unwrap();

    let (Ok(nearest) | Err(nearest)) = plan(&tune, &wish(1_000, 10, 0.25)).map(length);
    assert!(nearest >= 899 * SECOND, "{nearest}");
}

#[test]
fn wishes_that_plain_routes_meet_are_met_in_eight_counts() {
    for (recording, wish) in [
        (band::demo(), wish(948, 6, 0.35)),
        (band::play_close_harmony(3, 3).0, wish(600, 5, 0.35)),
        (band::play_close_harmony(3, 3).0, wish(900, 9, 0.25)),
        (band::play_close_harmony(2, 3).0, wish(480, 6, 0.35)),
    ] {
        plan(&recording.in_eights().analyze().unwrap(), &wish).unwrap();
    }
}

/// Returns the length and the splices of the longest plain route, if each jump may only be taken
/// as often as `times` says. Eight beats always last over a quarter of a second here.
fn longest(recording: &Recording, jumps: &[Jump], times: &[usize]) -> (usize, usize) {
    let beats = &recording.beats;
    let mut up_to = vec![(recording.samples.len() / 2, 0); beats.len()];
    for beat in 1..beats.len() {
        up_to[beat] = up_to[beat - 1];
        for (jump, times) in jumps.iter().zip(times) {
            if jump.from == beat && jump.to + 8 <= beat {
                let (frames, splices) = up_to[jump.to];
                let added = times * (beats[jump.from] - beats[jump.to]);
                up_to[beat] = up_to[beat].max((frames + added, splices + times));
            }
        }
    }
    up_to[beats.len() - 1]
}

/// Draws plain routes that use most of the plays, since the others are easy to come by.
fn check(recording: &Recording, dice: &mut Dice) {
    let tune = recording.analyze().unwrap();
    for _ in 0..3 {
        let most = 2 + dice.below(9);
        let settings = wish(0, most, [0.25, 0.3, 0.35][dice.below(3)]);
        let jumps = tune.jumps_for(&settings).unwrap();

        let (top, _) = longest(recording, &jumps, &vec![most - 1; jumps.len()]);
        let (Ok(nearest) | Err(nearest)) =
            plan(&tune, &Wish { frames: 2 * top, ..settings.clone() }).map(length);
        assert!(nearest >= top, "{nearest} is short of {top} with {settings:?}");

        let times: Vec<_> = jumps.iter().map(|_| most - 1 - dice.below(2)).collect();
        let (frames, splices) = longest(recording, &jumps, &times);
        let tolerance = SECOND.div_ceil(8);
        let wish = Wish {
            frames: frames - tolerance + dice.below(2 * tolerance + 1),
            tolerance,
            most_splices: (dice.below(2) == 0).then_some(splices),
            ..settings
        };
        assert!(plan(&tune, &wish).is_ok(), "{frames} was missed for {wish:?}");
    }
}

#[test]
fn no_drawn_plain_route_of_the_demo_band_is_missed() {
    for seed in [1, 2] {
        let (recording, dice) =
            (band::play(2 + seed as usize, seed, 0.0).0, &mut Dice(seed.into()));
        check(&recording, dice);
        check(&recording.in_eights(), dice);
    }
}

#[test]
fn no_drawn_plain_route_in_close_harmony_is_missed() {
    for seed in [3, 4] {
        let (recording, dice) = (band::play_close_harmony(3, seed).0, &mut Dice(seed.into()));
        check(&recording, dice);
        check(&recording.in_eights(), dice);
    }
}
