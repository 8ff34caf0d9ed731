//! With most plays, no plain route may be missed. In a plain route, each splice goes back far enough
//! to be taken twice running, and no two different splices repeat the same beat.

use practice::band;
use stet_encore::{stet, Tune, TunePlanFailure, Wish};

const SECOND: usize = 44_100;

fn wish(seconds: usize, most_plays: usize, max_difference: f32) -> Wish {
    let length = Wish::with_defaults(seconds * SECOND, 6 * SECOND);
    Wish { most_plays: Some(most_plays), max_difference, ..length }
}

/// Returns the route's length, or else the nearest, once it has been had with the same settings.
fn plan(tune: &Tune, wish: &Wish) -> Result<usize, usize> {
    let nearest = match tune.plan(wish) {
        Err(stet::Error::Failed(TunePlanFailure::OutOfReach(out))) => out.nearest,
        other => return Ok(other.unwrap().frames().unwrap()),
    };
    tune.plan(&Wish { frames: nearest, tolerance: 0, ..wish.clone() }).unwrap();
    Err(nearest)
}

#[test]
fn three_repeats_taken_nine_times_each_fill_fifteen_minutes() {
    let tune = band::play_close_harmony(3, 3).0.analyze().unwrap();
    plan(&tune, &wish(900, 10, 0.25)).unwrap();
    plan(&tune, &Wish { most_splices: Some(27), ..wish(900, 10, 0.25) }).unwrap();

    let (Ok(length) | Err(length)) = plan(&tune, &wish(1_000, 10, 0.25));
    assert!(length >= 899 * SECOND, "{length}");
}

#[test]
fn wishes_that_plain_routes_meet_are_met_in_eight_counts() {
    for (recording, wish) in [
        (band::play(4, 1, 0.0).0, wish(948, 6, 0.35)),
        (band::play_close_harmony(3, 3).0, wish(600, 5, 0.35)),
        (band::play_close_harmony(3, 3).0, wish(900, 9, 0.25)),
        (band::play_close_harmony(2, 3).0, wish(480, 6, 0.35)),
    ] {
        plan(&recording.in_eights().analyze().unwrap(), &wish).unwrap();
    }
}
