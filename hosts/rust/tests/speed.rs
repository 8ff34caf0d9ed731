//! Holds the planner to ten seconds and 1 GB on the demo in eight-counts, where a raised limit on
//! difference offers thousands of jumps.

mod common;

use common::{length_or_nearest, SECOND};
use practice::band;
use std::sync::{LazyLock, Mutex, PoisonError};
use std::time::{Duration, Instant};
use stet_encore::{stet, Tune, Wish};

static TUNE: LazyLock<Tune> =
    LazyLock::new(|| band::play(4, 1, 0.0).0.in_eights().analyze().unwrap());

fn wish(seconds: usize, max_difference: f32) -> Wish {
    Wish { max_difference, ..Wish::with_defaults(seconds * SECOND, 6 * SECOND) }
}

/// Times one wish at a time, since plans that run side by side slow each other down.
fn plan(wish: &Wish) -> Result<usize, usize> {
    static TURN: Mutex<()> = Mutex::new(());
    let _turn = TURN.lock().unwrap_or_else(PoisonError::into_inner);
    let (tune, start) = (&*TUNE, Instant::now());
    let answer = stet::Limits::new().memory(1_000_000_000).run(|| length_or_nearest(tune, wish));
    assert!(start.elapsed() < Duration::from_secs(10), "{:?} for {wish:?}", start.elapsed());
    answer
}

#[test]
fn wishes_for_more_than_the_plays_allow_are_refused_quickly() {
    for (wish, tenths) in [
        (Wish { most_plays: Some(4), ..wish(720, 2.0) }, 7_052..7_131),
        (Wish { most_plays: Some(2), ..wish(480, 1.0) }, 3_556..3_583),
    ] {
        let nearest = plan(&wish).unwrap_err();
        assert!(tenths.contains(&(nearest * 10 / SECOND)), "{nearest}");
        assert_eq!(plan(&Wish { frames: nearest, tolerance: 0, ..wish }), Ok(nearest));
    }
}
