//! Holds the planner to ten seconds and 1 GB on the demo in eight-counts, where a raised limit on
//! difference offers thousands of jumps.

mod common;

use common::{length, route_or_nearest, seconds, Dice, SECOND};
use practice::band;
use std::sync::{LazyLock, Mutex, PoisonError};
use std::time::{Duration, Instant};
use stet_encore::{stet, Tune, Wish};

static IN_EIGHTS: LazyLock<Tune> = LazyLock::new(|| band::demo().in_eights().analyze().unwrap());

fn wish(wanted: usize, max_difference: f32) -> Wish {
    Wish { max_difference, ..seconds(wanted, 6) }
}

/// Times one wish at a time, since plans that run side by side slow each other down.
fn timed_length(wish: &Wish) -> Result<usize, usize> {
    static TURN: Mutex<()> = Mutex::new(());
    let _turn = TURN.lock().unwrap_or_else(PoisonError::into_inner);
    let (tune, start) = (&*IN_EIGHTS, Instant::now());
    let answer = stet::Limits::new().memory(1_000_000_000).run(|| route_or_nearest(tune, wish));
    assert!(start.elapsed() < Duration::from_secs(10), "{:?} for {wish:?}", start.elapsed());
    answer.map(length)
}

#[test]
fn wishes_for_more_than_the_plays_allow_are_refused_quickly() {
    for (wish, tenths) in [
        (Wish { most_plays: Some(4), ..wish(720, 2.0) }, 7_052..7_131),
        (Wish { most_plays: Some(2), ..wish(480, 1.0) }, 3_556..3_583),
    ] {
        let nearest = timed_length(&wish).unwrap_err();
        assert!(tenths.contains(&(nearest * 10 / SECOND)), "{nearest}");
        assert_eq!(timed_length(&Wish { frames: nearest, tolerance: 0, ..wish }), Ok(nearest));
    }
}

/// With no tolerance, every search runs to its end. Five plays fall just short of fifteen minutes,
/// which is when the search for plain routes has the most to do.
#[test]
#[ignore = "would take test/hosts.sh over a minute, so slow/speed.sh runs it"]
fn fifteen_minutes_are_answered_quickly_whatever_the_plays() {
    for (most_plays, most_splices, max_difference) in [
        (1, None, f32::INFINITY),
        (5, Some(1_000), f32::INFINITY),
        (1_000, Some(4), 2.0),
        (1_000, None, 2.0),
        (7, Some(20), 0.45),
    ] {
        let limited =
            Wish { most_plays: Some(most_plays), most_splices, ..wish(900, max_difference) };
        _ = timed_length(&Wish { tolerance: 0, ..limited });
    }
}

#[test]
#[ignore = "takes minutes, so slow/speed.sh runs it"]
fn drawn_wishes_of_up_to_fifteen_minutes_are_answered_quickly() {
    let mut dice = Dice(1);
    for _ in 0..100 {
        let mut limit = |few| [None, Some(1_000), Some(1 + dice.below(few))][dice.below(4).min(2)];
        let wish = Wish {
            most_plays: limit(8),
            most_splices: limit(20),
            max_difference: [0.35, 0.45, 0.6, 1.0, 2.0, f32::INFINITY][dice.below(6)],
            tolerance: [0, SECOND.div_ceil(8), 6 * SECOND][dice.below(3)],
            ..seconds(900 - dice.below(30).pow(2), 0)
        };
        if let Err(nearest) = timed_length(&wish) {
            assert_eq!(timed_length(&Wish { frames: nearest, tolerance: 0, ..wish }), Ok(nearest));
        }
    }
}

#[test]
fn long_wishes_with_few_splices_are_answered_quickly() {
    assert_eq!(timed_length(&Wish { most_splices: Some(9), ..wish(1_800, 2.0) }), Err(76_277_448));
    assert_eq!(
        timed_length(&Wish { most_splices: Some(14), ..wish(2_700, 2.0) }),
        Err(114_223_873)
    );
    timed_length(&Wish { most_splices: Some(20), ..wish(3_600, 1.0) }).unwrap();

    // With a splice or two to spare, far fewer ways can be ruled out.
    timed_length(&Wish { most_splices: Some(22), ..wish(3_600, 1.0) }).unwrap();
}

/// Five splices only just fill fifteen minutes, and a thousand rule nothing out.
#[test]
#[ignore = "would take test/hosts.sh over a minute, so slow/speed.sh runs it"]
fn fifteen_minutes_are_answered_quickly_whatever_the_splices() {
    for most in [2, 4, 5, 8, 1_000] {
        let wish = Wish { most_splices: Some(most), tolerance: 0, ..wish(900, f32::INFINITY) };
        let (Ok(frames) | Err(frames)) = timed_length(&wish);
        assert!(most < 5 || frames.abs_diff(wish.frames) <= SECOND / 8, "{frames} with {most}");
    }
}
