//! Softens the demo's splices, as a teacher would.

mod common;

use common::{bits, play_demo, seconds, taken, DEMO, DEMO_TUNE, SECOND};
use stet_encore::{stet, BadSetting, Route, TunePlanFailure, Wish};

fn refusal(wish: &Wish) -> TunePlanFailure {
    match DEMO_TUNE.plan(wish) {
        Err(stet::Error::Failed(failure)) => failure,
        other => panic!("{:?} isn't a refusal", other.err()),
    }
}

/// The frame where each piece's crossfade begins, and how long it lasts.
fn fades(route: &Route) -> Vec<(usize, usize)> {
    let pieces = route.list_pieces().unwrap();
    pieces.iter().map(|piece| (piece.start + piece.frames - piece.fade, piece.fade)).collect()
}

/// Pairs the samples of each stereo frame.
fn frames(samples: Vec<u32>) -> Vec<[u32; 2]> {
    samples.chunks(2).map(|frame| [frame[0], frame[1]]).collect()
}

#[test]
fn half_a_second_changes_nothing_but_the_crossfades() {
    let route = DEMO_TUNE.plan(&Wish { crossfade: Some(22_050), ..seconds(480, 6) }).unwrap();
    assert_eq!(taken(&route), [(508, 60); 2]);
    assert_eq!(route.frames().unwrap(), 21_042_571);
    assert_eq!(fades(&route), [(7_413_018, 22_050), (13_947_362, 22_050), (21_042_571, 0)]);

    let soft = frames(play_demo(&route));
    let usual = frames(play_demo(&DEMO_TUNE.plan(&seconds(480, 6)).unwrap()));
    for outside in [0..7_413_018, 7_435_068..13_947_362, 13_969_412..21_042_571] {
        assert!(soft[outside.clone()] == usual[outside]);
    }
    for begins in [7_413_018, 13_947_362] {
        assert!(soft[begins..begins + 100] != usual[begins..begins + 100]);
    }
}

#[test]
fn with_no_crossfade_a_splice_is_a_plain_cut() {
    let route = DEMO_TUNE.plan(&Wish { crossfade: Some(0), ..seconds(480, 6) }).unwrap();
    assert!(route.list_pieces().unwrap().iter().all(|piece| piece.fade == 0));

    let source = frames(bits(&DEMO.samples));
    assert_eq!(frames(play_demo(&route))[7_435_067..][..2], [source[7_435_067], source[900_724]]);
}

#[test]
fn a_whole_second_has_no_say_in_the_limits_or_the_nearest_length() {
    let wish = Wish {
        most_plays: Some(3),
        most_splices: Some(2),
        crossfade: Some(SECOND),
        ..seconds(480, 6)
    };
    let route = DEMO_TUNE.plan(&wish).unwrap();
    assert_eq!(taken(&route), [(508, 60); 2]);
    assert_eq!(route.most_plays().unwrap(), 3);

    let wish = Wish { most_splices: Some(3), crossfade: Some(SECOND), ..seconds(270, 1) };
    let TunePlanFailure::OutOfReach(out) = refusal(&wish) else { panic!("a bad setting") };
    assert_eq!(out.nearest, 11_751_257);
}

#[test]
fn more_than_a_second_is_a_bad_setting_whatever_the_length() {
    for (length, tolerance) in [(180, 2), (480, 6), (480, 0)] {
        let wish = Wish { crossfade: Some(44_101), ..seconds(length, tolerance) };
        let TunePlanFailure::BadSetting(bad) = refusal(&wish) else { panic!("out of reach") };
        assert_eq!(bad, BadSetting::LongCrossfade(44_101, 44_100));
    }
}
