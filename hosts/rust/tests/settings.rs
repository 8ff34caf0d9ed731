//! Shapes the demo's routes, as a teacher would.

mod common;

use common::{plan, seconds, taken, DEMO_TUNE};
use std::sync::LazyLock;
use std::time::{Duration, Instant};
use stet_encore::{stet, BadSetting, Flaw, Route, Splice, TunePlanFailure, Wish};

fn splice(from: usize, to: usize) -> Vec<Splice> {
    vec![Splice { from, to }]
}

fn route(wish: &Wish) -> Route {
    DEMO_TUNE.plan(wish).unwrap()
}

#[test]
fn a_length_is_still_met_with_fewer_plays() {
    assert_eq!(route(&seconds(465, 6)).most_plays().unwrap(), 4);
    let spread = route(&Wish { most_plays: Some(3), ..seconds(465, 6) });
    assert_eq!(spread.most_plays().unwrap(), 3);
}

#[test]
fn a_length_that_takes_23_splices_is_refused_with_3() {
    assert_eq!(taken(&route(&seconds(270, 1))).len(), 23);
    assert_eq!(
        plan(&DEMO_TUNE, &Wish { most_splices: Some(3), ..seconds(270, 1) }).err(),
        Some(11_751_257)
    );
}

#[test]
fn limits_that_the_usual_route_keeps_change_nothing() {
    let wish = Wish { most_plays: Some(3), most_splices: Some(2), ..seconds(480, 6) };
    assert_eq!(taken(&route(&wish)), [(508, 60); 2]);
    assert_eq!(route(&wish).most_plays().unwrap(), 3);

    for wish in (120..600).step_by(23).map(|length| seconds(length, 1 + length % 4)) {
        let Ok(usual) = plan(&DEMO_TUNE, &wish) else { continue };
        let most_plays = Some(usual.most_plays().unwrap());
        let most_splices = Some(taken(&usual).len());
        assert_eq!(taken(&route(&Wish { most_plays, most_splices, ..wish })), taken(&usual));
    }
}

#[test]
fn a_banned_splice_gives_way_to_others() {
    let others = taken(&route(&Wish { bans: splice(508, 60), ..seconds(480, 6) }));
    assert!(!others.iter().any(|(from, to)| (496..528).contains(from) && (48..80).contains(to)));
}

#[test]
fn an_approved_splice_reaches_a_length_that_was_out_of_reach() {
    let wish = Wish { most_splices: Some(1), ..seconds(350, 3) };
    assert_eq!(plan(&DEMO_TUNE, &wish).err(), Some(14_508_227));

    let wish = Wish { approvals: splice(528, 16), ..wish };
    let approved = route(&wish);
    assert_eq!(approved.frames().unwrap(), 15_447_796);
    let jumps = approved.list_jumps().unwrap();
    assert_eq!(format!("{:.2}", jumps[0].difference), "1.58");
    assert_eq!(DEMO_TUNE.jumps_for(&Wish { max_difference: 0.0, ..wish }).unwrap(), jumps);
}

#[test]
fn an_approved_splice_is_preferred_until_a_ban_names_it() {
    let wish = Wish { most_splices: Some(1), approvals: splice(496, 48), ..seconds(329, 6) };
    assert_eq!(taken(&route(&wish)), [(496, 48)]);
    assert_eq!(route(&wish).frames().unwrap(), 14_513_132);
    assert_eq!(taken(&route(&Wish { bans: splice(508, 60), ..wish.clone() })), [(496, 48)]);
    assert_eq!(plan(&DEMO_TUNE, &Wish { bans: splice(496, 48), ..wish }).err(), Some(13_586_814));
}

#[test]
fn bad_settings_are_refused_even_if_the_recording_meets_the_wish() {
    let check = |wish: Wish, expected: BadSetting| match DEMO_TUNE.plan(&wish) {
        Err(stet::Error::Failed(TunePlanFailure::BadSetting(bad))) => assert_eq!(bad, expected),
        other => panic!("{:?} for {expected:?}", other.err()),
    };

    check(Wish { most_plays: Some(0), ..seconds(180, 2) }, BadSetting::NoPlays);
    let ban = BadSetting::Ban(Splice { from: 544, to: 60 }, Flaw::InNoPhrase(544));
    check(Wish { bans: splice(544, 60), ..seconds(180, 2) }, ban);
    for (from, to, flaw) in [
        (48, 48, Flaw::OntoItself),
        (508, 61, Flaw::BreaksCount),
        (532, 20, Flaw::BreaksPhrase),
        (8, 536, Flaw::BreaksOpeningOrEnding),
        (541, 13, Flaw::LacksABar),
    ] {
        let wish = Wish { approvals: splice(from, to), ..seconds(180, 2) };
        check(wish, BadSetting::Approval(Splice { from, to }, flaw));
    }
}

/// With no tolerance, every search runs to its end. The bound leaves room for a busy machine.
#[test]
fn ten_minutes_are_refused_quickly_whatever_the_limits() {
    LazyLock::force(&DEMO_TUNE);
    for most_plays in [None, Some(2), Some(4), Some(10), Some(1_000)] {
        for most_splices in [None, Some(3), Some(12), Some(1_000)] {
            let start = Instant::now();
            assert!(DEMO_TUNE.plan(&Wish { most_plays, most_splices, ..seconds(600, 0) }).is_err());
            assert!(start.elapsed() < Duration::from_secs(3), "{most_plays:?}, {most_splices:?}");
        }
    }
}
