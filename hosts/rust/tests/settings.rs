//! Shapes the demo's routes, as a teacher would.

use practice::band;
use std::sync::LazyLock;
use std::time::{Duration, Instant};
use stet_encore::{stet, BadSetting, Flaw, Route, Splice, Tune, TunePlanFailure, Wish};

const SECOND: usize = 44_100;

static TUNE: LazyLock<Tune> = LazyLock::new(|| band::play(4, 1, 0.0).0.analyze().unwrap());

fn seconds(length: usize, tolerance: usize) -> Wish {
    Wish::with_defaults(length * SECOND, tolerance * SECOND)
}

fn splice(from: usize, to: usize) -> Vec<Splice> {
    vec![Splice { from, to }]
}

/// Returns the route, or else the nearest length, once it has been had with the same settings.
fn plan(wish: &Wish) -> Result<Route, usize> {
    let nearest = match TUNE.plan(wish) {
        Err(stet::Error::Failed(TunePlanFailure::OutOfReach(out))) => out.nearest,
        other => return Ok(other.unwrap()),
    };
    let again = TUNE.plan(&Wish { frames: nearest, tolerance: 0, ..wish.clone() }).unwrap();
    assert_eq!(again.frames().unwrap(), nearest);
    Err(nearest)
}

fn taken(wish: &Wish) -> Vec<(usize, usize)> {
    plan(wish).unwrap().list_jumps().unwrap().iter().map(|jump| (jump.from, jump.to)).collect()
}

#[test]
fn a_length_is_still_met_with_fewer_plays() {
    assert_eq!(plan(&seconds(465, 6)).unwrap().most_plays().unwrap(), 4);
    let route = plan(&Wish { most_plays: Some(3), ..seconds(465, 6) }).unwrap();
    assert_eq!(route.most_plays().unwrap(), 3);
}

#[test]
fn a_length_that_takes_23_splices_is_refused_with_3() {
    assert_eq!(taken(&seconds(270, 1)).len(), 23);
    assert_eq!(plan(&Wish { most_splices: Some(3), ..seconds(270, 1) }).err(), Some(11_751_257));
}

#[test]
fn limits_that_the_usual_route_keeps_change_nothing() {
    let wish = Wish { most_plays: Some(3), most_splices: Some(2), ..seconds(480, 6) };
    assert_eq!(taken(&wish), [(508, 60); 2]);
    assert_eq!(plan(&wish).unwrap().most_plays().unwrap(), 3);

    for wish in (120..600).step_by(23).map(|length| seconds(length, 1 + length % 4)) {
        let Ok(usual) = plan(&wish) else { continue };
        let most_plays = Some(usual.most_plays().unwrap());
        let most_splices = Some(taken(&wish).len());
        assert_eq!(taken(&Wish { most_plays, most_splices, ..wish.clone() }), taken(&wish));
    }
}

#[test]
fn a_banned_splice_gives_way_to_others() {
    let others = taken(&Wish { bans: splice(508, 60), ..seconds(480, 6) });
    assert!(!others.iter().any(|(from, to)| (496..528).contains(from) && (48..80).contains(to)));
}

#[test]
fn an_approved_splice_reaches_a_length_that_was_out_of_reach() {
    let wish = Wish { most_splices: Some(1), ..seconds(350, 3) };
    assert_eq!(plan(&wish).err(), Some(14_508_227));

    let wish = Wish { approvals: splice(528, 16), ..wish };
    let route = plan(&wish).unwrap();
    assert_eq!(route.frames().unwrap(), 15_447_796);
    let jumps = route.list_jumps().unwrap();
    assert_eq!(format!("{:.2}", jumps[0].difference), "1.58");
    assert_eq!(TUNE.jumps_for(&Wish { max_difference: 0.0, ..wish }).unwrap(), jumps);
}

#[test]
fn an_approved_splice_is_preferred_until_a_ban_names_it() {
    let wish = Wish { most_splices: Some(1), approvals: splice(496, 48), ..seconds(329, 6) };
    assert_eq!(taken(&wish), [(496, 48)]);
    assert_eq!(plan(&wish).unwrap().frames().unwrap(), 14_513_132);
    assert_eq!(taken(&Wish { bans: splice(508, 60), ..wish.clone() }), [(496, 48)]);
    assert_eq!(plan(&Wish { bans: splice(496, 48), ..wish }).err(), Some(13_586_814));
}

#[test]
fn bad_settings_are_refused_even_if_the_recording_meets_the_wish() {
    let check = |wish: Wish, expected: BadSetting| match TUNE.plan(&wish) {
        Err(stet::Error::Failed(TunePlanFailure::BadSetting(bad))) => assert_eq!(bad, expected),
        other => panic!("{:?} for {expected:?}", other.err()),
    };

    check(Wish { most_plays: Some(0), ..seconds(180, 2) }, BadSetting::NoPlays);
    let ban = BadSetting::Ban(Splice { from: 544, to: 60 }, Flaw::InNoPhrase(544));
    check(Wish { bans: splice(544, 60), ..seconds(180, 2) }, ban);
    for (from, to, flaw) in [
        (48, 48, Flaw::OntoItself),
        (508, 61, Flaw::BreaksCount),
        (532, 20, Flaw::BreaksPhrase),
        (8, 536, Flaw::BreaksOpeningOrEnding),
        (541, 13, Flaw::LacksABar),
    ] {
        let wish = Wish { approvals: splice(from, to), ..seconds(180, 2) };
        check(wish, BadSetting::Approval(Splice { from, to }, flaw));
    }
}

/// With no tolerance, every search runs to its end. The bound leaves room for a busy machine.
#[test]
fn ten_minutes_are_refused_quickly_whatever_the_limits() {
    LazyLock::force(&TUNE);
    for most_plays in [None, Some(2), Some(4), Some(10), Some(1_000)] {
        for most_splices in [None, Some(3), Some(12), Some(1_000)] {
            let start = Instant::now();
            assert!(TUNE.plan(&Wish { most_plays, most_splices, ..seconds(600, 0) }).is_err());
            assert!(start.elapsed() < Duration::from_secs(3), "{most_plays:?}, {most_splices:?}");
        }
    }
}
