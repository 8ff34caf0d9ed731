//! Holds the planner's further searches to the very routes and nearest lengths that they give.

mod common;

use common::{length, plan, seconds, taken, SECOND};
use practice::band;
use stet_encore::{Splice, Tune, Wish};

/// The route's jumps and length, or else the nearest length.
fn answer(tune: &Tune, wish: &Wish) -> Result<(Vec<(usize, usize)>, usize), usize> {
    plan(tune, wish).map(|route| (taken(&route), length(route)))
}

#[test]
fn a_plain_route_gives_way_to_a_limit_or_a_ban_and_takes_up_an_approval() {
    let tune = band::play_close_harmony(3, 3).0.analyze().unwrap();
    let nine_times_each = |first| [[first; 9], [(252, 188); 9], [(386, 258); 9]].concat();

    let wish = Wish { most_plays: Some(10), max_difference: 0.25, ..seconds(900, 6) };
    assert_eq!(answer(&tune, &wish), Ok((nine_times_each((138, 74)), 39_649_767)));
    assert_eq!(answer(&tune, &Wish { most_splices: Some(26), ..wish.clone() }), Err(38_714_535));

    let banned = Wish { bans: vec![Splice { from: 138, to: 74 }], ..wish };
    assert_eq!(answer(&tune, &banned), Err(31_172_334));

    let approved = Wish { approvals: vec![Splice { from: 139, to: 75 }], ..banned };
    assert_eq!(answer(&tune, &approved), Ok((nine_times_each((139, 75)), 39_651_207)));
}

#[test]
fn a_far_smoother_route_stays_until_it_has_too_many_splices() {
    let tune = band::play(4, 11, 0.0).0.analyze().unwrap();
    let jumps = [&[(125, 29); 7][..], &[(69, 37), (156, 316), (332, 524)]].concat();

    let wish = seconds(302, 1);
    assert_eq!(answer(&tune, &wish), Ok((jumps.clone(), 13_275_175)));

    let softened = Wish { most_splices: Some(10), crossfade: Some(SECOND / 2), ..wish.clone() };
    assert_eq!(answer(&tune, &softened), Ok((jumps, 13_275_175)));
    assert_eq!(answer(&tune, &Wish { most_splices: Some(9), ..wish }), Err(13_267_719));
}

#[test]
fn limits_are_kept_among_thousands_of_jumps() {
    let tune = band::demo().in_eights().analyze().unwrap();
    assert_eq!(tune.jumps(1.0).unwrap().len(), 2_575);

    let wish = Wish { most_plays: Some(3), max_difference: 1.0, ..seconds(500, 6) };
    assert_eq!(answer(&tune, &wish), Ok((vec![(513, 33), (500, 20)], 21_992_647)));

    let wish = Wish { most_splices: Some(3), max_difference: 1.0, ..seconds(680, 6) };
    assert_eq!(answer(&tune, &wish), Ok((vec![(539, 19), (513, 33), (539, 19)], 30_154_211)));
}
