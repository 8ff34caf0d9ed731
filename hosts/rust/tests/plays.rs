//! Counts the routes that a limit on plays makes the planner miss, against a full search.

mod common;

use common::{on_four_threads, route_or_nearest, Dice};
use std::collections::{BTreeSet, HashSet};
use stet_encore::{Jump, Splice, Tune, Wish};

/// The frames in a second of a small tune.
const RATE: usize = 100;

struct Small {
    tune: Tune,
    beats: Vec<usize>,
    frames: usize,
    settings: Wish,
}

/// Six to eight phrases of noise, in strict or loose time, with some of every setting.
fn small_tune(dice: &mut Dice) -> Small {
    let (phrases, length) = (6 + dice.below(3), [8, 16][dice.below(2)]);
    let (usual, spread) = [(33, 3), (20, 3), (40, 6), (50, 1)][dice.below(4)];
    let (mut beats, mut frames) = (Vec::new(), 0);
    for _ in 0..phrases * length {
        beats.push(frames);
        frames += usual + dice.below(spread);
    }
    let samples: Vec<f32> = (0..frames).map(|_| dice.below(1_000) as f32 / 1e3 - 0.5).collect();
    let starts: Vec<usize> = (0..phrases).map(|phrase| phrase * length).collect();
    let tune = Tune::analyze(&samples, 1, RATE as u32, &beats, &starts).unwrap();

    let mut all = tune.jumps(f32::INFINITY).unwrap();
    all.sort_by(|a, b| a.difference.total_cmp(&b.difference));
    let mut any = || Some(&all[dice.below(all.len())]).map(|j| Splice { from: j.from, to: j.to });
    let (bans, approvals) = (any().into_iter().collect(), any().into_iter().collect());
    let settings = Wish {
        max_difference: all[8 + dice.below(12)].difference,
        most_plays: Some([1, 2, 2, 3, 3, 4][dice.below(6)]),
        most_splices: (dice.below(3) == 0).then(|| 2 + dice.below(6)),
        bans,
        approvals,
        ..Wish::with_defaults(0, 0)
    };
    Small { tune, beats, frames, settings }
}

/// Plays each beat in a range once more, unless that's too often.
fn play(plays: &[u8], beats: std::ops::Range<usize>, most: usize) -> Option<Vec<u8>> {
    let mut plays = plays.to_vec();
    plays[beats].iter_mut().for_each(|count| *count += 1);
    plays.iter().all(|&count| usize::from(count) <= most).then_some(plays)
}

/// Tries every route, and merges only those that have played the very same beats.
fn every_length(small: &Small, jumps: &[Jump]) -> BTreeSet<usize> {
    let Small { beats, frames, settings, .. } = small;
    let most = settings.most_plays.unwrap();

    // The count of plays only changes at these beats, so they stand for the rest, to save memory.
    let edges: BTreeSet<usize> = jumps.iter().flat_map(|jump| [jump.from, jump.to]).collect();
    let pack = |plays: &[u8]| edges.iter().fold(0, |all, &at| all * 5 + u128::from(plays[at]));

    let (mut lengths, mut seen) = (BTreeSet::new(), HashSet::new());
    let mut ways = vec![(0, 0, vec![0; beats.len()], *frames, settings.most_splices)];
    while let Some((at, settled, plays, length, splices_left)) = ways.pop() {
        if play(&plays, at..beats.len(), most).is_some() {
            lengths.insert(length);
        }
        for jump in jumps.iter().filter(|jump| jump.from >= settled && splices_left != Some(0)) {
            let Some(plays) = play(&plays, at..jump.from, most) else { continue };
            let left = splices_left.map(|left| left - 1);
            if seen.insert((pack(&plays), jump.to as u8, left.map(|left| left as u8))) {
                // Eight beats always last over a quarter of a second here.
                let length = length + beats[jump.from] - beats[jump.to];
                ways.push((jump.to, jump.to + 8, plays, length, left));
            }
        }
    }
    lengths
}

/// Plans a wish, and sees that the route keeps the limits. A refusal gives the nearest length.
fn recounted_length(small: &Small, frames: usize, tolerance: usize) -> Result<usize, usize> {
    let route =
        route_or_nearest(&small.tune, &Wish { frames, tolerance, ..small.settings.clone() })?;

    let (mut plays, mut at) = (vec![0; small.beats.len()], 0);
    let most = small.settings.most_plays.unwrap();
    let taken = route.list_jumps().unwrap();
    for jump in &taken {
        (plays, at) = (play(&plays, at..jump.from, most).unwrap(), jump.to);
    }
    let plays = play(&plays, at..small.beats.len(), most).unwrap();
    assert_eq!(route.most_plays().unwrap(), usize::from(*plays.iter().max().unwrap()));
    assert!(taken.len() <= small.settings.most_splices.unwrap_or(usize::MAX));
    Ok(route.frames().unwrap())
}

/// Asks one tune for lengths that it can have, and then for more than it can. Returns how many of
/// the first were missed, and whether the last was told of less than the longest route.
fn misses(seed: u64) -> (usize, usize) {
    let mut dice = Dice(seed);
    let small = small_tune(&mut dice);
    let lengths = every_length(&small, &small.tune.jumps_for(&small.settings).unwrap());
    let longest = *lengths.last().unwrap();

    let mut missed = 0;
    for step in 1..=10 {
        let tolerance = [RATE.div_ceil(8), RATE][step % 2];
        let there = lengths.range(longest * step / 10..).next().unwrap();
        let frames = there + dice.below(2 * tolerance + 1) - tolerance;
        match recounted_length(&small, frames, tolerance) {
            Ok(length) => assert!(lengths.contains(&length)),
            Err(nearest) => {
                assert_eq!(recounted_length(&small, nearest, 0), Ok(nearest));
                missed += 1;
            }
        }
    }

    let nearest = recounted_length(&small, longest + 2 * RATE, RATE).unwrap_err();
    assert_eq!(recounted_length(&small, nearest, 0), Ok(nearest));
    (missed, usize::from(nearest != longest))
}

/// Adds up the misses of many tunes.
fn all_misses(seeds: std::ops::Range<u64>) -> (usize, usize) {
    let counts = on_four_threads(seeds, misses);
    counts.iter().fold((0, 0), |sum, count| (sum.0 + count.0, sum.1 + count.1))
}

#[test]
fn of_600_wishes_that_can_be_met_one_is_missed() {
    assert_eq!(all_misses(0..60), (1, 1));
}

#[test]
#[ignore = "takes two minutes, so slow/misses.sh runs it"]
fn the_counts_in_the_readme_are_right() {
    assert_eq!(all_misses(0..200), (1, 2));
    assert_eq!(all_misses(1_000..1_800), (1, 3));
}
