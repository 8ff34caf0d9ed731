//! Holds the jumps up against the chords that the bands played, in more takes than the default limit
//! was set on. It lets some wrong chords through, and these tests keep that from getting worse.
//! README.md has the counts.

mod common;

use common::usual_jumps;
use practice::band::{self, Chord};
use practice::Recording;

/// The chords for a bar on each side of the beat that was due, and of the one that's played.
struct Splice {
    due: Vec<Chord>,
    played: Vec<Chord>,
    difference: f32,
}

impl Splice {
    fn goes_on_as_due(&self) -> bool {
        self.due[4..] == self.played[4..]
    }
}

fn splices_in_eight_takes(play: fn(u32) -> (Recording, Vec<Chord>)) -> Vec<Splice> {
    let mut splices = Vec::new();
    for seed in 1..=8 {
        let (recording, chords) = play(seed);
        for jump in usual_jumps(&recording.analyze().unwrap()) {
            let [due, played] =
                [jump.from, jump.to].map(|beat| chords[beat - 4..beat + 4].to_vec());
            splices.push(Splice { due, played, difference: jump.difference });
        }
    }
    splices
}

fn new_notes(due: Chord, played: Chord) -> usize {
    played.iter().filter(|&note| due.iter().all(|other| other % 12 != note % 12)).count()
}

fn check(splices: &[Splice], fewest: usize, most_unlike: usize, most_astray: usize) {
    let unlike = splices.iter().filter(|splice| splice.due != splice.played).count();
    let astray = splices.iter().filter(|splice| !splice.goes_on_as_due()).count();
    assert!(
        splices.len() >= fewest && unlike <= most_unlike && astray <= most_astray,
        "of {} jumps, {unlike} have another chord within a bar, and {astray} go on with one",
        splices.len()
    );

    for splice in splices {
        assert_eq!(new_notes(splice.due[4], splice.played[4]), 0, "a jump lands on a wrong note");
        assert!(splice.difference > 0.25 || splice.goes_on_as_due());
        assert!(splice.difference > 0.2 || splice.due == splice.played);
    }
}

#[test]
fn few_jumps_join_other_chords_in_more_takes_of_the_demo() {
    check(&splices_in_eight_takes(|seed| band::play(4, seed, 0.0)), 360, 16, 8);
}

#[test]
fn few_jumps_join_other_chords_in_close_harmony_in_a_hall() {
    check(&splices_in_eight_takes(|seed| band::play_close_harmony(4, seed)), 440, 42, 8);
}
