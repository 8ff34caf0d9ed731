//! Calls the library as the player would, on a three-minute tune.

mod common;

use common::{bits, length, plan, play_demo, seconds, usual_jumps, DEMO, DEMO_TUNE, SECOND};
use practice::band;
use stet_encore::{stet, BadBuffer, BadMarks, Route, Tune, TuneAnalyzeFailure, Wish};

fn eight_minutes() -> Route {
    DEMO_TUNE.plan(&seconds(480, 6)).unwrap()
}

#[test]
fn three_minutes_last_through_an_eight_minute_exercise() {
    let route = eight_minutes();
    let output = play_demo(&route);
    assert!((output.len() / 2).abs_diff(480 * SECOND) <= 6 * SECOND);

    // Follow the jumps on the player's own marks. Each has 20 ms of crossfade before it.
    let source = bits(&DEMO.samples);
    let (mut played, mut at) = (0, 0);
    for jump in route.list_jumps().unwrap() {
        let length = DEMO.beats[jump.from] * 2 - at;
        let exact = length - 882 * 2;
        assert!(output[played..played + exact] == source[at..at + exact]);
        (played, at) = (played + length, DEMO.beats[jump.to] * 2);

        // The intro has 16 beats, and the phrases after it have 32.
        assert_eq!(jump.from % 32, jump.to % 32);
        assert!(jump.from > 16 && jump.to <= 528);
    }
    assert!(output[played..] == source[at..]);
}

#[test]
fn in_three_takes_every_jump_goes_on_with_the_chords_that_were_due() {
    for (seed, detune) in [(1, 0.0), (2, 0.5), (3, -0.25)] {
        let (recording, chords) = band::play(4, seed, detune);
        let jumps = usual_jumps(&recording.analyze().unwrap());

        assert!(jumps.len() >= 16, "only {} jumps", jumps.len());
        for jump in jumps {
            assert_eq!(chords[jump.from - 4..jump.from + 4], chords[jump.to - 4..jump.to + 4]);
        }
    }
}

#[test]
fn any_length_from_two_minutes_to_an_hour_is_met_within_half_a_phrase() {
    for wanted in (120..900).step_by(17).chain([3_600]) {
        let route = DEMO_TUNE.plan(&seconds(wanted, 6)).unwrap();
        assert!(length(route).abs_diff(wanted * SECOND) <= 6 * SECOND);
    }
}

#[test]
fn a_wish_that_is_too_exact_names_a_length_that_can_be_had() {
    for wanted in (0..900).step_by(40) {
        assert!(
            plan(&DEMO_TUNE, &seconds(wanted, 0)).is_err(),
            "{wanted} seconds should be out of reach"
        );
    }
}

#[test]
fn threads_can_plan_and_render_at_the_same_time() {
    let route = eight_minutes();
    let across_a_jump = |route: &Route| {
        let mut buffer = vec![0.0; 4_096];
        let start = route.list_pieces().unwrap()[1].start - 1_024;
        assert_eq!(route.render(&DEMO.samples, start, &mut buffer).unwrap(), 2_048);
        buffer
    };

    let expected = across_a_jump(&route);
    std::thread::scope(|scope| {
        for _ in 0..4 {
            scope.spawn(|| {
                assert_eq!(across_a_jump(&eight_minutes()), expected);
                assert_eq!(across_a_jump(&route), expected);
            });
        }
    });
}

#[test]
fn mistakes_come_back_as_errors() {
    let samples = [0.0; 4];
    assert!(matches!(
        Tune::analyze(&samples, 2, 8_000, &[1, 0], &[0]),
        Err(stet::Error::Failed(TuneAnalyzeFailure::BadMarks(BadMarks::BeatOutOfOrder(1))))
    ));
    for (channels, rate) in [(0, 8_000), (3, 8_000), (2, 0)] {
        let result = Tune::analyze(&samples, channels, rate, &[0], &[0]);
        assert!(matches!(result, Err(stet::Error::Call(_))));
    }

    let wish = Wish { max_difference: f32::NAN, ..Wish::with_defaults(0, 0) };
    assert!(matches!(DEMO_TUNE.plan(&wish), Err(stet::Error::Call(_))));
    assert!(matches!(
        eight_minutes().render(&samples, 0, &mut [0.0; 2]),
        Err(stet::Error::Failed(BadBuffer::OtherRecording))
    ));
}
