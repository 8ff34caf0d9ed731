//! Calls the library as the player would, on a three-minute tune.

use practice::{band, Recording};
use std::sync::LazyLock;
use stet_encore::{
    stet, BadBuffer, BadMarks, OutOfReach, Route, Tune, TuneAnalyzeFailure, TunePlanFailure, Wish,
};

const SECOND: usize = 44_100;

static RECORDING: LazyLock<Recording> = LazyLock::new(|| band::play(4, 1, 0.0).0);
static TUNE: LazyLock<Tune> = LazyLock::new(|| RECORDING.analyze().unwrap());

fn plan(seconds: usize, tolerance: usize) -> Route {
    TUNE.plan(&Wish::with_defaults(seconds * SECOND, tolerance * SECOND)).unwrap()
}

fn bits(samples: &[f32]) -> Vec<u32> {
    samples.iter().map(|sample| sample.to_bits()).collect()
}

#[test]
fn three_minutes_last_through_an_eight_minute_exercise() {
    let route = plan(480, 6);
    let mut output = Vec::new();
    let collect = |buffer: &[f32]| {
        output.extend(bits(buffer));
        Ok(())
    };
    RECORDING.play(&route, collect).unwrap();
    assert!((output.len() / 2).abs_diff(480 * SECOND) <= 6 * SECOND);

    // Follow the jumps on the player's own marks. Each has 20 ms of crossfade before it.
    let source = bits(&RECORDING.samples);
    let (mut played, mut at) = (0, 0);
    for jump in route.list_jumps().unwrap() {
        let length = RECORDING.beats[jump.from] * 2 - at;
        let exact = length - 882 * 2;
        assert!(output[played..played + exact] == source[at..at + exact]);
        (played, at) = (played + length, RECORDING.beats[jump.to] * 2);

        // The intro has 16 beats, and the phrases after it have 32.
        assert_eq!(jump.from % 32, jump.to % 32);
        assert!(jump.from > 16 && jump.to <= 528);
    }
    assert!(output[played..] == source[at..]);
}

#[test]
fn in_three_takes_every_jump_goes_on_with_the_chords_that_were_due() {
    for (seed, detune) in [(1, 0.0), (2, 0.5), (3, -0.25)] {
        let (recording, chords) = band::play(4, seed, detune);
        let limit = Wish::with_defaults(0, 0).max_difference;
        let jumps = recording.analyze().unwrap().jumps(limit).unwrap();

        assert!(jumps.len() >= 16, "only {} jumps", jumps.len());
        for jump in jumps {
            assert_eq!(chords[jump.from - 4..jump.from + 4], chords[jump.to - 4..jump.to + 4]);
        }
    }
}

#[test]
fn any_length_from_two_minutes_to_an_hour_is_met_within_half_a_phrase() {
    for seconds in (120..900).step_by(17).chain([3_600]) {
        assert!(plan(seconds, 6).frames().unwrap().abs_diff(seconds * SECOND) <= 6 * SECOND);
    }
}

#[test]
fn a_wish_that_is_too_exact_names_a_length_that_can_be_had() {
    for seconds in (0..900).step_by(40) {
        let Err(stet::Error::Failed(TunePlanFailure::OutOfReach(OutOfReach { nearest }))) =
            TUNE.plan(&Wish::with_defaults(seconds * SECOND, 0))
        else {
            panic!("{seconds} seconds should be out of reach");
        };
        let route = TUNE.plan(&Wish::with_defaults(nearest, 0)).unwrap();
        assert_eq!(route.frames().unwrap(), nearest);
    }
}

#[test]
fn threads_can_plan_and_render_at_the_same_time() {
    let route = plan(480, 6);
    let across_a_jump = |route: &Route| {
        let mut buffer = vec![0.0; 4_096];
        let start = route.list_pieces().unwrap()[1].start - 1_024;
        assert_eq!(route.render(&RECORDING.samples, start, &mut buffer).unwrap(), 2_048);
        buffer
    };

    let expected = across_a_jump(&route);
    std::thread::scope(|scope| {
        for _ in 0..4 {
            scope.spawn(|| {
                assert_eq!(across_a_jump(&plan(480, 6)), expected);
                assert_eq!(across_a_jump(&route), expected);
            });
        }
    });
}

#[test]
fn mistakes_come_back_as_errors() {
    let samples = [0.0; 4];
    assert!(matches!(
        Tune::analyze(&samples, 2, 8_000, &[1, 0], &[0]),
        Err(stet::Error::Failed(TuneAnalyzeFailure::BadMarks(BadMarks::BeatOutOfOrder(1))))
    ));
    for (channels, rate) in [(0, 8_000), (3, 8_000), (2, 0)] {
        let result = Tune::analyze(&samples, channels, rate, &[0], &[0]);
        assert!(matches!(result, Err(stet::Error::Call(_))));
    }

    let wish = Wish { max_difference: f32::NAN, ..Wish::with_defaults(0, 0) };
    assert!(matches!(TUNE.plan(&wish), Err(stet::Error::Call(_))));
    assert!(matches!(
        plan(480, 6).render(&samples, 0, &mut [0.0; 2]),
        Err(stet::Error::Failed(BadBuffer::OtherRecording))
    ));
}
