//! Stretches a WAV file to a wanted length, and prints where it was spliced.

use practice::{band, files};
use std::io::{BufWriter, Write};
use std::{error::Error, fs, process::ExitCode};
use stet_encore::{stet, OutOfReach, TunePlanFailure, Wish};

const USAGE: &str = "usage: practice demo TUNE.wav TUNE.marks
       practice stretch TUNE.wav TUNE.marks SECONDS TOLERANCE_SECONDS OUT.wav";

fn main() -> ExitCode {
    let arguments: Vec<String> = std::env::args().skip(1).collect();
    let result = match arguments.iter().map(String::as_str).collect::<Vec<_>>()[..] {
        ["demo", wav, marks] => demo(wav, marks),
        ["stretch", wav, marks, length, slack, out] => stretch(wav, marks, length, slack, out),
        _ => Err(USAGE.into()),
    };

    let Err(error) = result else { return ExitCode::SUCCESS };
    eprintln!("{error}");
    ExitCode::FAILURE
}

fn demo(wav: &str, marks: &str) -> Result<(), Box<dyn Error>> {
    let (recording, _) = band::play(4, 1, 0.0);
    let header = files::wav_header(&recording, recording.samples.len() / 2)?;
    fs::write(wav, [header, files::wav_data(&recording.samples)].concat())?;
    Ok(fs::write(marks, files::marks(&recording))?)
}

fn stretch(
    wav: &str,
    marks: &str,
    length: &str,
    tolerance: &str,
    out: &str,
) -> Result<(), Box<dyn Error>> {
    let wav = fs::read(wav).map_err(|error| format!("{wav}: {error}"))?;
    let marks = fs::read_to_string(marks).map_err(|error| format!("{marks}: {error}"))?;
    let recording = files::read(&wav, &marks)?;
    let tune = recording.analyze()?;

    let rate = recording.rate;
    let wish = Wish::with_defaults(frames_in(length, rate)?, frames_in(tolerance, rate)?);
    // Planning takes longer for a longer wish, so first see that a WAV file could hold it.
    files::wav_header(&recording, wish.frames)?;
    let route = match tune.plan(&wish) {
        Err(stet::Error::Failed(TunePlanFailure::OutOfReach(OutOfReach { nearest }))) => {
            let (time, seconds) = (clock(nearest, rate), nearest as f64 / f64::from(rate));
            return Err(format!("the nearest length is {time}, or {seconds:.6} seconds").into());
        }
        other => other?,
    };

    let header = files::wav_header(&recording, route.frames()?)?;
    let mut file = BufWriter::new(fs::File::create(out)?);
    file.write_all(&header)?;
    recording.play(&route, |buffer| file.write_all(&files::wav_data(buffer)))?;
    file.flush()?;

    for (jump, piece) in route.list_jumps()?.iter().zip(&route.list_pieces()?[1..]) {
        let (at, from, to) = (clock(piece.start, rate), jump.from, jump.to);
        println!("{at}  beat {from} to beat {to}, difference {:.2}", jump.difference);
    }
    println!("{}  end", clock(route.frames()?, rate));
    Ok(())
}

/// Rounds to the nearest frame, so that a length that was printed can be asked for.
fn frames_in(seconds: &str, rate: u32) -> Result<usize, String> {
    let frames = seconds.parse::<f64>().ok().map(|time| time * f64::from(rate));
    frames
        .filter(|frames| (0.0..=f64::from(u32::MAX)).contains(frames))
        .map(|frames| frames.round() as usize)
        .ok_or(format!("{seconds:?} isn't a usable time in seconds"))
}

fn clock(frames: usize, rate: u32) -> String {
    let seconds = frames / rate as usize;
    format!("{}:{:02}", seconds / 60, seconds % 60)
}
