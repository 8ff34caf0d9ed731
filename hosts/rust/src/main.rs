//! Stretches a WAV file to a wanted length, and prints where it was spliced.

mod request;
mod streams;

use practice::{band, files, Recording};
use request::{Request, USAGE};
use std::io::{BufWriter, Write};
use std::{error::Error, fs, process::ExitCode};
use stet_encore::{stet, OutOfReach, Route, TunePlanFailure};
use streams::{CannotComplain, Inputs};

fn main() -> ExitCode {
    let arguments: Vec<String> = std::env::args().skip(1).collect();
    let result = match arguments.iter().map(String::as_str).collect::<Vec<_>>()[..] {
        ["demo", wav, marks] => demo(wav, marks),
        ["stretch", wav, marks, ref rest @ ..] => stretch(wav, marks, rest),
        _ => Err(USAGE.into()),
    };

    let Err(error) = result else { return ExitCode::SUCCESS };
    if !error.is::<CannotComplain>() {
        eprintln!("{error}");
    }
    ExitCode::FAILURE
}

fn demo(wav: &str, marks: &str) -> Result<(), Box<dyn Error>> {
    let recording = band::demo();
    let header = files::wav_header(&recording, recording.samples.len() / 2)?;
    fs::write(wav, [header, files::wav_data(&recording.samples)].concat())?;
    Ok(fs::write(marks, files::marks(&recording))?)
}

fn stretch(wav: &str, marks: &str, rest: &[&str]) -> Result<(), Box<dyn Error>> {
    let inputs = Inputs::guard(wav, marks)?;
    let [length, tolerance, out, options @ ..] = rest else { return Err(USAGE.into()) };
    let request = Request::parse(length, tolerance, options)?;
    inputs.check_output(out)?;

    let recording = read(wav, marks)?;
    let route = plan(&recording, request)?;
    let sound = write(&recording, &route, out)?;
    print_splices(&route, recording.rate, streams::apart_from(&sound)?)
}

fn read(wav: &str, marks: &str) -> Result<Recording, Box<dyn Error>> {
    let wav = fs::read(wav).map_err(|error| format!("{wav}: {error}"))?;
    let marks = fs::read_to_string(marks).map_err(|error| format!("{marks}: {error}"))?;
    files::read(&wav, &marks)
}

fn plan(recording: &Recording, request: Request) -> Result<Route, Box<dyn Error>> {
    let (tune, rate) = (recording.analyze()?, recording.rate);
    let wish = request.into_wish(rate)?;

    // Planning takes longer for a longer wish, so first see that a WAV file could hold it.
    files::wav_header(recording, wish.frames)?;
    match tune.plan(&wish) {
        Err(stet::Error::Failed(TunePlanFailure::OutOfReach(OutOfReach { nearest }))) => {
            let (time, seconds) = (clock(nearest, rate), nearest as f64 / f64::from(rate));
            Err(format!("the nearest length is {time}, or {seconds:.6} seconds").into())
        }
        other => Ok(other?),
    }
}

fn write(recording: &Recording, route: &Route, out: &str) -> Result<fs::File, Box<dyn Error>> {
    let header = files::wav_header(recording, route.frames()?)?;
    let mut file = BufWriter::new(fs::File::create(out)?);
    file.write_all(&header)?;
    recording.play(route, |buffer| file.write_all(&files::wav_data(buffer)))?;
    Ok(file.into_inner()?)
}

fn print_splices(route: &Route, rate: u32, mut lines: impl Write) -> Result<(), Box<dyn Error>> {
    for (jump, piece) in route.list_jumps()?.iter().zip(&route.list_pieces()?[1..]) {
        let (at, from, to) = (clock(piece.start, rate), jump.from, jump.to);
        writeln!(lines, "{at}  beat {from} to beat {to}, difference {:.2}", jump.difference)?;
    }
    Ok(writeln!(lines, "{}  end", clock(route.frames()?, rate))?)
}

fn clock(frames: usize, rate: u32) -> String {
    let seconds = frames / rate as usize;
    format!("{}:{:02}", seconds / 60, seconds % 60)
}
