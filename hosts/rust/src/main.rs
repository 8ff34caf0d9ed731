//! Stretches a WAV file to a wanted length, and prints where it was spliced.

use practice::{band, files};
use std::io::{self, BufWriter, Write};
use std::os::{fd::AsFd, unix::fs::MetadataExt};
use std::{error::Error, fs, process::ExitCode};
use stet_encore::{stet, OutOfReach, Splice, TunePlanFailure, Wish};

const USAGE: &str = "usage: practice demo TUNE.wav TUNE.marks
       practice stretch TUNE.wav TUNE.marks SECONDS TOLERANCE_SECONDS OUT.wav [OPTIONS]
options:
  --most-plays N       play no beat more than N times
  --most-splices N     make no more than N splices
  --ban FROM:TO        rule out the splice from one beat's phrase to the other's (may be repeated)
  --approve FROM:TO    allow this splice, however unlike its bars are (may be repeated)
  --max-difference D   how unlike the bars at a splice may be (0.35 unless it's given)
  --crossfade SECONDS  how long each crossfade lasts, from 0 to 1 (0.02 unless it's given)";

fn main() -> ExitCode {
    let arguments: Vec<String> = std::env::args().skip(1).collect();
    let takes_errors = |input| stored(input).is_some_and(|file| leads_to(io::stderr(), &file));
    let result = match arguments.iter().map(String::as_str).collect::<Vec<_>>()[..] {
        ["demo", wav, marks] => demo(wav, marks),
        // Even a complaint would spoil an input that standard error is sent to.
        ["stretch", wav, marks, ..] if takes_errors(wav) || takes_errors(marks) => {
            return ExitCode::FAILURE
        }
        ["stretch", wav, marks, length, slack, out, ref options @ ..] => {
            stretch(wav, marks, length, slack, out, options)
        }
        _ => Err(USAGE.into()),
    };

    let Err(error) = result else { return ExitCode::SUCCESS };
    eprintln!("{error}");
    ExitCode::FAILURE
}

fn demo(wav: &str, marks: &str) -> Result<(), Box<dyn Error>> {
    let recording = band::demo();
    let header = files::wav_header(&recording, recording.samples.len() / 2)?;
    fs::write(wav, [header, files::wav_data(&recording.samples)].concat())?;
    Ok(fs::write(marks, files::marks(&recording))?)
}

fn stretch(
    wav: &str,
    marks: &str,
    length: &str,
    tolerance: &str,
    out: &str,
    options: &[&str],
) -> Result<(), Box<dyn Error>> {
    let (settings, crossfades) = settings_in(options)?;
    spare(wav, "the recording", out)?;
    spare(marks, "the marks", out)?;
    let wav = fs::read(wav).map_err(|error| format!("{wav}: {error}"))?;
    let marks = fs::read_to_string(marks).map_err(|error| format!("{marks}: {error}"))?;
    let recording = files::read(&wav, &marks)?;
    let tune = recording.analyze()?;

    let rate = recording.rate;
    let (frames, tolerance) = (frames_in(length, rate)?, frames_in(tolerance, rate)?);
    let crossfades = crossfades.iter().map(|seconds| frames_in(seconds, rate));
    let crossfade = crossfades.collect::<Result<Vec<_>, _>>()?.into_iter().min();
    let wish = Wish { frames, tolerance, crossfade, ..settings };
    // Planning takes longer for a longer wish, so first see that a WAV file could hold it.
    files::wav_header(&recording, wish.frames)?;
    let route = match tune.plan(&wish) {
        Err(stet::Error::Failed(TunePlanFailure::OutOfReach(OutOfReach { nearest }))) => {
            let (time, seconds) = (clock(nearest, rate), nearest as f64 / f64::from(rate));
            return Err(format!("the nearest length is {time}, or {seconds:.6} seconds").into());
        }
        other => other?,
    };

    let header = files::wav_header(&recording, route.frames()?)?;
    let mut file = BufWriter::new(fs::File::create(out)?);
    file.write_all(&header)?;
    recording.play(&route, |buffer| file.write_all(&files::wav_data(buffer)))?;
    file.flush()?;

    // The lines would spoil the sound if they went the same way.
    let written = file.get_ref().metadata()?;
    let mut lines: Box<dyn Write> = if !leads_to(io::stdout(), &written) {
        Box::new(io::stdout())
    } else if !leads_to(io::stderr(), &written) {
        Box::new(io::stderr())
    } else {
        Box::new(io::sink())
    };
    for (jump, piece) in route.list_jumps()?.iter().zip(&route.list_pieces()?[1..]) {
        let (at, from, to) = (clock(piece.start, rate), jump.from, jump.to);
        writeln!(lines, "{at}  beat {from} to beat {to}, difference {:.2}", jump.difference)?;
    }
    Ok(writeln!(lines, "{}  end", clock(route.frames()?, rate))?)
}

/// Refuses to go on if the sound or the printed lines would be written to this input.
fn spare(input: &str, what: &str, out: &str) -> Result<(), String> {
    let Some(read) = stored(input) else { return Ok(()) };
    if stored(out).is_some_and(|written| is_same(&read, &written)) {
        return Err(format!("{out} is {what}, which would be lost, so name another output"));
    }
    if leads_to(io::stdout(), &read) {
        return Err(format!("standard output would spoil {what}, so send it elsewhere"));
    }
    Ok(())
}

/// Returns none for a terminal or a pipe, which keeps nothing that could be lost.
fn stored(path: &str) -> Option<fs::Metadata> {
    fs::metadata(path).ok().filter(fs::Metadata::is_file)
}

fn leads_to(stream: impl AsFd, file: &fs::Metadata) -> bool {
    let opened = stream.as_fd().try_clone_to_owned().and_then(|fd| fs::File::from(fd).metadata());
    opened.is_ok_and(|opened| is_same(&opened, file))
}

/// Goes by the file itself, since any number of paths and links can name it.
fn is_same(one: &fs::Metadata, other: &fs::Metadata) -> bool {
    (one.dev(), one.ino()) == (other.dev(), other.ino())
}

/// Returns a wish with the options' settings, and no length yet. If a limit is given twice the
/// stricter one holds, so that neither is broken. The crossfades come back beside it, in seconds,
/// since it takes the recording's rate to count their frames.
fn settings_in<'a>(options: &[&'a str]) -> Result<(Wish, Vec<&'a str>), String> {
    let mut wish = Wish::with_defaults(0, 0);
    let (mut plays, mut splices, mut differences) = (Vec::new(), Vec::new(), Vec::new());
    let mut crossfades = Vec::new();
    for option in options.chunks(2) {
        let &[name, value] = option else { return Err(USAGE.into()) };
        let unusable = || format!("{value:?} isn't a usable value for {name}");
        match name {
            "--most-plays" => plays.push(value.parse().map_err(|_| unusable())?),
            "--most-splices" => splices.push(value.parse().map_err(|_| unusable())?),
            "--ban" => wish.bans.push(splice_in(value).ok_or_else(unusable)?),
            "--approve" => wish.approvals.push(splice_in(value).ok_or_else(unusable)?),
            "--max-difference" => {
                let limit = value.parse().ok().filter(|limit| *limit >= 0.0);
                differences.push(limit.ok_or_else(unusable)?);
            }
            "--crossfade" => crossfades.push(value),
            _ => return Err(USAGE.into()),
        }
    }

    wish.most_plays = plays.into_iter().min();
    wish.most_splices = splices.into_iter().min();
    wish.max_difference = differences.into_iter().reduce(f32::min).unwrap_or(wish.max_difference);
    Ok((wish, crossfades))
}

fn splice_in(text: &str) -> Option<Splice> {
    let (from, to) = text.split_once(':')?;
    Some(Splice { from: from.parse().ok()?, to: to.parse().ok()? })
}

/// Rounds to the nearest frame, so that a length that was printed can be asked for.
fn frames_in(seconds: &str, rate: u32) -> Result<usize, String> {
    let frames = seconds.parse::<f64>().ok().map(|time| time * f64::from(rate));
    frames
        .filter(|frames| (0.0..=f64::from(u32::MAX)).contains(frames))
        .map(|frames| frames.round() as usize)
        .ok_or(format!("{seconds:?} isn't a usable time in seconds"))
}

fn clock(frames: usize, rate: u32) -> String {
    let seconds = frames / rate as usize;
    format!("{}:{:02}", seconds / 60, seconds % 60)
}
