//! Reads what the teacher asks for from the command line.

use stet_encore::{Splice, Wish};

pub const USAGE: &str = "usage: practice demo TUNE.wav TUNE.marks
       practice stretch TUNE.wav TUNE.marks SECONDS TOLERANCE_SECONDS OUT.wav [OPTIONS]
options:
  --most-plays N       play no beat more than N times
  --most-splices N     make no more than N splices
  --ban FROM:TO        rule out the splice from one beat's phrase to the other's (may be repeated)
  --approve FROM:TO    allow this splice, however unlike its bars are (may be repeated)
  --max-difference D   how unlike the bars at a splice may be (0.35 unless it's given)
  --crossfade SECONDS  how long each crossfade lasts, from 0 to 1 (0.02 unless it's given)";

/// All that's asked of a route. Its times stay in seconds, as they were typed, since it takes the
/// recording's rate to count their frames.
#[derive(Default)]
pub struct Request<'a> {
    length: &'a str,
    tolerance: &'a str,
    most_plays: Vec<usize>,
    most_splices: Vec<usize>,
    bans: Vec<Splice>,
    approvals: Vec<Splice>,
    max_differences: Vec<f32>,
    crossfades: Vec<&'a str>,
}

impl<'a> Request<'a> {
    pub fn parse(length: &'a str, tolerance: &'a str, options: &[&'a str]) -> Result<Self, String> {
        let mut request = Request { length, tolerance, ..Request::default() };
        for option in options.chunks(2) {
            let &[name, value] = option else { return Err(USAGE.into()) };
            let unusable = || format!("{value:?} isn't a usable value for {name}");
            match name {
                "--most-plays" => request.most_plays.push(value.parse().map_err(|_| unusable())?),
                "--most-splices" => {
                    request.most_splices.push(value.parse().map_err(|_| unusable())?)
                }
                "--ban" => request.bans.push(splice_in(value).ok_or_else(unusable)?),
                "--approve" => request.approvals.push(splice_in(value).ok_or_else(unusable)?),
                "--max-difference" => {
                    let limit = value.parse().ok().filter(|limit| *limit >= 0.0);
                    request.max_differences.push(limit.ok_or_else(unusable)?);
                }
                "--crossfade" => request.crossfades.push(value),
                _ => return Err(USAGE.into()),
            }
        }
        Ok(request)
    }

    /// If a limit was given twice the stricter one holds, so that neither is broken. Of two
    /// crossfades, the shorter does.
    pub fn into_wish(self, rate: u32) -> Result<Wish, String> {
        let usual =
            Wish::with_defaults(frames_in(self.length, rate)?, frames_in(self.tolerance, rate)?);
        let crossfades = self.crossfades.iter().map(|seconds| frames_in(seconds, rate));
        let max_difference = self.max_differences.into_iter().reduce(f32::min);
        Ok(Wish {
            max_difference: max_difference.unwrap_or(usual.max_difference),
            most_plays: self.most_plays.into_iter().min(),
            most_splices: self.most_splices.into_iter().min(),
            bans: self.bans,
            approvals: self.approvals,
            crossfade: crossfades.collect::<Result<Vec<_>, _>>()?.into_iter().min(),
            ..usual
        })
    }
}

fn splice_in(text: &str) -> Option<Splice> {
    let (from, to) = text.split_once(':')?;
    Some(Splice { from: from.parse().ok()?, to: to.parse().ok()? })
}

/// Rounds to the nearest frame, so that a length that was printed can be asked for.
fn frames_in(seconds: &str, rate: u32) -> Result<usize, String> {
    let frames = seconds.parse::<f64>().ok().map(|time| time * f64::from(rate));
    frames
        .filter(|frames| (0.0..=f64::from(u32::MAX)).contains(frames))
        .map(|frames| frames.round() as usize)
        .ok_or(format!("{seconds:?} isn't a usable time in seconds"))
}
