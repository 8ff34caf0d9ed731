//! Keeps whatever the command writes out of its inputs, and its printed lines out of the sound.
//!
//! Files are told apart by device and inode, which is why the command needs Unix.

use std::io::{self, Write};
use std::os::{fd::AsFd, unix::fs::MetadataExt};
use std::{error::Error, fmt, fs};

/// The files that mustn't change, each with what a complaint calls it.
pub struct Inputs(Vec<(fs::Metadata, &'static str)>);

impl Inputs {
    /// Fails if standard error is sent to an input. So call this before anything else can fail.
    pub fn guard(wav: &str, marks: &str) -> Result<Inputs, CannotComplain> {
        let named = [(wav, "the recording"), (marks, "the marks")].into_iter();
        let files: Vec<_> = named.filter_map(|(path, what)| Some((stored(path)?, what))).collect();
        if files.iter().any(|(input, _)| leads_to(io::stderr(), input)) {
            return Err(CannotComplain);
        }
        Ok(Inputs(files))
    }

    /// Fails if the sound, which goes to `out`, or the printed lines would be written to an input.
    pub fn check_output(&self, out: &str) -> Result<(), String> {
        for (input, what) in &self.0 {
            if stored(out).is_some_and(|written| is_same(input, &written)) {
                return Err(format!(
                    "{out} is {what}, which would be lost, so name another output"
                ));
            }
            if leads_to(io::stdout(), input) {
                return Err(format!("standard output would spoil {what}, so send it elsewhere"));
            }
        }
        Ok(())
    }
}

/// A failure that mustn't be printed, since even that would spoil an input.
#[derive(Debug)]
pub struct CannotComplain;

impl fmt::Display for CannotComplain {
    fn fmt(&self, formatter: &mut fmt::Formatter) -> fmt::Result {
        formatter.write_str("standard error is sent to an input")
    }
}

impl Error for CannotComplain {}

/// Where to print lines, which would spoil the sound if they went the same way.
pub fn apart_from(sound: &fs::File) -> io::Result<Box<dyn Write>> {
    let written = sound.metadata()?;
    Ok(if !leads_to(io::stdout(), &written) {
        Box::new(io::stdout())
    } else if !leads_to(io::stderr(), &written) {
        Box::new(io::stderr())
    } else {
        Box::new(io::sink())
    })
}

/// Returns none for a terminal or a pipe, which keeps nothing that could be lost.
fn stored(path: &str) -> Option<fs::Metadata> {
    fs::metadata(path).ok().filter(fs::Metadata::is_file)
}

fn leads_to(stream: impl AsFd, file: &fs::Metadata) -> bool {
    let opened = stream.as_fd().try_clone_to_owned().and_then(|fd| fs::File::from(fd).metadata());
    opened.is_ok_and(|opened| is_same(&opened, file))
}

/// Goes by the file itself, since any number of paths and links can name it.
fn is_same(one: &fs::Metadata, other: &fs::Metadata) -> bool {
    (one.dev(), one.ino()) == (other.dev(), other.ino())
}
