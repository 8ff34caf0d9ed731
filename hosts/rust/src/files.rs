//! Reads and writes 16-bit WAV files, and the marks that go with them.
//!
//! A marks file has a line for each beat, with its frame, and then ` phrase` if it starts one.

use crate::Recording;
use std::{error::Error, fmt::Write};

pub fn read(wav: &[u8], marks: &str) -> Result<Recording, Box<dyn Error>> {
    let format = chunk(wav, b"fmt ").filter(|format| format.len() >= 16);
    let (format, data) = format.zip(chunk(wav, b"data")).ok_or("that isn't a whole WAV file")?;
    if !is_pcm(format) || format[14..16] != [16, 0] {
        return Err("only 16-bit PCM can be read".into());
    }

    let decode = |pair: &[u8]| f32::from(i16::from_le_bytes([pair[0], pair[1]])) / 32_768.0;
    let mut recording = Recording {
        samples: data.chunks_exact(2).map(decode).collect(),
        channels: u16::from_le_bytes(format[2..4].try_into()?),
        rate: u32::from_le_bytes(format[4..8].try_into()?),
        ..Recording::default()
    };

    for line in marks.lines().map(str::trim).filter(|line| !line.is_empty()) {
        let frame = line.strip_suffix("phrase").map(str::trim_end);
        if frame.is_some() {
            recording.phrase_starts.push(recording.beats.len());
        }
        let frame = frame.unwrap_or(line).parse();
        recording.beats.push(frame.map_err(|_| format!("{line:?} isn't a mark"))?);
    }
    Ok(recording)
}

/// A format chunk names its encoding by a tag, or in its extensible form by a GUID at its end.
fn is_pcm(format: &[u8]) -> bool {
    const PCM: &[u8] = b"\x01\0\0\0\0\0\x10\0\x80\0\0\xaa\0\x38\x9b\x71";
    format.starts_with(&[1, 0])
        || format.starts_with(&[0xfe, 0xff]) && format.get(24..40) == Some(PCM)
}

fn chunk<'a>(wav: &'a [u8], name: &[u8; 4]) -> Option<&'a [u8]> {
    let mut rest = wav.strip_prefix(b"RIFF")?.get(4..)?.strip_prefix(b"WAVE")?;
    loop {
        let size = u32::from_le_bytes(rest.get(4..8)?.try_into().ok()?) as usize;
        if rest.starts_with(name) {
            return rest[8..].get(..size);
        }
        rest = rest[8..].get(size + size % 2..)?;
    }
}

/// The start of a WAV file that has this many frames, in the recording's format.
pub fn wav_header(recording: &Recording, frames: usize) -> Result<Vec<u8>, Box<dyn Error>> {
    let frame_size = u64::from(recording.channels) * 2;
    let fit = |size: u64| u32::try_from(size).map_err(|_| "that's too much for a WAV file");
    let data_size = frames as u64 * frame_size;
    let fields: [&[u8]; 10] = [
        b"RIFF",
        &fit(data_size + 36)?.to_le_bytes(),
        b"WAVEfmt \x10\0\0\0\x01\0",
        &recording.channels.to_le_bytes(),
        &recording.rate.to_le_bytes(),
        &fit(u64::from(recording.rate) * frame_size)?.to_le_bytes(),
        &u16::try_from(frame_size)?.to_le_bytes(),
        &16u16.to_le_bytes(),
        b"data",
        &fit(data_size)?.to_le_bytes(),
    ];
    Ok(fields.concat())
}

pub fn wav_data(samples: &[f32]) -> Vec<u8> {
    samples.iter().flat_map(|sample| ((sample * 32_768.0).round() as i16).to_le_bytes()).collect()
}

pub fn marks(recording: &Recording) -> String {
    let mut text = String::new();
    for (beat, frame) in recording.beats.iter().enumerate() {
        let note = if recording.phrase_starts.contains(&beat) { " phrase" } else { "" };
        writeln!(text, "{frame}{note}").expect("a String accepts any text");
    }
    text
}
