//! A small stand-in for the teachers' player.

pub mod band;
pub mod files;

use stet_encore::{stet, Route, Tune, TuneAnalyzeFailure};

/// A recording, with the marks that the player keeps for it.
#[derive(Clone, Debug, Default, PartialEq)]
pub struct Recording {
    pub samples: Vec<f32>,
    pub channels: u16,
    pub rate: u32,
    /// The frame on which each beat falls.
    pub beats: Vec<usize>,
    /// The beat on which each phrase starts.
    pub phrase_starts: Vec<usize>,
}

impl Recording {
    pub fn analyze(&self) -> Result<Tune, stet::Error<TuneAnalyzeFailure>> {
        let channels = self.channels.into();
        Tune::analyze(&self.samples, channels, self.rate, &self.beats, &self.phrase_starts)
    }

    /// Marks every eighth beat, from beat 0, as the start of a phrase.
    pub fn in_eights(self) -> Recording {
        Recording { phrase_starts: (0..self.beats.len()).step_by(8).collect(), ..self }
    }

    /// Hands the route's sound to `output` a buffer at a time, as an audio callback would.
    pub fn play(
        &self,
        route: &Route,
        mut output: impl FnMut(&[f32]) -> std::io::Result<()>,
    ) -> Result<(), Box<dyn std::error::Error>> {
        let channels = usize::from(self.channels);
        let mut buffer = vec![0.0; 512 * channels];
        let mut position = 0;
        loop {
            let written = route.render(&self.samples, position, &mut buffer)?;
            if written == 0 {
                return Ok(());
            }
            output(&buffer[..written * channels])?;
            position += written;
        }
    }
}
