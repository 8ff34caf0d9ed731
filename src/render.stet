// Writes a route's sound into the player's buffer.

part of route

// Why nothing was rendered.
pub type BadBuffer =
  // The samples aren't as many as those that were analyzed.
  | other_recording
  // The buffer's size isn't a multiple of the number of channels.
  | partial_frame

pub BadBuffer is Shown {
  fn text(self) -> Text {
    match self {
      :other_recording => "these aren't the samples that the route was planned for"
      :partial_frame => "the buffer ends in the middle of a frame"
    }
  }
}

// Fills `buffer` with the longer tune from frame `start` on, and returns how many frames it wrote.
// That's fewer than fit only at the end of the tune, where the rest of the buffer is left alone.
// `samples` are those that were analyzed. It never allocates, so an audio callback can call it.
export fn Route.render(self, samples: [F32], start: Size, edit buffer: [F32]) -> Size
    fails BadBuffer {
  claim never allocates
  claim never panics
  claim succeeds == (samples.size == @grid.frames * @channels and buffer.size % @channels == 0)
  claim if fails { identical(buffer, old buffer) }
  claim if succeeds {
    result == min(buffer.size / @channels, max(@frames() - start, 0))
  }

  // **Exact copy.**
  claim if succeeds {
    every piece in @pieces { is_copied(piece, @channels, samples, start, buffer) }
  }

  // **Opening and ending,** as a listener would put it, whatever the pieces are.
  claim if succeeds {
    every at in 0..buffer.size {
      played = start * @channels + at
      if played < @grid.opening_end() * @channels { identical(buffer[at], samples[played]) }
    }
  }

  claim if succeeds {
    every at in 0..buffer.size {
      left = (@frames() - start) * @channels - at
      if 0 < left <= (@grid.frames - @grid.ending_start()) * @channels {
        identical(buffer[at], samples[samples.size - left])
      }
    }
  }

  if samples.size / @channels != @grid.frames or samples.size % @channels != 0 {
    fail :other_recording
  }

  if buffer.size % @channels != 0 { fail :partial_frame }

  end = start + buffer.size / @channels
  for k, piece in @pieces {
    invariant every j in 0..k { is_copied(@pieces[j], @channels, samples, start, buffer) }

    piece_end = piece.start + piece.frames
    fade_start = piece_end - piece.fade

    first = max(start, piece.start)
    last = min(end, fade_start)
    if first < last {
      source = piece.source + first - piece.start
      buffer[(first - start) * @channels..(last - start) * @channels].copy_from(
        samples[source * @channels..(source + last - first) * @channels]
      )
    }

    for frame in max(start, fade_start)..min(end, piece_end) {
      leaving = (piece.source + frame - piece.start) * @channels
      arriving = (@pieces[k + 1].source + frame - piece_end) * @channels
      share = F64(frame - fade_start + 1) / F64(piece.fade + 1)
      for channel in 0..@channels {
        buffer[(frame - start) * @channels + channel] =
          mix(samples[leaving + channel], samples[arriving + channel], share)
      }
    }
  }

  max(min(end, @frames()) - start, 0)
}

// Says that whatever the buffer holds of a piece, short of its fade, is the recording's own bits.
spec fn is_copied(piece: Piece, channels: Int, samples: [F32], start: Int, buffer: [F32]) -> Bool {
  first = (piece.start - start) * channels
  every at in 0..buffer.size {
    if first <= at < first + (piece.frames - piece.fade) * channels {
      source = piece.source * channels + at - first
      source < samples.size and identical(buffer[at], samples[source])
    }
  }
}

// The two shares add up to 1, and the sum is worked out in F64. So the result lies between the two
// samples, and a recording that doesn't clip can't be made to.
fn mix(leaving: F32, arriving: F32, share: F64) -> F32 {
  F32(F64(leaving) + (F64(arriving) - F64(leaving)) * share)
}
