// Writes a route's sound into the player's buffer.

part of route

// Why nothing was rendered.
pub type BadBuffer =
  // The samples aren't as many as those that were analyzed.
  | other_recording
  // The buffer's size isn't a multiple of the number of channels.
  | partial_frame

pub BadBuffer is Shown {
  fn text(self) -> Text {
    match self {
      :other_recording => "these aren't the samples that the route was planned for"
      :partial_frame => "the buffer ends in the middle of a frame"
    }
  }
}

// Fills `buffer` with the longer tune from frame `start` on, and returns how many frames it wrote.
// That's fewer than fit only at the end of the tune, where the rest of the buffer is left alone.
// `samples` are those that were analyzed. It never allocates, so an audio callback can call it.
export fn Route.render(self, samples: [F32], start: Size, edit buffer: [F32]) -> Size
    fails BadBuffer {
  claim never allocates
  claim never panics
  claim succeeds == (samples.size == @grid.frames * @channels and buffer.size % @channels == 0)
  claim if fails { identical(buffer, old buffer) }
  claim if succeeds {
    result == min(buffer.size / @channels, max(@frames() - start, 0))
  }

  // **Exact copy.**
  claim if succeeds {
    every piece in @pieces { is_copied(piece, @channels, samples, start, buffer) }
  }

  // **Crossfades.**
  claim if succeeds {
    every k in 0..@jumps.size {
      is_faded(@pieces[k], @pieces[k + 1], @channels, samples, start, buffer)
    }
  }

  // **No clipping.** The buffer may have held anything, so this also shows that no frame is
  // skipped.
  claim if succeeds and is_unclipped(samples) { is_unclipped(buffer[..result * @channels]) }

  // Past the end of the tune, the buffer is left alone.
  claim if succeeds {
    every at in result * @channels..buffer.size { identical(buffer[at], (old buffer)[at]) }
  }

  // **Opening and ending,** as a listener would put it, whatever the pieces are.
  claim if succeeds {
    every at in 0..buffer.size {
      played = start * @channels + at
      if played < @grid.opening_end() * @channels { identical(buffer[at], samples[played]) }
    }
  }

  claim if succeeds {
    every at in 0..buffer.size {
      left = (@frames() - start) * @channels - at
      if 0 < left <= (@grid.frames - @grid.ending_start()) * @channels {
        identical(buffer[at], samples[samples.size - left])
      }
    }
  }

  if samples.size / @channels != @grid.frames or samples.size % @channels != 0 {
    fail :other_recording
  }

  if buffer.size % @channels != 0 { fail :partial_frame }

  for k, piece in @pieces {
    invariant every j in 0..k { is_copied(@pieces[j], @channels, samples, start, buffer) }
    invariant every j in 0..min(k, @jumps.size) {
      is_faded(@pieces[j], @pieces[j + 1], @channels, samples, start, buffer)
    }

    invariant if is_unclipped(samples) {
      done = if k < @pieces.size { @pieces[k].start } else { @length }
      every at in 0..buffer.size {
        if at < (done - start) * @channels { buffer[at].abs() <= 1.0 }
      }
    }

    invariant every at in max(@length - start, 0) * @channels..buffer.size {
      identical(buffer[at], (old buffer)[at])
    }

    write_copy(piece, @channels, samples, start, edit buffer)
    if k < @jumps.size {
      write_fade(piece, @pieces[k + 1], @channels, samples, start, edit buffer)
    }
  }

  max(min(buffer.size / @channels, @frames() - start), 0)
}

// Says that whatever the buffer holds of a piece, short of its fade, is the recording's own bits.
spec fn is_copied(piece: Piece, channels: Int, samples: [F32], start: Int, buffer: [F32]) -> Bool {
  first = (piece.start - start) * channels
  every at in 0..buffer.size {
    if first <= at < first + (piece.frames - piece.fade) * channels {
      source = piece.source * channels + at - first
      source < samples.size and identical(buffer[at], samples[source])
    }
  }
}

// Says that whatever the buffer holds of a piece's fade goes over, in even steps, from the end of
// that piece to what leads up to the next one in the recording.
spec fn is_faded(
  piece: Piece,
  next: Piece,
  channels: Channels,
  samples: [F32],
  start: Int,
  buffer: [F32],
) -> Bool {
  first = (next.start - piece.fade - start) * channels
  every at in 0..buffer.size {
    into = at - first
    if 0 <= into < piece.fade * channels {
      leaving = (piece.source + piece.frames - piece.fade) * channels + into
      arriving = (next.source - piece.fade) * channels + into
      0 <= leaving < samples.size
        and 0 <= arriving < samples.size
        and identical(
          buffer[at],
          blend(samples[leaving], samples[arriving], into / channels, piece.fade),
        )
    }
  }
}

// What's heard `done` frames into a crossfade of `fade` frames.
spec fn blend(leaving: F32, arriving: F32, done: Int, fade: Int) -> F32 {
  F32(F64(leaving) + (F64(arriving) - F64(leaving)) * (F64(done + 1) / F64(fade + 1)))
}

spec fn is_unclipped(samples: [F32]) -> Bool {
  every sample in samples { sample.abs() <= 1.0 }
}

// Writes as much of a piece, short of its fade, as falls in a buffer that begins at frame `start`.
fn write_copy(piece: Piece, channels: Channels, samples: [F32], start: Size, edit buffer: [F32]) {
  proved require buffer.size % channels == 0
  proved require (piece.source + piece.frames) * channels <= samples.size
  claim is_copied(piece, channels, samples, start, buffer)
  claim writes_only(
    piece.start - start,
    piece.frames - piece.fade,
    channels,
    samples,
    old buffer,
    buffer,
  )

  first = max(start, piece.start)
  frames = min(start + buffer.size / channels, piece.start + piece.frames - piece.fade) - first
  if frames <= 0 { return }

  source = piece.source + first - piece.start
  buffer[(first - start) * channels..(first - start + frames) * channels].copy_from(
    samples[source * channels..(source + frames) * channels]
  )
}

// Says that only `frames` frames from `first` on have changed, and that no clipping was added
// there.
spec fn writes_only(
  first: Int,
  frames: Int,
  channels: Int,
  samples: [F32],
  before: [F32],
  after: [F32],
) -> Bool {
  after.size == before.size and every at in 0..after.size {
    if first * channels <= at < (first + frames) * channels {
      if is_unclipped(samples) { after[at].abs() <= 1.0 }
    } else {
      identical(after[at], before[at])
    }
  }
}

// Writes as much of a piece's fade as falls in a buffer that begins at frame `start`.
fn write_fade(
  piece: Piece,
  next: Piece,
  channels: Channels,
  samples: [F32],
  start: Size,
  edit buffer: [F32],
) {
  proved require buffer.size % channels == 0
  proved require piece.fade <= min(piece.frames, next.source)
    and next.start == piece.start + piece.frames
  proved require max(piece.source + piece.frames, next.source) * channels <= samples.size
  claim is_faded(piece, next, channels, samples, start, buffer)
  claim writes_only(
    next.start - piece.fade - start,
    piece.fade,
    channels,
    samples,
    old buffer,
    buffer,
  )

  fade_start = next.start - piece.fade
  first = max(start, fade_start)
  frames = min(start + buffer.size / channels, next.start) - first
  if frames <= 0 { return }

  leaving = piece.source + first - piece.start
  arriving = next.source + first - next.start
  crossfade(
    samples[leaving * channels..(leaving + frames) * channels],
    samples[arriving * channels..(arriving + frames) * channels],
    channels,
    first - fade_start,
    piece.fade,
    edit buffer[(first - start) * channels..(first - start + frames) * channels],
  )
}

// Writes a part of a crossfade of `fade` frames, of which `done` come before `out`.
fn crossfade(
  leaving: [F32],
  arriving: [F32],
  channels: Channels,
  done: Size,
  fade: Size,
  edit out: [F32],
) {
  require leaving.size == out.size, arriving.size == out.size
  proved require out.size <= (fade - done) * channels
  claim if is_unclipped(leaving) and is_unclipped(arriving) { is_unclipped(out) }
  claim every at in 0..out.size {
    identical(out[at], blend(leaving[at], arriving[at], done + at / channels, fade))
  }

  for at in 0..out.size {
    out[at] = mix(leaving[at], arriving[at], F64(done + at / channels + 1) / F64(fade + 1))
  }
}

// The two shares add up to 1, and the sum is worked out in F64. So the result lies between the two
// samples, and a recording that doesn't clip can't be made to.
fn mix(leaving: F32, arriving: F32, share: F64) -> F32 {
  claim if leaving.abs() <= 1.0 and arriving.abs() <= 1.0 and 0.0 <= share <= 1.0 {
    result.abs() <= 1.0
  }

  F32(F64(leaving) + (F64(arriving) - F64(leaving)) * share)
}
