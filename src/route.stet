// A way through a recording, as the pieces of it that are played one after another.

part render

import ./grid { Grid }

// How many samples a frame has. A WAV file can hold no more.
pub type Channels = Int where 1 <= it <= 65_535

// A place where the music can go on from elsewhere in the recording.
pub data Jump {
  // The beat that was due.
  from: Size,
  // The beat that's played in its place.
  to: Size,
  // How unlike the bars around the two beats sound. It's 0 if they sound the same.
  difference: F32,
}

// A stretch of the recording that's played straight through. All four numbers count frames.
pub data Piece {
  // Where it starts in the longer tune.
  start: Size,
  // Where it starts in the recording.
  source: Size,
  // How long it is.
  frames: Size,
  // How much of its end is crossfaded with what leads up to the next piece.
  fade: Size,
}

// A planned way through a recording.
pub type Route {
  pub readonly grid: Grid,
  pub readonly channels: Channels,
  pub readonly jumps: List<Jump>,
  pub readonly pieces: List<Piece>,
  length: Size,
}
  claim @pieces.size == @jumps.size + 1
  claim @length == @pieces[@jumps.size].start + @pieces[@jumps.size].frames
  claim every piece in @pieces { is_inside(piece, @grid) }
  // **Count** and **whole phrases.** One piece only gives way to the next by a jump that keeps
  // them.
  claim every jump in @jumps { @grid.keeps_count(jump.from, jump.to) }
  claim every k in 0..@jumps.size { joins(@pieces[k], @jumps[k], @pieces[k + 1], @grid) }
  // The pieces never overlap.
  claim every k in 0..@pieces.size {
    every j in 0..k { @pieces[j].start + @pieces[j].frames <= @pieces[k].start }
  }
  // **Opening and ending.**
  claim opens(@pieces[0], @grid) and closes(@pieces[@jumps.size], @grid)

spec fn is_inside(piece: Piece, grid: Grid) -> Bool {
  piece.frames > 0 and piece.fade <= piece.frames and piece.source + piece.frames <= grid.frames
}

spec fn joins(before: Piece, jump: Jump, after: Piece, grid: Grid) -> Bool {
  jump.from < grid.beats.size
    and jump.to < grid.beats.size
    and before.source + before.frames == grid.beats[jump.from]
    and after.source == grid.beats[jump.to]
    and after.start == before.start + before.frames
    and before.fade <= after.source
}

spec fn opens(piece: Piece, grid: Grid) -> Bool {
  piece.start == 0 and piece.source == 0 and piece.frames - piece.fade >= grid.opening_end()
}

spec fn closes(piece: Piece, grid: Grid) -> Bool {
  piece.source <= grid.ending_start()
    and piece.source + piece.frames == grid.frames
    and piece.fade == 0
}

// The usual crossfade is as long as it may be, which is no longer than the beat before either end.
pub spec fn fade_for(jump: Jump, grid: Grid, longest: Int) -> Int {
  if not grid.spares_both_ends(jump.from, jump.to) { return 0 }

  before_from = grid.beats[jump.from] - grid.beats[jump.from - 1]
  before_to = grid.beats[jump.to] - grid.beats[jump.to - 1]
  min(longest, min(before_from, before_to))
}

// How many frames longer a jump makes the tune. It's negative for a jump ahead.
pub spec fn frames_added(jump: Jump, grid: Grid) -> Int {
  (grid.beats.get(jump.from) else 0) - (grid.beats.get(jump.to) else 0)
}

// Plays from the start of the recording to its end, taking each jump in turn.
pub fn Route.new(grid: Grid, channels: Channels, jumps: [Jump], longest_fade: Size) -> Route {
  proved require every jump in jumps { grid.allows(jump.from, jump.to) }
  proved require every k in 1..jumps.size { jumps[k - 1].to < jumps[k].from }
  claim identical(result.jumps, jumps) and result.grid == grid and result.channels == channels
  claim every piece in result.pieces { piece.fade <= longest_fade }
  claim result.frames() == grid.frames + jumps.sum(jump => frames_added(jump, grid))
  claim every k, jump in jumps { result.pieces[k].fade == fade_for(jump, grid, longest_fade) }

  var pieces = List<Piece>(), start: Size = 0, source: Size = 0
  for k, jump in jumps {
    invariant start - source == jumps[..k].sum(done => frames_added(done, grid))

    frames = grid.beats[jump.from] - source

    // The fade is over when the beat falls, so that its attack is heard once and at full strength.
    fade = min(longest_fade, min(lead_in(grid, jump.from), lead_in(grid, jump.to)))
    pieces.push(Piece { start, source, frames, fade })
    start += frames
    source = grid.beats[jump.to]
  }

  pieces.push(Piece { start, source, frames: grid.frames - source, fade: 0 })
  Route { grid, channels, jumps, pieces, length: start + grid.frames - source }
}

// The length of the beat before this one.
fn lead_in(grid: Grid, beat: Size) -> Size { grid.beats[beat] - grid.beats[beat - 1] }

// Says that crossfade k couldn't begin any sooner. It begins at the splice before, or where the
// opening ends, or it fades in from the recording's very first frame.
pub spec fn Route.is_hemmed_in(self, k: Int) -> Bool {
  if not (0 <= k < @jumps.size) { return false }

  begins = @pieces[k + 1].start - @pieces[k].fade
  begins == @pieces[k].start
    or begins == @grid.opening_end()
    or @pieces[k].fade == @grid.beats[@jumps[k].to]
}

// Says that two routes differ in nothing but their crossfades.
pub spec fn Route.goes_as(self, other: Route) -> Bool {
  @grid == other.grid
    and @channels == other.channels
    and identical(@jumps, other.jumps)
    and @frames() == other.frames()
    and every k, piece in @pieces { piece == Piece { ..other.pieces[k], fade: piece.fade } }
}

// The same jumps through the same recording always cut it into the same pieces.
pub proof fn jumps_settle_the_route(one: Route, other: Route) {
  require one.grid == other.grid, one.channels == other.channels, identical(one.jumps, other.jumps)
  claim one.goes_as(other)

  prove every k in 0..one.pieces.size { one.pieces[k].start == other.pieces[k].start }
}

// Makes every crossfade last `frames`, or as near to that as there's room for.
pub fn Route.set_crossfades(edit self, frames: Size) {
  claim @goes_as(old self)
  claim every beat in 0..@grid.beats.size { @plays_of(beat) == (old self).plays_of(beat) }
  claim every piece in @pieces { piece.fade <= frames }
  claim every k in 0..@jumps.size { @pieces[k].fade == frames or @is_hemmed_in(k) }

  for k in 0..@jumps.size {
    // A crossfade may take up a whole piece, but none of the opening.
    opening = if k == 0 { @grid.beats[@grid.phrase_end(0)] } else { 0 }
    playing = @pieces[k].frames - opening
    leading_up = @pieces[k + 1].source
    @pieces[k].fade = min(frames, min(playing, leading_up))
  }
}

// The length of the longer tune.
export fn Route.frames(self) -> Size {
  claim result == @pieces[@jumps.size].start + @pieces[@jumps.size].frames

  @length
}

// The jumps that are taken, in order. Jump k leads from piece k to piece k + 1.
export fn Route.list_jumps(self) -> List<Jump> {
  claim identical(result, @jumps)

  @jumps
}

// The pieces that are played, in order. They tell the player where each of its marks will fall.
export fn Route.list_pieces(self) -> List<Piece> {
  claim result == @pieces

  @pieces
}

// How many times a marked beat is played. What's only heard fading in doesn't count.
pub spec fn Route.plays_of(self, beat: Int) -> Int {
  frame = @grid.beats.get(beat) else return 0
  @pieces.count(piece => piece.source <= frame < piece.source + piece.frames)
}

// How many times the most-played beat is played.
export fn Route.most_plays(self) -> Size {
  claim every beat in 0..@grid.beats.size { @plays_of(beat) <= result }
  claim any beat in 0..@grid.beats.size { @plays_of(beat) == result }

  var most: Size = 0
  for at, frame in @grid.beats {
    invariant if at == 0 {
      most == 0
    } else {
      any beat in 0..at { @plays_of(beat) == most }
    }

    plays = @pieces.count(piece => piece.source <= frame < piece.source + piece.frames)
    most = max(most, plays)
  }

  most
}
