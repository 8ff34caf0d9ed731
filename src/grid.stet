// The player's marks on a recording, and the jumps that they allow. Nothing here depends on how the
// recording sounds.

// Why the marks were refused. Each number is a position in the list that was passed.
pub type BadMarks =
  | beat_out_of_order(Size)
  | beat_past_the_end(Size)
  | no_phrases
  | phrase_out_of_order(Size)
  | phrase_past_the_beats(Size)

pub BadMarks is Shown {
  fn text(self) -> Text {
    match self {
      :beat_out_of_order(at) => "beat {at} isn't later than the one before it"
      :beat_past_the_end(at) => "beat {at} is past the end of the recording"
      :no_phrases => "no phrase is marked"
      :phrase_out_of_order(at) => "phrase {at} doesn't start later than the one before it"
      :phrase_past_the_beats(at) => "phrase {at} starts on a beat that isn't marked"
    }
  }
}

// Why two beats don't make a splice.
pub type Flaw =
  | in_no_phrase(Size)
  | onto_itself
  | breaks_count
  | breaks_phrase
  | breaks_opening_or_ending
  | lacks_a_bar

pub Flaw is Shown {
  fn text(self) -> Text {
    match self {
      :in_no_phrase(beat) => "names beat {beat}, which is in no phrase"
      :onto_itself => "lands on the beat that it leaves"
      :breaks_count =>
        "would break the count, since its beats aren't equally far into their phrases"
      :breaks_phrase => "would break a phrase, since it joins the middles of unequal ones"
      :breaks_opening_or_ending => "would break the opening or the ending"
      :lacks_a_bar => "lacks a bar to compare on each side"
    }
  }
}

pub type Grid {
  // The length of the recording.
  pub readonly frames: Size,
  // The frame on which each beat falls.
  pub readonly beats: List<Size>,
  // The beat on which each phrase starts.
  pub readonly phrase_starts: List<Size>,
}
  claim rises_below(@beats, @frames)
  claim @phrase_starts.size > 0 and rises_below(@phrase_starts, @beats.size)

pub spec fn rises_below(marks: [Size], limit: Int) -> Bool {
  every i in 0..marks.size {
    marks[i] < limit and every j in 0..i { marks[j] < marks[i] }
  }
}

pub fn Grid.new(frames: Size, beats: [Size], phrase_starts: [Size]) -> Grid fails BadMarks {
  claim succeeds
    == (rises_below(beats, frames)
      and phrase_starts.size > 0
      and rises_below(phrase_starts, beats.size))
  claim if succeeds {
    result.frames == frames and result.beats == beats and result.phrase_starts == phrase_starts
  }

  for at, frame in beats {
    if frame >= frames { fail :beat_past_the_end(at) }
    if at > 0 and frame <= beats[at - 1] { fail :beat_out_of_order(at) }
  }

  if phrase_starts.is_empty() { fail :no_phrases }
  for at, beat in phrase_starts {
    if beat >= beats.size { fail :phrase_past_the_beats(at) }
    if at > 0 and beat <= phrase_starts[at - 1] { fail :phrase_out_of_order(at) }
  }

  Grid { frames, beats, phrase_starts }
}

// The beat after a phrase's last one.
pub fn Grid.phrase_end(self, phrase: Size) -> Size {
  require phrase < @phrase_starts.size

  if phrase + 1 < @phrase_starts.size { @phrase_starts[phrase + 1] } else { @beats.size }
}

// The frame where the first phrase is over.
pub spec fn Grid.opening_end(self) -> Int {
  if @phrase_starts.size > 1 { @beats[@phrase_starts[1]] } else { @frames }
}

// The frame where the last phrase starts.
pub spec fn Grid.ending_start(self) -> Int { @beats[@phrase_starts[@phrase_starts.size - 1]] }

// Says whether a beat comes `position` beats after the start of a phrase of `length` beats.
pub spec fn Grid.is_placed(self, beat: Int, position: Int, length: Int) -> Bool {
  0 <= position < length and any phrase in 0..@phrase_starts.size {
    start = @phrase_starts[phrase]
    start + position == beat and start + length == (@phrase_starts.get(phrase + 1) else @beats.size)
  }
}

pub spec fn Grid.is_in_phrase(self, beat: Int, phrase: Int) -> Bool {
  0 <= phrase < @phrase_starts.size
    and @phrase_starts[phrase] <= beat < (@phrase_starts.get(phrase + 1) else @beats.size)
}

// Returns none for a beat that's in no phrase, such as a pickup before the first.
pub fn Grid.phrase_of(self, beat: Size) -> Size? {
  claim (result is not none) == (@phrase_starts[0] <= beat < @beats.size)
  claim every phrase: Int {
    @is_in_phrase(beat, phrase) == (result is some(found) and found == phrase)
  }

  begun = @phrase_starts.partition_point(start => start <= beat)
  if begun == 0 or beat >= @beats.size { none } else { begun - 1 }
}

// Where a beat stands in its phrase, counting from 0, and how many beats that phrase has.
data Place { position: Size, length: Size }

fn Grid.place(self, beat: Size) -> Place? {
  claim (result is not none) == (@phrase_starts[0] <= beat < @beats.size)
  claim if result is some(place) { @is_placed(beat, place.position, place.length) }
  claim every position: Int, length: Int {
    if @is_placed(beat, position, length) {
      result is some(place) and place.position == position and place.length == length
    }
  }

  phrase = try @phrase_of(beat)
  start = @phrase_starts[phrase]
  Place { position: beat - start, length: @phrase_end(phrase) - start }
}

// Says whether the music may go on with beat `to` when beat `from` is due.
pub fn Grid.allows(self, from: Size, to: Size) -> Bool {
  // **Count** and **whole phrases.**
  claim if result { @keeps_count(from, to) }

  // **Opening and ending.** A crossfade may use the beat before each end of the jump.
  claim if result { @spares_both_ends(from, to) }

  // Nothing else stands in a jump's way.
  claim if @keeps_count(from, to) and @spares_both_ends(from, to) { result }

  @flaw_in(from, to) is none
}

// Says why the marks don't allow a jump, if they don't.
pub fn Grid.flaw_in(self, from: Size, to: Size) -> Flaw? {
  claim (result is none) == (@keeps_count(from, to) and @spares_both_ends(from, to))

  left = @place(from) else return :in_no_phrase(from)
  reached = @place(to) else return :in_no_phrase(to)

  if left.position != reached.position { return :breaks_count }
  if left.position > 0 and left.length != reached.length { return :breaks_phrase }
  if from <= @phrase_end(0) or to > @phrase_starts[@phrase_starts.size - 1] {
    return :breaks_opening_or_ending
  }

  // A crossfade needs a beat to lead in with.
  if to == 0 { return :lacks_a_bar }
  none
}

// Either both beats start a phrase, or they're equally far into phrases of the same length.
pub spec fn Grid.keeps_count(self, from: Int, to: Int) -> Bool {
  (@phrase_starts.has(from) and @phrase_starts.has(to)) or any position: Int, length: Int {
    @is_placed(from, position, length) and @is_placed(to, position, length)
  }
}

pub spec fn Grid.spares_both_ends(self, from: Int, to: Int) -> Bool {
  0 < from < @beats.size
    and @beats[from - 1] >= @opening_end()
    and 0 < to < @beats.size
    and @beats[to] <= @ending_start()
}
