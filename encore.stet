// Makes a tune longer or shorter for dance practice, by splicing between bars that sound alike.
//
// Call `Tune.analyze` once for a recording, `Tune.plan` for each length, and `Route.render` for
// each buffer. Samples are interleaved. Times are counted in frames, which have a sample for each
// channel.

import ./src/grid { Grid }
import ./src/likeness
import ./src/planner { Limits }
import ./src/route { Channels, Jump, Route }
import ./src/settings { BadSetting, Splice }
import ./src/sound { SampleRate, Sound }

// Unless a wish sets them, crossfades last a fiftieth of a second, or less if a beat is shorter.
const fades_per_second = 50

// A sample, at this position, is infinite or not a number.
pub data BadSample { at: Size }

BadSample is Shown {
  fn text(self) -> Text { "sample {@at} isn't a finite number" }
}

// No route was found within the tolerance. Asking for `nearest` frames, with the same
// settings, will succeed. No route is nearer, unless this is within an eighth of a second. With
// most plays, that only holds of plain routes.
pub data OutOfReach { nearest: Size }

OutOfReach is Shown {
  fn text(self) -> Text {
    "no route is near enough, and the nearest lasts {@nearest} frames"
  }
}

// How unlike two bars sound: 0 if they're the same, and 1 or more if they're unrelated.
pub type Difference = F32 where it >= 0.0

// What the player wants of a route.
pub data Wish {
  // The length to aim for.
  frames: Size,
  // How many frames longer or shorter it may be. Lengths come in steps of a phrase or more.
  tolerance: Size,
  // The most that the bars at a jump may differ.
  max_difference: Difference = 0.35,
  // The most times that any marked beat may be played. It's at least 1.
  most_plays: Size? = none,
  // The most jumps that the route may take.
  most_splices: Size? = none,
  // Each rules out the jump that's found from its first beat's phrase to its second's.
  bans: List<Splice> = [],
  // Each may be taken however unlike its bars are, unless a ban names its very two beats.
  approvals: List<Splice> = [],
  // How many frames each crossfade lasts, where there's room. It's at most a second, and 0 is a
  // plain cut.
  crossfade: Size? = none,
}

// What's known about a recording. It doesn't keep the samples.
pub type Tune { grid: Grid, channels: Channels, rate: SampleRate, sounds: List<Sound> }
  claim @sounds.size == @grid.beats.size - 1

// Listens to a recording, beat by beat. `beats` has the frame on which each beat falls, and
// `phrase_starts` has the position in `beats` of each phrase's first beat. Both have to rise.
export fn Tune.analyze(
  samples: [F32],
  channels: Channels,
  rate: SampleRate,
  beats: [Size],
  phrase_starts: [Size],
) -> Tune fails grid.BadMarks | BadSample {
  require samples.size % channels == 0, "the samples end in the middle of a frame"

  claim never panics

  // No good recording is turned away.
  claim succeeds
    == (samples.all(sample => sample.is_finite())
      and grid.rises_below(beats, samples.size / channels)
      and phrase_starts.size > 0
      and grid.rises_below(phrase_starts, beats.size))
  claim if succeeds {
    result.grid.beats == beats
      and result.grid.phrase_starts == phrase_starts
      and result.grid.frames * channels == samples.size
      and result.channels == channels
      and result.rate == rate
  }

  marks = Grid.new(samples.size / channels, beats, phrase_starts)
  if samples.find_where(sample => not sample.is_finite()) is some(at) { fail BadSample { at } }

  Tune { grid: marks, channels, rate, sounds: sound.describe_beats(samples, channels, rate, marks) }
}

// The jumps that are found within this `max_difference`.
export fn Tune.jumps(self, max_difference: Difference) -> List<Jump> {
  claim never panics

  // **Count,** **whole phrases,** and **opening and ending.**
  claim every jump in result {
    @grid.keeps_count(jump.from, jump.to) and @grid.spares_both_ends(jump.from, jump.to)
  }

  // **Alike.**
  claim every jump in result {
    jump.difference <= max_difference and likeness.is_fit(jump, @grid, @sounds, max_difference)
  }

  // No two phrases that could be joined are passed over.
  claim every left in 0..@grid.phrase_starts.size {
    likeness.offers_best(result, @grid, @sounds, max_difference, left, @grid.phrase_starts.size)
  }

  // There's a bar to compare on each side of both beats.
  claim every jump in result {
    min(jump.from, jump.to) >= 4 and max(jump.from, jump.to) + 4 < @grid.beats.size
  }

  likeness.find_jumps(@grid, @sounds, max_difference)
}

// Says that none of a wish's settings is bad.
spec fn Tune.accepts(self, wish: Wish) -> Bool {
  (if wish.most_plays is some(most) { most >= 1 })
    and (if wish.crossfade is some(asked) { asked <= @rate })
    and (every ban in wish.bans { settings.is_good_ban(ban, @grid) })
    and every approval in wish.approvals { settings.is_good_approval(approval, @grid) }
}

// Says that a jump isn't banned, that it's reported as it was measured, and that its bars are alike
// unless the teacher approved that very splice.
spec fn Tune.may_take(self, jump: Jump, wish: Wish) -> Bool {
  not settings.is_banned(jump, @grid, wish.bans, wish.approvals)
    and likeness.is_measured(jump, @grid, @sounds)
    and (jump.difference <= wish.max_difference or settings.names(wish.approvals, jump))
}

// The jumps that a plan for this wish chooses among.
export fn Tune.jumps_for(self, wish: Wish) -> List<Jump> fails BadSetting {
  claim succeeds == @accepts(wish)

  // **Count,** **whole phrases,** and **opening and ending,** whatever is approved.
  claim if succeeds {
    every jump in result {
      @grid.keeps_count(jump.from, jump.to) and @grid.spares_both_ends(jump.from, jump.to)
    }
  }

  claim if succeeds {
    every jump in result { @may_take(jump, wish) }
  }

  // Nothing but a ban removes a jump.
  claim if succeeds {
    every jump in @jumps(wish.max_difference) {
      settings.is_banned(jump, @grid, wish.bans, wish.approvals)
        or settings.joins(result, jump.from, jump.to)
    }
  }

  claim if succeeds {
    every approval in wish.approvals {
      wish.bans.has(approval) or settings.joins(result, approval.from, approval.to)
    }
  }

  if wish.most_plays == 0 { fail BadSetting.no_plays }
  if wish.crossfade is some(frames) and frames > @rate {
    fail BadSetting.long_crossfade(frames, @rate)
  }

  settings.offer(@jumps(wish.max_difference), @grid, @sounds, wish.bans, wish.approvals)
}

// Plans a route with few and smooth jumps, whose length is within the wish's tolerance.
export fn Tune.plan(self, wish: Wish) -> Route fails OutOfReach | BadSetting {
  // The route's own claims are about this recording and its marks.
  claim if succeeds { result.grid == @grid and result.channels == @channels }

  // **Length.**
  claim if succeeds { (result.frames() - wish.frames).abs() <= wish.tolerance }

  claim (fails BadSetting) == not @accepts(wish)

  // A tune that's near enough already is never refused, and no refusal names a worse length.
  claim if @accepts(wish) and (@grid.frames - wish.frames).abs() <= wish.tolerance { succeeds }
  claim if fails OutOfReach { nearest } {
    wish.tolerance < (nearest - wish.frames).abs() <= (@grid.frames - wish.frames).abs()
  }

  // **No stutter.** Eight beats and a quarter of a second are played from one jump to the next.
  claim if succeeds {
    every k in 1..result.jumps.size {
      result.jumps[k - 1].to + 8 <= result.jumps[k].from and result.pieces[k].frames * 4 >= @rate
    }
  }

  // **Alike,** and **bans.**
  claim if succeeds {
    every jump in result.jumps { @may_take(jump, wish) }
  }

  // **Limits.**
  claim if succeeds and wish.most_splices is some(most) { result.jumps.size <= most }
  claim if succeeds and wish.most_plays is some(most) {
    every beat in 0..@grid.beats.size { result.plays_of(beat) <= most }
  }

  // **Short crossfades,** unless the teacher asked for others.
  claim if succeeds and wish.crossfade is none {
    every piece in result.pieces { piece.fade * 50 <= @rate }
  }

  // No crossfade is shorter than it has to be.
  claim if succeeds and wish.crossfade is none {
    every k, jump in result.jumps {
      result.pieces[k].fade == route.fade_for(jump, @grid, @rate / 50)
    }
  }

  // **The teacher's crossfades** are never longer than was asked, or shorter than they have to be.
  claim if succeeds and wish.crossfade is some(asked) {
    (every piece in result.pieces { piece.fade <= asked }) and every k in 0..result.jumps.size {
      result.pieces[k].fade == asked or result.is_hemmed_in(k)
    }
  }

  // The top of src/planner.stet says which searches these calls run, and why.
  jumps = @jumps_for(wish)
  judged = as_judged(jumps, wish.approvals)
  chosen = planner.choose_jumps(@grid, judged, @rate, wish.frames, wish.tolerance)
  prove planner.added_by(chosen, @grid, jumps) == planner.added_by(chosen, @grid, judged)
  var planned = @route_by(chosen, jumps)

  // A refusal's length comes from the search within the limits, which is sure to find it again.
  limits = Limits { plays: wish.most_plays, splices: wish.most_splices }
  if limits != Limits {} and not (wish.is_met_by(planned) and limits.are_kept_by(planned)) {
    within = planner.choose_jumps_within(limits, @grid, judged, @rate, wish.frames, wish.tolerance)
    planned = @route_by(within, jumps)

    // That the searches keep the limits isn't proved, so the claims on limits rest on this check.
    // Only a bug in a search could fail it, and then an error is better than the route.
    if not limits.are_kept_by(planned) { panic("the search went over a limit") }
  }

  if not wish.is_met_by(planned) { fail OutOfReach { nearest: planned.frames() } }

  // This comes last, so that it has no say in the route.
  if wish.crossfade is some(frames) { planned.set_crossfades(frames) }
  planned
}

// **The crossfades' length never changes the route,** how long the longer tune lasts, or the
// nearest length that a refusal names.
pub proof fn crossfade_keeps_the_route(tune: Tune, wish: Wish, crossfade: Size) {
  require wish.crossfade is none, crossfade <= tune.rate

  spec softened = Wish { ..wish, crossfade }

  claim if tune.plan(wish) returns usual { tune.plan(softened).goes_as(usual) }
  claim if tune.plan(wish) fails OutOfReach { nearest } {
    tune.plan(softened) fails OutOfReach { nearest: other } and other == nearest
  }

  if tune.accepts(wish) {
    prove identical(tune.jumps_for(softened), tune.jumps_for(wish))
    prove identical(
      as_judged(tune.jumps_for(softened), wish.approvals),
      as_judged(tune.jumps_for(wish), wish.approvals),
    )
  }

  if tune.plan(wish) returns a and tune.plan(softened) returns b {
    prove a.grid == b.grid
    prove identical(a.jumps, b.jumps)
    route.jumps_settle_the_route(b, a)
  }
}

// To the planner an approved splice is perfect. The route reports it as it was measured.
fn as_judged(jumps: [Jump], approvals: [Splice]) -> List<Jump> {
  jumps.map(jump => {
    if settings.is_named(jump, approvals) { Jump { ..jump, difference: 0.0 } } else { jump }
  })
}

fn Tune.route_by(self, chosen: [Size], jumps: [Jump]) -> Route {
  proved require every jump in jumps { @grid.allows(jump.from, jump.to) }
  proved require planner.is_playable(chosen, @grid, jumps, Int(@rate).ceil_div(4))
  claim result.frames() == @grid.frames + planner.added_by(chosen, @grid, jumps)
  claim every k in 1..result.jumps.size {
    result.jumps[k - 1].to + 8 <= result.jumps[k].from and result.pieces[k].frames * 4 >= @rate
  }

  Route.new(@grid, @channels, chosen.map(at => jumps[at]), Int(@rate) / fades_per_second)
}

fn Wish.is_met_by(self, planned: Route) -> Bool { (planned.frames() - @frames).abs() <= @tolerance }
