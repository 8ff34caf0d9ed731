import random

import ./src/band { Take }

const phrase = 8_000

fn analyze(played: Take) -> Tune {
  Tune.analyze(played.samples, 1, band.rate, played.beats, played.phrase_starts())
}

fn render(planned: Route, samples: [F32]) -> List<F32> {
  var buffer = List.filled(planned.frames(), F32.nan())
  expect planned.render(samples, 0, edit buffer) == buffer.size
  buffer
}

test "a longer tune is what the band would have played, had it taken the repeat again" {
  played = band.play_form("dababd")
  planned = analyze(played).plan(Wish { frames: 10 * phrase, tolerance: 0 })

  expected = band.play_form("dababababd").samples
  expect render(planned, played.samples) == expected
  expect planned.pieces.map(piece => piece.fade) == [80, 80, 0]
}

test "a shorter tune leaves a repeat out" {
  played = band.play_form("dababd")
  planned = analyze(played).plan(Wish { frames: 4 * phrase + 100, tolerance: 100 })
  expect render(planned, played.samples) == band.play_form("dabd").samples
}

test "a length that's out of reach is refused, and the nearest can be had" {
  tune = analyze(band.play_form("dababd"))
  expect tune.plan(Wish { frames: 8 * phrase - 101, tolerance: 100 }) fails OutOfReach {
    nearest: 64_000,
  }

  expect tune.plan(Wish { frames: 64_000, tolerance: 0 }).frames() == 64_000
  expect tune.plan(Wish { frames: 0, tolerance: 0 }) fails OutOfReach { nearest: 32_000 }
}

test "a tune that never repeats is only stretched if the player accepts rough jumps" {
  tune = analyze(band.play_form("dab"))
  wish = Wish { frames: 5 * phrase, tolerance: 0 }

  expect tune.plan(wish) fails OutOfReach { nearest: 24_000 }
  expect tune.plan(Wish { ..wish, max_difference: 9.0 }).frames() == 5 * phrase
}

test "bad samples and bad marks are refused" {
  bad = each(F32.nan(), F32.infinity())
  expect Tune.analyze([0.0, bad], 1, 8_000, [0], [0]) fails BadSample { at: 1 }
  expect Tune.analyze([0.0, 0.0], 2, 8_000, [1], [0]) fails grid.BadMarks.beat_past_the_end(0)
}

type Few = Int where 1 <= it <= 6

test "whatever the marks, a dancer who counts along hears only whole phrases" (
  pickup: Few,
  lengths: [Few; 6],
  gaps: [Few; 5],
  rate: u8,
  frames: u8,
) {
  var phrase_starts = List<Size>(), count = pickup - 1
  for length in lengths {
    phrase_starts.push(count)
    count += 2 * length
  }

  var beats = List<Size>(), end = 0
  for beat in 0..count {
    beats.push(end)
    end += gaps[beat % 5]
  }

  // Each sample is its own position, and at these rates there's no crossfade to hide it.
  samples = List.filled_by(end * 2, at => F32(at))
  tune = Tune.analyze(samples, 1, u32(rate) % 49 + 1, beats.map(frame => frame * 2), phrase_starts)
  wish = Wish { frames: Int(frames) * 8, tolerance: 1 << 56, max_difference: F32.infinity() }
  output = render(tune.plan(wish), samples)

  // The count goes up by one on each beat, and starts again only after a phrase's last beat.
  heard = output.filter_map(sample => beats.find_where(frame => F32(frame * 2) == sample))
  var due = 0, length = 0
  for beat in heard[pickup - 1..] {
    within = phrase_starts.find_last_where(start => start <= beat) else panic("a second pickup")
    expect beat - phrase_starts[within] == due
    if due == 0 { length = 2 * lengths[within] }
    expect 2 * lengths[within] == length
    due = (due + 1) % length
  }

  expect due == 0
}

// Noise with loose beats, so that the jumps all differ a little, and so do the phrases' lengths.
test "the nearest length can be had, on any tune and with any tolerance" (seed: u32, slack: u8) {
  var rng = random.new(u64(seed)), beats = List<Size>(), end = rng.below(50)
  for _ in 0..48 {
    beats.push(end)
    end += 30 + rng.below(5)
  }

  samples = List.filled_by(end, _ => F32(rng.float() - 0.5))
  tune = Tune.analyze(samples, 1, 100, beats, [0, 8, 16, 24, 32, 40])
  differences = tune.jumps(F32.infinity()).map(jump => jump.difference)
  max_difference = rng.choice(differences) else panic("no jumps")
  wish = Wish { frames: rng.below(4 * end), tolerance: 0, max_difference }
  nearest = tune.plan(wish).frames() catch OutOfReach(e) { e.nearest }

  expect tune.plan(Wish { ..wish, frames: nearest }).frames() == nearest
  expect tune.plan(Wish { ..wish, frames: nearest, tolerance: slack }) succeeds
}

const second = 100

// 48 seconds of silence, with a beat every half second, in six phrases of 16 beats.
fn silence() -> Tune {
  beats: List<Size> = List.filled_by(96, beat => beat * second / 2)
  Tune.analyze(List.filled(48 * second, F32(0)), 1, second, beats, [0, 16, 32, 48, 64, 80])
}

fn seconds(length: Size, tolerance: Size) -> Wish {
  Wish { frames: length * second, tolerance: tolerance * second }
}

test "a banned splice is planned around, and the other direction stays" {
  wish = Wish { ..seconds(88, 1), bans: [Splice { from: 85, to: 5 }] }
  expect silence().jumps_for(wish).size == silence().jumps(0.35).size - 1

  taken = silence().plan(wish).jumps
  expect taken.size == 2 and not taken.any(jump => jump.from >= 80 and jump.to < 16)
  expect silence().plan(Wish { ..wish, bans: [Splice { from: 5, to: 85 }] }).jumps.size == 1
}

test "an approved splice is taken however it measures, as often as needed, and reported as it is" {
  tune = analyze(band.play_form("dab"))
  wish = Wish { frames: 5 * phrase, tolerance: 0, approvals: [Splice { from: 16, to: 8 }] }

  taken = tune.plan(wish).jumps
  expect taken.map(jump => (jump.from, jump.to)) == [(16, 8), (16, 8)]
  expect taken[0].difference > 1.0 and tune.jumps_for(wish) == [taken[0]]
}

test "an approved splice is preferred to one that measures better" {
  tune = analyze(band.play_form("dacb"))
  wish = Wish { frames: 5 * phrase, tolerance: 0 }
  expect tune.plan(wish).jumps.map(jump => jump.from) == [20]

  approved = Wish { ..wish, approvals: [Splice { from: 24, to: 16 }] }
  expect tune.plan(approved).jumps.map(jump => jump.from) == [24]
}

test "with few enough splices a wish is refused, and the nearest keeps the limit" {
  wish = seconds(128, 1)
  expect silence().plan(Wish { ..wish, most_splices: 2 }).jumps.size == 2
  expect silence().plan(Wish { ..wish, most_splices: 1 }) fails OutOfReach { nearest: 8_800 }
  expect silence().plan(Wish { ..wish, most_splices: 0 }) fails OutOfReach { nearest: 4_800 }
}

test "a ban and a limit on splices hold together" {
  wish = Wish { ..seconds(88, 1), bans: [Splice { from: 85, to: 5 }], most_splices: 1 }
  expect silence().plan(wish) fails OutOfReach { nearest: 8_000 }
  expect silence().plan(Wish { ..wish, bans: [Splice { from: 5, to: 85 }] }).jumps.size == 1

  taken = silence().plan(Wish { ..wish, most_splices: 2 }).jumps
  expect taken.size == 2 and not taken.any(jump => jump.from >= 80 and jump.to < 16)
}

test "with few enough plays a wish is refused, and the nearest can be had with as few" {
  wish = seconds(128, 1)
  expect silence().plan(Wish { ..wish, most_plays: 3 }).frames() == 12_800
  expect silence().plan(Wish { ..wish, most_plays: 2 }) fails OutOfReach { nearest: 8_800 }
  expect silence().plan(Wish { ..seconds(88, 0), most_plays: 2 }).most_plays() == 2
  expect silence().plan(Wish { ..wish, most_plays: 1 }) fails OutOfReach { nearest: 4_800 }
}

test "no plays at all is a bad setting, even for a wish that the recording meets" {
  wish = Wish { ..seconds(48, 1), most_plays: 0 }
  expect silence().plan(wish) fails BadSetting.no_plays
  expect silence().jumps_for(wish) fails BadSetting.no_plays
}

// A pickup beat and six phrases with loose beats, and a wish with settings drawn at random.
// Each sample is its own position, and at this rate there's no crossfade to hide it.
fn drawn_wish(seed: u32) -> (Tune, List<F32>, Wish) {
  var rng = random.new(u64(seed)), phrase_starts = List<Size>(), count = 1
  for _ in 0..6 {
    phrase_starts.push(count)
    count += [6, 8, 8][rng.below(3)]
  }

  var beats = List<Size>(), end = 0
  for _ in 0..count {
    beats.push(end)
    end += 12 + rng.below(3)
  }

  samples = List.filled_by(end, at => F32(at))
  tune = Tune.analyze(samples, 1, 40, beats, phrase_starts)
  differences = tune.jumps(F32.infinity()).map(jump => jump.difference).sorted()
  var wish = Wish {
    frames: rng.below(3 * end),
    tolerance: [0, 5, 60][rng.below(3)],
    max_difference: differences[rng.below(8)],
    most_plays: if rng.below(3) > 0 { 1 + rng.below(3) } else { none },
    most_splices: if rng.below(3) > 0 { rng.below(6) } else { none },
  }

  // The teacher approves anything at all that the library accepts.
  for _ in 0..20 {
    splice = Splice { from: rng.below(count), to: rng.below(count) }
    _ = tune.jumps_for(Wish { ..wish, approvals: [splice] }) catch _ { continue }
    wish.approvals.push(splice)
  }

  for jump in tune.jumps_for(wish) {
    if rng.below(8) == 0 { wish.bans.push(Splice { from: jump.from, to: jump.to }) }
  }

  (tune, samples, wish)
}

// The length of the wish's route, or else the nearest.
fn reach(tune: Tune, wish: Wish) -> Size {
  tune.plan(wish).frames() catch OutOfReach(e) { e.nearest }
}

// Says that the wish's route came from the smoothing search.
fn has_smoothed_route(tune: Tune, wish: Wish) -> Bool {
  planned = tune.plan(wish) catch OutOfReach(_) { return false }
  judged = as_judged(tune.jumps_for(wish), wish.approvals)
  planner.is_smoothed(tune.grid, judged, tune.rate, wish.frames, wish.tolerance)
    and planned.jumps == tune.plan(Wish { ..wish, most_plays: none, most_splices: none }).jumps
}

fn phrase_around(beat: Int, starts: [Size]) -> Int { starts.count(start => start <= beat) - 1 }

test "whatever the settings, the nearest can be had, and a listener hears no rule broken" (
  seed: u32,
  slack: u8,
) {
  (tune, samples, wish) = drawn_wish(seed)
  starts = tune.grid.phrase_starts
  frames = reach(tune, wish)

  // Any length can be had to the frame, unless it came from the smoothing search.
  leeway = if has_smoothed_route(tune, wish) { 5 } else { 0 }
  expect tune.plan(Wish { ..wish, frames, tolerance: leeway }) succeeds

  tolerance = max(Int(slack), leeway)
  output = render(tune.plan(Wish { ..wish, frames, tolerance }), samples)
  heard = output.filter_map(sample => tune.grid.beats.find_where(frame => F32(frame) == sample))

  whole = List.filled_by(tune.grid.beats.size, beat => beat)
  expect heard[..starts[1]] == whole[..starts[1]]
  expect heard.last_items(whole.size - starts[5]) == whole[starts[5]..]
  if wish.most_plays is some(most) {
    for beat in whole { expect heard.count(played => played == beat) <= most }
  }

  var splices = 0
  for k in 1..heard.size {
    (from, to) = (heard[k - 1] + 1, heard[k])
    if from == to { continue }
    splices += 1

    (left, reached) = (phrase_around(from, starts), phrase_around(to, starts))
    expect from - starts[left] == to - starts[reached]
    for ban in wish.bans {
      expect ban != Splice { from, to }
      expect wish.approvals.has(Splice { from, to })
        or (phrase_around(ban.from, starts), phrase_around(ban.to, starts)) != (left, reached)
    }
  }

  if wish.most_splices is some(most) { expect splices <= most }
}

test "entries may be repeated or reordered, and limits that a route keeps don't change it" (
  seed: u32,
) {
  (tune, _, drawn) = drawn_wish(seed)
  wish = Wish { ..drawn, frames: reach(tune, drawn) }
  bans = wish.bans.reversed() + wish.bans
  approvals = wish.approvals.reversed() + wish.approvals
  expect tune.plan(Wish { ..wish, bans, approvals }).jumps == tune.plan(wish).jumps

  free = Wish { ..wish, tolerance: 60, most_plays: none, most_splices: none }
  usual = tune.plan(free)
  tight = Wish { ..free, most_plays: usual.most_plays(), most_splices: usual.jumps.size }
  expect tune.plan(tight).jumps == usual.jumps
}

// 48 seconds at 1,000 frames a second, with a beat every half second, in six phrases of 16 beats.
// The samples step from 0 to 1 halfway.
fn step() -> Take {
  samples = List.filled_by(48_000, at => F32(at / 24_000))
  Take { samples, beats: List.filled_by(96, beat => beat * 500) }
}

test "a crossfade that's asked for goes over two beats in even steps, from any starting frame" {
  Take { samples, beats } = step()
  tune = Tune.analyze(samples, 1, 1_000, beats, [0, 16, 32, 48, 64, 80])
  planned = tune.plan(Wish { frames: 88_000, tolerance: 0, most_splices: 1, crossfade: 999 })
  expect planned.jumps.map(jump => (jump.from, jump.to)) == [(84, 4)]

  output = render(planned, samples)
  heard = [41_000, 41_001, 41_500, 41_999, 42_000].map(frame => output[frame])
  expect heard == [1.0, 0.999, 0.5, 0.001, 0.0]

  var rest = List.filled(46_500, F32.nan())
  expect planned.render(samples, 41_500, edit rest) == rest.size
  expect rest == output[41_500..]
}

// Plans by one approved splice, with crossfades of a second, on 4.8 seconds of noise in six phrases
// of eight beats. Returns each jump's two beats, and its crossfade.
fn quick_route(frames: Size, from: Size, to: Size) -> List<(Size, Size, Size)> {
  var rng = random.new(1)
  samples = List.filled_by(4_800, _ => F32(rng.float() - 0.5))
  beats: List<Size> = List.filled_by(48, beat => beat * 100)
  tune = Tune.analyze(samples, 1, 1_000, beats, [0, 8, 16, 24, 32, 40])

  wish = Wish { frames, tolerance: 0, max_difference: 0.0, approvals: [Splice { from, to }] }
  planned = tune.plan(Wish { ..wish, crossfade: 1_000 })
  jumps = planned.jumps
  List.filled_by(jumps.size, k => (jumps[k].from, jumps[k].to, planned.pieces[k].fade))
}

test "a crossfade is shortened where there's too little sound before the landing beat" {
  expect quick_route(8_000, 36, 4) == [(36, 4, 400)]
}

test "a crossfade is shortened where the splice before came too recently" {
  expect quick_route(6_400, 32, 24) == [(32, 24, 1_000), (32, 24, 800)]
}

test "a crossfade is shortened where it would reach into the opening" {
  expect quick_route(3_200, 12, 28) == [(12, 28, 400)]
}

test "a crossfade of over a second is a bad setting, even for a wish that the recording meets" {
  wish = Wish { ..seconds(48, 1), crossfade: 101 }
  expect silence().plan(wish) fails BadSetting.long_crossfade(101, 100)
  expect silence().jumps_for(wish) fails BadSetting.long_crossfade(101, 100)
  expect silence().plan(Wish { ..wish, crossfade: 100 }) succeeds
}

test "whatever the settings, a crossfade changes only what's heard just before each splice" (
  seed: u32,
  length: u8,
) {
  (tune, samples, drawn) = drawn_wish(seed)
  crossfade = Int(length) % 41
  expect tune.jumps_for(Wish { ..drawn, crossfade }) == tune.jumps_for(drawn)
  expect reach(tune, Wish { ..drawn, crossfade }) == reach(tune, drawn)

  wish = Wish { ..drawn, frames: reach(tune, drawn) }
  (cut, faded) = (tune.plan(wish), tune.plan(Wish { ..wish, crossfade }))
  expect faded.jumps == cut.jumps and faded.most_plays() == cut.most_plays()

  (sharp, soft) = (render(cut, samples), render(faded, samples))
  opening = tune.grid.beats[tune.grid.phrase_starts[1]]
  expect soft.size == sharp.size and soft[..opening] == samples[..opening]
  for at in 0..soft.size {
    if soft[at] != sharp[at] {
      expect cut.pieces.any(piece => 0 < piece.start - at <= crossfade)
    }
  }
}
