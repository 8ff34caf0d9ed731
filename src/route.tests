// Four phrases of two beats. Each beat is 10 frames long, apart from beat 2, which has 3.
fn small_grid() -> Grid { Grid.new(80, [5, 15, 25, 28, 38, 48, 58, 68], [0, 2, 4, 6]) }

fn through(jumps: [(Size, Size)], channels: Channels = 1) -> Route {
  require jumps.all(((from, to)) => small_grid().allows(from, to)) catch _ { false }
  require every k in 1..jumps.size { jumps[k - 1].1 < jumps[k].0 }

  Route.new(
    small_grid(),
    channels,
    jumps.map(((from, to)) => Jump { from, to, difference: 0.0 }),
    4,
  )
}

test "with no jumps, the recording is one piece" {
  expect through([]).list_pieces() == [Piece { start: 0, source: 0, frames: 80, fade: 0 }]
}

test "jumps back and ahead cut the recording on their beats" {
  route = through([(6, 2), (4, 6)])

  expect route.frames() == 93
  expect route.list_jumps().map(jump => jump.to) == [2, 6]
  expect route.list_pieces() == [
    Piece { start: 0, source: 0, frames: 58, fade: 4 },
    Piece { start: 58, source: 25, frames: 13, fade: 4 },
    Piece { start: 71, source: 58, frames: 22, fade: 0 },
  ]
}

test "a fade is no longer than the beat before either end of its jump" {
  expect through([each((5, 3), (3, 5))]).pieces[0].fade == 3
}

fn fades(jumps: [(Size, Size)], asked: Size) -> List<Size> {
  var route = through(jumps)
  route.set_crossfades(asked)
  route.pieces.map(piece => piece.fade)
}

test "a fade that's asked for may be a plain cut, or span several beats" {
  asked = each(0, 1, 23)
  expect fades([(7, 3), (7, 5)], asked) == [asked, asked, 0]
  expect fades([], asked) == [0]
}

test "a fade that's asked for needs no sound from before the recording" {
  expect fades([(7, 1)], each(15, 16, 99)) == [15, 0]
}

test "a fade that's asked for doesn't begin before the splice before it" {
  expect fades([(7, 5), (6, 4)], each(10, 11, 99))[1] == 10
}

test "a fade that's asked for leaves the opening alone, unless that's being heard again" {
  expect fades([(4, 6)], each(13, 14, 99)) == [13, 0]
  expect fades([(3, 1), (4, 6)], 99) == [3, 23, 0]
}

test "a route says how often its most-played beat is played" {
  expect through([]).most_plays() == 1
  expect through([(4, 6)]).most_plays() == 1
  expect through([(6, 2), (6, 2)]).most_plays() == 3
  expect through([(4, 6), (7, 5), (7, 5)]).most_plays() == 3
}

// Beat 3 is played twice and then heard fading in, and beat 4 is due three times but played twice.
test "a beat isn't played by fading in, or by being due when a jump leaves" {
  expect through([(4, 2), (6, 4)]).most_plays() == 2
}

// Each sample is its own position, so the output shows where it came from.
fn ramp(size: Size) -> List<F32> { List.filled_by(size, at => F32(at)) }

fn render_all(route: Route, samples: [F32]) -> List<F32> {
  var buffer = List.filled(route.frames() * route.channels, F32(-1))
  expect route.render(samples, 0, edit buffer) == route.frames()
  buffer
}

test "a jump fades over in even steps, and lands on its beat" {
  output = render_all(through([(6, 2)]), ramp(80))

  expect output[..54] == ramp(54)
  expect output[54..58] == [47.4, 41.8, 36.2, 30.6]
  expect output[58..] == ramp(80)[25..]
}

test "a fade between equal sounds changes nothing, however loud they are" {
  level = each(F32(1), F32(-0.3), F32.max_value())
  expect render_all(through([(6, 2), (4, 6)]), List.filled(80, level)).all(x => x == level)
}

// Plays the marks one frame at a time, without the route's pieces.
fn plain_render(jumps: [(Size, Size)], asked: u8?, samples: [F32], channels: Int) -> List<F32> {
  beats = small_grid().beats
  var output = List<F32>(), frame = 0
  for (from, to) in jumps {
    var fade = min(4, min(beats[from] - beats[from - 1], beats[to] - beats[to - 1]))
    if asked is some(frames) {
      // It gives up a frame at a time, until it's clear of the splice before, the start of the
      // recording and the opening.
      fade = frames
      falls_at = output.size / channels + beats[from] - frame
      while beats[from] - fade < frame or beats[to] - fade < 0 or falls_at - fade < beats[2] {
        fade -= 1
      }
    }

    while frame < beats[from] {
      left = beats[from] - frame
      for channel in 0..channels {
        here = samples[frame * channels + channel]
        if left > fade {
          output.push(here)
          continue
        }

        there = samples[(beats[to] - left) * channels + channel]
        output.push((here * F32(left) + there * F32(fade + 1 - left)) / F32(fade + 1))
      }

      frame += 1
    }

    frame = beats[to]
  }

  output + samples[frame * channels..]
}

type Few = Int where 1 <= it <= 3
type Beat = Int where 0 <= it < 8

test "any route, in blocks of any size, matches a plain player" (
  wishes: List<(Beat, Beat)>,
  channels: Few,
  block: u8,
  asked: u8,
) {
  var jumps: List<(Size, Size)> = each([(3, 1)], [])
  for (from, to) in wishes {
    landed = jumps.last().map(jump => jump.1) else 0
    if small_grid().allows(from, to) and landed < from { jumps.push((from, to)) }
  }

  var route = through(jumps, channels)
  crossfade: u8? = each(none, asked)
  if crossfade is some(frames) { route.set_crossfades(frames) }

  samples = ramp(80 * channels)
  var output = List<F32>()
  loop {
    var buffer = List.filled((Int(block) + 1) * channels, F32(-1))
    written = route.render(samples, output.size / channels, edit buffer) * channels
    expect buffer[written..].all(x => x == -1.0)
    if written == 0 { break }
    output.extend(buffer[..written])
  }

  expected = plain_render(jumps, crossfade, samples, channels)
  expect output == render_all(route, samples)
  expect output.size == expected.size
  for at, sample in output { expect (sample - expected[at]).abs() < 0.001 }
}

test "nothing is written past the end" {
  var buffer = [F32(-1); 4]
  expect through([]).render(ramp(80), each(80, 81, 1 << 56), edit buffer) == 0
  expect buffer == [F32(-1); 4]
}

test "other samples, and a buffer with part of a frame, are refused" {
  var buffer = [F32(-1); 3]
  expect through([], 2).render(ramp(80), 0, edit buffer[..2]) fails :other_recording
  expect through([], 2).render(ramp(160), 0, edit buffer) fails :partial_frame
  expect buffer == [F32(-1); 3]
}

test "a crossfade never leaves the range of the two samples" (
  a: F32,
  b: F32,
  step: u16,
  rest: u16,
) {
  if not a.is_finite() or not b.is_finite() { return }  // `Tune.analyze` refuses these.

  share = (F64(step) + 1.0) / (F64(step) + F64(rest) + 2.0)
  expect min(a, b) <= mix(a, b, share) <= max(a, b)
}
