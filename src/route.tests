// Four phrases of two beats. Each beat is 10 frames long, apart from beat 2, which has 3.
fn small_grid() -> Grid { Grid.new(80, [5, 15, 25, 28, 38, 48, 58, 68], [0, 2, 4, 6]) }

fn through(jumps: [(Size, Size)]) -> Route {
  Route.new(small_grid(), jumps.map(((from, to)) => Jump { from, to, difference: 0.0 }), 4)
}

test "with no jumps, the recording is one piece" {
  expect through([]).list_pieces() == [Piece { start: 0, source: 0, frames: 80, fade: 0 }]
}

test "jumps back and ahead cut the recording on their beats" {
  route = through([(6, 2), (4, 6)])

  expect route.frames() == 93
  expect route.list_jumps().map(jump => jump.to) == [2, 6]
  expect route.list_pieces() == [
    Piece { start: 0, source: 0, frames: 58, fade: 4 },
    Piece { start: 58, source: 25, frames: 13, fade: 4 },
    Piece { start: 71, source: 58, frames: 22, fade: 0 },
  ]
}

test "a fade is no longer than the beat before either end of its jump" {
  expect through([each((5, 3), (3, 5))]).pieces[0].fade == 3
}
