// Two pickup beats, and then phrases of 4, 4, 6, 4 and 4 beats.
fn uneven() -> Grid {
  Grid.new(250, List.filled_by(24, beat => beat * 10), [2, 6, 10, 16, 20])
}

test "bad marks are refused, with the one at fault" {
  expect Grid.new(30, [0, 10, 10], [0]) fails :beat_out_of_order(2)
  expect Grid.new(30, [10, 0], [0]) fails :beat_out_of_order(1)
  expect Grid.new(30, [0, 30], [0]) fails :beat_past_the_end(1)
  expect Grid.new(30, [0, 10], []) fails :no_phrases
  expect Grid.new(30, [0, 10], [1, 1]) fails :phrase_out_of_order(1)
  expect Grid.new(30, [0, 10], [0, 2]) fails :phrase_past_the_beats(1)
  expect Grid.new(0, [], [0]) fails :phrase_past_the_beats(0)
}

fn landings(grid: Grid, from: Size) -> List<Int> {
  List.filled_by(30, to => to).filter(to => grid.allows(from, to))
}

test "the middle of a phrase leads to the same place in phrases as long" {
  expect landings(uneven(), 17) == [3, 7, 17]
  expect landings(uneven(), 23) == [5, 9, 19]
  expect landings(uneven(), 11) == [11]
}

test "the start of a phrase leads to the start of any phrase" {
  expect landings(uneven(), 10) == [2, 6, 10, 16, 20]
}

test "no jump leaves before the opening is over, or after the last beat" {
  expect landings(uneven(), each(0, 1, 2, 5, 6, 24)) == []
  expect landings(uneven(), 7) == [3, 7, 17]
}

test "a tune of one phrase has no jumps" {
  expect landings(Grid.new(40, [0, 10, 20, 30], [0]), each(0..5)) == []
}
