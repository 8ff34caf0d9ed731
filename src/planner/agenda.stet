// The queue in which ways wait to be followed, in order of playing time.

part of planner

// What a search keeps of the ways that reach one stop in one tick.
trait Cell: Owned + Copy {
  empty() -> Self
  spec way_at(self, place: Int) -> Way?
}

// There's a row for each tick from `first_tick` on, which is either empty or has a cell for each
// stop.
type Agenda<Kept: Cell> {
  // How many stops there are, which are the beats at which ways wait.
  width: Size,
  first_tick: Size = 0,
  rows: Deque<List<Kept>> = Deque(),
}

// A stop's cell in a tick. It's inline because the searches spend much of their time here.
inline fn Agenda.cell(edit self, tick: Int, stop: Size) -> edit Kept {
  ahead = tick - @first_tick
  while @rows.size <= ahead { @rows.push_back([]) }
  edit row = @rows[ahead]
  if row.is_empty() { row = List.filled(@width, Kept.empty()) }
  row[stop]
}

fn Agenda.advance(edit self) {
  claim every row: Int, stop: Int, place: Int {
    if @way_at(row, stop, place) is some(way) {
      identical((old self).way_at(row + 1, stop, place), way)
    }
  }

  _ = @rows.pop_front()
  @first_tick += 1
}
