// The sweep through the ticks that the smoothing, plays and splices searches all make. Each
// decides for itself what a way carries, and which ways are worth following.
//
// They follow many more ways than the wide search does, so theirs only stop at the beats where a
// jump leaves or lands.

part of planner

// A way, and what it has used of whatever its search limits.
data Walk<Used> { way: Way, used: Used }

// All the walks that reach a stop in one tick.
data Crowd<Used> { walks: List<Walk<Used>> }

Crowd<Used: Owned + Copy> is Cell {
  fn empty() -> Crowd<Used> { Crowd { walks: [] } }

  spec fn way_at(self, place: Int) -> Way? {
    if 0 <= place < @walks.size { @walks[place].way } else { none }
  }
}

type Sweep<Used: Owned + Copy> {
  trail: Trail,
  agenda: Agenda<Crowd<Used>>,
  // The beats at which walks wait, in order.
  stops: List<Size>,
  // How many frames each stop's ticks are ahead of the playing time.
  leads: List<Int>,
  // How many times it has been through the stops, and where it is in the current round.
  rounds: Size = 0,
  next_stop: Size = 0,
}
  claim @stops.is_sorted() and @agenda.is_sound(@stops, @trail)

// Which of the walks that reach a stop meet there: those that are due in the same tick, or those
// whose routes would end in the same tick.
type Meeting = by_time | by_length

// Starts with one walk, from the top of the tune, which has used nothing.
fn Sweep.new(course: Course, goal: Goal, meeting: Meeting, take nothing: Used) -> Sweep<Used> {
  stops = stops_of(course.jumps)
  leads = stops.map(beat => match meeting {
    :by_time => 0
    :by_length => (course.grid.frames - course.grid.beats[beat]) % course.tick
  })

  agenda = Agenda<Crowd<Used>> { width: stops.size }
  var sweep = Sweep { trail: Trail(course, goal), agenda, stops, leads }
  sweep.add(0, Walk { way: sweep.trail.first_way(), used: nothing })
  sweep
}

// The first beat, and each one where a jump leaves or lands, in order.
fn stops_of(jumps: [Jump]) -> List<Size> {
  claim result.size > 0 and result[0] == 0 and result.is_sorted()

  var stops: List<Size> = [0]
  for jump in jumps { stops.extend([jump.from, jump.to]) }
  stops.sort()
  stops.dedup()
  stops
}

// Takes out the next walks that meet, and returns them with their stop. Returns none when the
// search is over.
fn Sweep.next_crowd(edit self) -> (Size, List<Walk<Used>>)? {
  claim if result is some((stop, walks)) { @brings_all(walks, stop) }

  while @next_stop > 0 or not @is_over() {
    edit row = @agenda.rows[0]
    for stop in @next_stop..row.size {
      if row[stop].walks.is_empty() { continue }
      @next_stop = stop + 1
      return (stop, replace(edit row[stop].walks, []))
    }

    // Where beats are very short, a jump back can lead to the same row, which is then swept again.
    if row.all(crowd => crowd.walks.is_empty()) { @agenda.advance() }
    (@rounds, @next_stop) = (@rounds + 1, 0)
  }

  none
}

// A row's ways may be due up to a tick early, and it takes another tick to see the nearest routes
// on both sides of the wanted length.
fn Sweep.is_over(self) -> Bool {
  @agenda.rows.is_empty() or @trail.is_over_at(@agenda.first_tick - 2)
}

fn Sweep.beat_at(self, stop: Size) -> Size { @stops[stop] }

// The first stop that isn't before this beat, if there is one.
fn Sweep.stop_from(self, beat: Size) -> Size? {
  stop = @stops.partition_point(other => other < beat)
  if stop < @stops.size { stop } else { none }
}

// The first stop from which a leap may be followed by another, if there is one.
fn Sweep.stop_after(self, leap: Leap) -> Size? { @stop_from(try leap.settled) }

// Follows a leap to that stop.
fn Sweep.land(edit self, leap: Leap, stop: Size, take used: Used) {
  proved require @trail.admits(leap) and @stop_after(leap) == stop

  way = @trail.way_after(leap, @beat_at(stop))
  @trail.extend(leap)
  @add(stop, Walk { way, used })
}

// Follows a walk from one stop to the next, if there is one.
fn Sweep.play_on(edit self, stop: Size, take walk: Walk<Used>) {
  proved require @brings(walk.way, stop)

  if stop + 1 == @stops.size { return }
  way = @trail.course.play_on(walk.way, @beat_at(stop), @beat_at(stop + 1))
  @add(stop + 1, Walk { way, used: walk.used })
}

fn Sweep.add(edit self, stop: Size, take walk: Walk<Used>) {
  proved require @brings(walk.way, stop)

  @agenda.cell((walk.way.time + @leads[stop]) / @trail.course.tick, stop).walks.push(walk)
}
