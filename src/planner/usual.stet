// The narrow and the wide search, which know nothing of a teacher's limits.
//
// The narrow search follows only the smoothest of the ways that reach a beat in the same tick. But
// a way can lose to one that's a little later, and that one to a later one still, until the lengths
// that are left are seconds from one that was lost.
//
// So the wide search follows the earliest and the latest way in each tick. Any way that it drops
// lies between two that it keeps, less than a tick apart, and that stays so however often they're
// merged again. So it ends within half a tick of the wish, or else as near as any route does. It
// follows the smoothest way too, or it would take any number of jumps to gain a few frames.

part of planner

fn search_usual(course: Course, goal: Goal) -> Found {
  claim is_ranked(result.taken, result.rank, goal, course)

  narrow = search_lanes(course, goal, [Lane.smoothest])
  if narrow.rank.excess == 0 { return narrow }

  wide = search_lanes(course, goal, [Lane.smoothest, :earliest, :latest])
  if wide.rank.excess == 0 { return wide }

  // The wide search's routes can be rougher, which a gain too small to notice isn't worth.
  is_close = 2 * (narrow.rank.excess + goal.tolerance) < course.tick
  if not is_close and wide.rank.beats(narrow.rank) { wide } else { narrow }
}

// The goal decides when to stop, but never which ways are followed. That's why a length that was
// found for one wish is found again when it's asked for.
fn search_lanes<n>(course: Course, goal: Goal, lanes: [Lane; n]) -> Found {
  claim is_ranked(result.taken, result.rank, goal, course)

  agenda = Agenda<Leaders<n>> { width: course.grid.beats.size }
  var race = Race { lanes, trail: Trail(course, goal), agenda }
  _ = offer(edit race.agenda, race.trail.first_way(), 0, lanes, course.tick)

  while not race.agenda.rows.is_empty() and not race.trail.is_over_at(race.agenda.first_tick) {
    for beat in 0..race.agenda.rows[0].size {
      for lane in 0..n {
        // The first way to arrive leads in every lane, so if one lane is empty they all are.
        way = race.agenda.rows[0][beat].ways[lane] else break
        prove identical(race.agenda.way_at(0, beat, lane), way)
        race.follow(way, beat)
      }
    }

    race.agenda.advance()
  }

  race.trail.best_route()
}

// A search in which a way is only followed if it leads in some lane. Every beat is a stop.
type Race<n> { lanes: [Lane; n], trail: Trail, agenda: Agenda<Leaders<n>> }
  claim @is_sound()

// Plays on to the next beat, and takes each jump that leaves from this one. This and `offer` are
// inline, since calling them would take half as many instructions again.
inline fn Race.follow(edit self, way: Way, beat: Size) {
  proved require @trail.leads_to(way, beat)

  course = @trail.course
  if beat + 1 < course.grid.beats.size {
    _ = offer(edit @agenda, course.play_on(way, beat, beat + 1), beat + 1, @lanes, course.tick)
  }

  for exit in course.exits[beat] {
    invariant @is_sound() and @trail.leads_to(way, beat)

    leap = @trail.leap(way, exit)
    @trail.consider(leap)

    settled = leap.settled else continue
    onward = @trail.way_after(leap, settled)
    if offer(edit @agenda, onward, settled, @lanes, course.tick) { @trail.extend(leap) }
  }
}

// Which to keep, of the ways that reach a beat in the same tick.
type Lane = smoothest | earliest | latest

fn Lane.prefers(self, way: Way, rival: Way) -> Bool {
  match self {
    :earliest if way.time != rival.time => way.time < rival.time
    :latest if way.time != rival.time => way.time > rival.time
    else => way.cost < rival.cost
  }
}

// The best way so far in each lane.
data Leaders<n> { ways: [Way?; n] }

Leaders<n> is Cell {
  fn empty() -> Leaders<n> { Leaders { ways: [none; n] } }

  spec fn way_at(self, place: Int) -> Way? {
    if 0 <= place < n { @ways[place] } else { none }
  }
}

// Puts a way in each lane where it's the best so far, and says whether there was one.
inline fn offer<n>(
  edit agenda: Agenda<Leaders<n>>,
  way: Way,
  beat: Size,
  lanes: [Lane; n],
  tick: Size,
) -> Bool {
  claim every row: Int, stop: Int, place: Int {
    identical(agenda.way_at(row, stop, place), (old agenda).way_at(row, stop, place))
      or (result and stop == beat and identical(agenda.way_at(row, stop, place), way))
  }

  edit leaders = agenda.cell(way.time / tick, beat)
  var is_kept = false
  for at, lane in lanes {
    if leaders.ways[at] is some(rival) and not lane.prefers(way, rival) { continue }
    leaders.ways[at] = way
    is_kept = true
  }

  is_kept
}
