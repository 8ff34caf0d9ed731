// The search for a route within a teacher's limits.
//
// Like the planner's second search, it follows the smoothest, earliest and latest ways to reach a
// beat in each tick. But a way only gives up its place to one with no more splices. So any way that
// it drops lies between two that it keeps, which can go wherever that one could.
//
// That's many more ways, so they only stop at the beats where a jump leaves or lands.

part of planner

pub data Limits { splices: Size? = none }

fn Limits.allow_splices(self, splices: Int) -> Bool {
  if @splices is some(most) { splices <= most } else { true }
}

pub fn Limits.are_kept_by(self, planned: Route) -> Bool { @allow_splices(planned.jumps.size) }

// The same as `choose_jumps`, for routes that keep the limits. Here too the goal only decides when
// to stop, so a length that was found for one wish is found again when it's asked for.
pub fn choose_jumps_within(
  limits: Limits,
  grid: Grid,
  jumps: [Jump],
  rate: SampleRate,
  wanted: Size,
  tolerance: Size,
) -> List<Size> {
  claim is_playable(result, grid, jumps, Int(rate).ceil_div(4))
  claim (grid.frames + added_by(result, grid, jumps) - wanted).abs()
    <= max(tolerance, (grid.frames - wanted).abs())

  goal = Goal { wanted, tolerance, rate }
  tick = Int(rate).ceil_div(ticks_per_second)
  exits = exits_by_beat(grid, jumps, tick)
  stops = stops_of(jumps)

  var waiting = Waiting { stops: stops.size, tick }, trail = List<Step>()
  var best = goal.rank(grid.frames, 0.0), last_step: Step? = none
  waiting.add(0, Walk {
    way: Way { time: grid.beats[stops[0]], cost: 0.0, step: none },
    splices: 0,
  })

  while not waiting.rows.is_empty() and not goal.is_over(waiting.first_tick * tick, best) {
    for stop, beat in stops {
      var walks = waiting.remove(stop)
      walks.retain(walk => limits.allow_splices(walk.splices + 1))
      winnow(edit walks)

      for walk in take walks {
        way = walk.way
        for exit in exits[beat] {
          step = step_after(way, exit, trail)
          cost = way.cost + exit.cost
          rank = goal.rank(way.time + grid.frames - exit.landing, cost)
          if rank.beats(best) { (best, last_step) = (rank, step) }

          next = stop_from(exit.settled else continue, stops)
          if next == stops.size { continue }

          time = way.time + grid.beats[stops[next]] - exit.landing
          waiting.add(next, Walk {
            way: Way { time, cost, step: trail.size },
            splices: walk.splices + 1,
          })

          trail.push(step)
        }

        if stop + 1 < stops.size {
          time = way.time + grid.beats[stops[stop + 1]] - grid.beats[beat]
          waiting.add(stop + 1, Walk { ..walk, way: Way { ..way, time } })
        }
      }
    }

    waiting.advance()
  }

  retrace(trail, last_step)
}

// The first beat, and each one where a jump leaves or lands, in order.
fn stops_of(jumps: [Jump]) -> List<Size> {
  var stops: List<Size> = [0]
  for jump in jumps { stops.extend([jump.from, jump.to]) }
  stops.sort()
  stops.dedup()
  stops
}

// The position of the first stop that isn't before this beat.
fn stop_from(beat: Size, stops: [Size]) -> Size { stops.partition_point(stop => stop < beat) }

// A way, and what it has used of the limits.
data Walk { way: Way, splices: Size }

// Keeps those worth following, of the walks that reach a stop in the same tick.
fn winnow(edit walks: List<Walk>) {
  walks.sort_by(walk => (walk.splices, walk.way.cost))

  var earliest = Int.max_value(), latest = -1, smoothest = F64.infinity()
  walks.retain(walk => {
    Way { time, cost, .. } = walk.way
    is_best = time < earliest or time > latest or cost < smoothest
    (earliest, latest, smoothest) = (min(earliest, time), max(latest, time), min(smoothest, cost))
    is_best
  })
}

// The walks that are yet to be followed. There's a row for each tick from `first_tick` on, which is
// either empty or has a list for each stop.
type Waiting {
  stops: Size,
  tick: Size,
  first_tick: Size = 0,
  rows: Deque<List<List<Walk>>> = Deque(),
}

fn Waiting.add(edit self, stop: Size, take walk: Walk) {
  ticks_ahead = walk.way.time / @tick - @first_tick
  while @rows.size <= ticks_ahead { @rows.push_back([]) }
  edit row = @rows[ticks_ahead]
  if row.is_empty() { row = List.filled(@stops, []) }
  row[stop].push(walk)
}

// Takes out the walks that reach a stop in the first tick.
fn Waiting.remove(edit self, stop: Size) -> List<Walk> {
  if @rows[0].is_empty() { [] } else { replace(edit @rows[0][stop], []) }
}

fn Waiting.advance(edit self) {
  _ = @rows.pop_front()
  @first_tick += 1
}
