// Chooses the jumps that bring a tune near a wanted length.
//
// It follows every way through the tune at once, in order of playing time. Ways that reach the same
// beat within the same tick have nearly the same future, so only the smoothest is followed further.
// That keeps the work in proportion to the wanted length.

import ./grid { Grid }
import ./route { Jump }
import ./sound { SampleRate }

const ticks_per_second = 4

// After a jump, the music plays on for at least one eight-count, so that it never stutters.
const settling_beats = 8

// Even a perfect jump costs this much on top of its difference. So a few long repeats are preferred
// to one phrase that goes round and round.
const jump_cost = 0.1

// What it costs to miss the wanted length by a second, within the tolerance.
const miss_cost = 0.02

// Returns positions in `jumps`, in the order they're taken. They make the cheapest route that was
// found within `tolerance` of `wanted` frames, or failing that, the nearest.
pub fn choose_jumps(
  grid: Grid,
  jumps: [Jump],
  rate: SampleRate,
  wanted: Size,
  tolerance: Size,
) -> List<Size> {
  goal = Goal { wanted, tolerance, rate }
  tick = Int(rate).ceil_div(ticks_per_second)
  exits = exits_by_beat(grid, jumps, tick)

  var agenda = Agenda { beats: grid.beats.size, tick }, trail = List<Step>()
  var best = goal.rank(grid.frames, 0.0), last_step: Step? = none
  agenda.put(0, Way { time: grid.beats[0], cost: 0.0, step: none })

  while not agenda.rows.is_empty() {
    // Past the wanted length, stop once even a route with no cost couldn't do better.
    now = agenda.first_tick * tick
    if now > wanted and not goal.rank(now, 0.0).beats(best) { break }

    for beat in 0..agenda.rows[0].size {
      way = agenda.rows[0][beat] else continue
      if beat + 1 < grid.beats.size {
        onward = Way { ..way, time: way.time + grid.beats[beat + 1] - grid.beats[beat] }
        if agenda.wants(beat + 1, onward) { agenda.put(beat + 1, onward) }
      }

      for exit in exits[beat] {
        step = Step { jump: exit.jump, before: way.step }
        cost = way.cost + exit.cost
        rank = goal.rank(way.time + grid.frames - exit.landing, cost)
        if rank.beats(best) { (best, last_step) = (rank, step) }

        settled = exit.settled else continue
        onward = Way { time: way.time + grid.beats[settled] - exit.landing, cost, step: trail.size }
        if agenda.wants(settled, onward) {
          agenda.put(settled, onward)
          trail.push(step)
        }
      }
    }

    _ = agenda.rows.pop_front()
    agenda.first_tick += 1
  }

  retrace(trail, last_step)
}

data Goal { wanted: Size, tolerance: Size, rate: SampleRate }

// How good a whole route is. `excess` is the frames by which it's outside the tolerance.
data Rank { excess: Int, cost: F64 }

fn Goal.rank(self, frames: Int, cost: F64) -> Rank {
  miss = (frames - @wanted).abs()
  Rank { excess: max(miss - @tolerance, 0), cost: cost + miss_cost * F64(miss) / F64(@rate) }
}

fn Rank.beats(self, other: Rank) -> Bool {
  @excess < other.excess or (@excess == other.excess and @cost < other.cost)
}

// A jump, with the frame that it lands on, and the first beat from which another may follow.
data Exit { jump: Size, cost: F64, landing: Size, settled: Size? }

fn exits_by_beat(grid: Grid, jumps: [Jump], tick: Size) -> List<List<Exit>> {
  var exits = List.filled(grid.beats.size, List<Exit>())
  for at, jump in jumps {
    landing = grid.beats[jump.to]

    // However short the beats are, a jump has to lead to a later tick, or its way would be missed.
    beat =
      max(jump.to + settling_beats, grid.beats.partition_point(frame => frame < landing + tick))
    settled: Size? = if beat < grid.beats.size { beat } else { none }
    exits[jump.from].push(Exit {
      jump: at,
      cost: jump_cost + F64(jump.difference),
      landing,
      settled,
    })
  }

  exits
}

// One way to reach a beat: the frame at which it's due, and the last jump so far, in the trail.
data Way { time: Size, cost: F64, step: Size? }

// A jump that a way took, and where the one before it is in the trail.
data Step { jump: Size, before: Size? }

fn retrace(trail: [Step], last: Step?) -> List<Size> {
  var taken = List<Size>(), next = last
  while next is some(step) {
    taken.push(step.jump)
    next = step.before.map(at => trail[at])
  }

  taken.reversed()
}

// The ways that are yet to be followed. There's a row for each tick from `first_tick` on, which is
// either empty or has a place for each beat.
type Agenda { beats: Size, tick: Size, first_tick: Size = 0, rows: Deque<List<Way?>> = Deque() }

// Says whether a way is the smoothest so far to its beat and tick.
fn Agenda.wants(self, beat: Size, way: Way) -> Bool {
  row = @rows.get(way.time / @tick - @first_tick) else return true
  if row.is_empty() { return true }

  rival = row[beat] else return true
  way.cost < rival.cost
}

fn Agenda.put(edit self, beat: Size, way: Way) {
  row = way.time / @tick - @first_tick
  while @rows.size <= row { @rows.push_back([]) }
  @rows[row].grow_to(@beats, none)
  @rows[row][beat] = way
}
