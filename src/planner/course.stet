// What every search is given, which is a course and a goal, and what it gives back.

part of planner

const ticks_per_second = 4

// After a jump, the music plays on for at least one eight-count, so that it never stutters.
const settling_beats = 8

// Even a perfect jump costs this much on top of its difference. So a few long repeats are preferred
// to one phrase that goes round and round.
const jump_cost = 0.1

// What it costs to miss the wanted length by a second, within the tolerance.
const miss_cost = 0.02

// A recording's beats, and the jumps that a search may take between them.
type Course {
  grid: read Grid,
  jumps: [Jump],
  // The frames in a tick.
  tick: Size,
  // The jumps that leave from each beat.
  exits: List<List<Exit>>,
}
  claim @exits.size == @grid.beats.size
  claim every beat, leaving in @exits {
    every exit in leaving { @is_exit(exit, beat) }
  }

// A jump, with the frame that it lands on, and the first beat from which another may follow.
data Exit { jump: Size, cost: F64, landing: Size, settled: Size? }

fn Course.new(grid: Grid, jumps: [Jump], rate: SampleRate) -> Course {
  claim result.grid == grid and identical(result.jumps, jumps)
  claim result.tick == Int(rate).ceil_div(4)

  tick = Int(rate).ceil_div(ticks_per_second)
  var exits = List.filled(grid.beats.size, List<Exit>())
  for at, jump in jumps {
    landing = grid.beats[jump.to]

    // However short the beats are, a jump has to lead to a later tick, or its way would be missed.
    beat =
      max(jump.to + settling_beats, grid.beats.partition_point(frame => frame < landing + tick))
    settled: Size? = if beat < grid.beats.size { beat } else { none }
    exits[jump.from].push(Exit { jump: at, cost: cost_of(jump), landing, settled })
  }

  Course { grid, jumps, tick, exits }
}

// How many frames longer a jump makes the tune. It's negative for a jump ahead.
fn frames_back(jump: Jump, grid: Grid) -> Int { grid.beats[jump.from] - grid.beats[jump.to] }

fn cost_of(jump: Jump) -> F64 { jump_cost + F64(jump.difference) }

data Goal { wanted: Size, tolerance: Size, rate: SampleRate }

// How good a whole route is. `excess` is the frames by which it's outside the tolerance.
data Rank { excess: Int, cost: F64 }

fn Goal.rank(self, frames: Int, cost: F64) -> Rank {
  miss = (frames - @wanted).abs()
  Rank { excess: max(miss - @tolerance, 0), cost: cost + miss_cost * F64(miss) / F64(@rate) }
}

fn Rank.beats(self, other: Rank) -> Bool {
  @excess < other.excess or (@excess == other.excess and @cost < other.cost)
}

// The best route that a search found, as positions in the course's jumps.
data Found { taken: List<Size>, rank: Rank }
