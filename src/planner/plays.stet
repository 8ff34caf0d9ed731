// The plays search, which keeps within most plays and most splices, and may miss a route.
//
// With a limit on plays, a way's future depends on all that it has played. There are too many such
// pasts to follow. So it follows the smoothest, earliest and latest ways to reach a beat in each
// tick, and as many more as a budget allows.

part of planner

import random

// The search may follow this many walks at first, and this many more for each round of its sweep,
// which is usually a tick. So its time still grows with the wanted length, and a small tune is
// searched almost in full.
const first_budget = 250_000
const budget_per_round = 250

// The walks that reach one stop in one tick may use up one part in this many of what's left.
const budget_parts = 512

// The goal only decides when to stop. A way that can't come near it is followed all the same, since
// dropping it would change the budget for the rest, and a length might then not be found again.
fn search_plays(
  course: Course,
  goal: Goal,
  most_plays: Size,
  most_splices: Int,
) -> (Found, Flanks) {
  claim is_ranked(result.0.taken, result.0.rank, goal, course)

  unplayed = Tally { most_plays, plays: List.filled(stops_of(course.jumps).size, 0) }
  var sweep = Sweep(course, goal, :by_time, unplayed), flanks = Flanks {}, followed = 0
  if most_splices == 0 { return (sweep.trail.best_route(), flanks) }

  while sweep.next_crowd() is some((stop, crowd)) {
    var walks = take crowd
    budget = first_budget + sweep.rounds * budget_per_round - followed
    winnow(edit walks, budget / budget_parts)
    followed += walks.size

    for walk in take walks {
      for exit in course.exits[sweep.beat_at(stop)] {
        landing = sweep.stop_from(course.jumps[exit.jump].to) else panic("every landing is a stop")
        var tally = copy walk.used
        tally.jump(stop, landing)

        leap = sweep.trail.leap(walk.way, exit)
        if not tally.is_blocked {
          sweep.trail.consider(leap)
          flanks.note(leap.length, goal.wanted)
        }

        if tally.splices == most_splices { continue }
        next = sweep.stop_after(leap) else continue
        if tally.play(landing, next) { sweep.land(leap, next, tally) }
      }

      var onward = take walk
      if onward.used.play(stop, stop + 1) { sweep.play_on(stop, onward) }
    }
  }

  (sweep.trail.best_route(), flanks)
}

// What a walk has used of both limits.
data Tally {
  most_plays: Size,
  // How often the beats from each stop to the next have been played.
  plays: List<u32>,
  splices: Size = 0,
  // Walks that took the same jumps in another order have played the same beats, and share this.
  hash: u64 = 0,
  // Nothing from this stop on has had all its plays.
  free_from: Size = 0,
  // Playing straight on to the end would go over the limit.
  is_blocked: Bool = false,
}

fn Tally.jump(edit self, from: Size, to: Size) {
  @splices += 1
  @hash = @hash +% hash_of(from) -% hash_of(to)
  @is_blocked = to < @free_from
}

fn hash_of(stop: Size) -> u64 {
  var rng = random.new(u64(stop))
  u64(rng.below(Int.max_value()))
}

// Counts the beats from one stop up to another, and says whether that was within the limit.
fn Tally.play(edit self, from: Size, to: Size) -> Bool {
  for stop in from..to {
    if @plays[stop] >= @most_plays { return false }
    @plays[stop] += 1
    if @plays[stop] == @most_plays { @free_from = max(@free_from, stop + 1) }
  }

  true
}

// Keeps those worth following of the walks that reach a stop in the same tick. That's each one
// that's earlier, later or smoother than all before it, and the first `width` that have played
// different beats.
fn winnow(edit walks: List<Walk<Tally>>, width: Int) {
  claim every walk in walks {
    any other in old walks { identical(other.way, walk.way) }
  }

  walks.sort_by(walk => (walk.used.is_blocked, walk.used.splices, walk.way.cost))

  var earliest = Int.max_value(), latest = -1, smoothest = F64.infinity(), seen = Set<u64>()
  walks.retain(walk => {
    Way { time, cost, .. } = walk.way
    is_best = time < earliest or time > latest or cost < smoothest
    (earliest, latest, smoothest) = (min(earliest, time), max(latest, time), min(smoothest, cost))

    is_new = seen.size < width and seen.add(walk.used.hash)
    is_best or is_new
  })
}
