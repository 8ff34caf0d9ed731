// The search for a route within a teacher's limits.
//
// Like the planner's second search, it follows the smoothest, earliest and latest ways to reach a
// beat in each tick. But a way only gives up its place to one with no more splices. So any way that
// it drops lies between two that it keeps, which can go wherever that one could.
//
// That isn't so with a limit on plays, where a way's future depends on all that it has played.
// There are too many such pasts to follow, so the search follows as many more as a budget allows,
// and may miss a route.
//
// If there
// are very many jumps, it first tries only a shortlist of them. Where that isn't near enough, a
// second search has them all. With a limit on plays, that one is the search for plain routes.

part of planner

import random

// With a limit on plays, the search may follow this many walks at first, and this many more for
// each tick. So its time still grows with the wanted length, and a small tune is searched almost in
// full.
const first_budget = 250_000
const budget_per_tick = 250

// The walks that reach one stop in one tick may use up one part in this many of what's left.
const budget_parts = 512

// About how many jumps are on the shortlist. The work for each tick grows with this.
const shortlisted = 300

pub data Limits { plays: Size? = none, splices: Size? = none }

fn Limits.allow_splices(self, splices: Int) -> Bool {
  if @splices is some(most) { splices <= most } else { true }
}

pub fn Limits.are_kept_by(self, planned: Route) -> Bool {
  @allow_splices(planned.jumps.size)
    and if @plays is some(most) { planned.most_plays() <= most } else { true }
}

// The same as `choose_jumps`, for routes that keep the limits.
pub fn choose_jumps_within(
  limits: Limits,
  grid: Grid,
  jumps: [Jump],
  rate: SampleRate,
  wanted: Size,
  tolerance: Size,
) -> List<Size> {
  claim is_playable(result, grid, jumps, Int(rate).ceil_div(4))
  claim (grid.frames + added_by(result, grid, jumps) - wanted).abs()
    <= max(tolerance, (grid.frames - wanted).abs())

  course = Course(grid, jumps, rate)
  goal = Goal { wanted, tolerance, rate }

  listed = shortlist(limits, course)
  few = listed.map(at => jumps[at])
  short = Course(grid, few, rate)
  (first, flanks) = search_within(limits, short, goal, miss_by_one_jump(limits, short, wanted))
  taken = first.taken.map(at => listed[at])

  // Routes on both sides, less than a tick apart, are near enough. One near route wouldn't do,
  // since the wish may be for a length that the second search named. Such a length is never flanked
  // so closely, or one of the two would have been named in its place.
  if first.rank.excess == 0 or flanks.above - course.tick < flanks.below { return taken }
  if limits.plays is none and few.size == jumps.size { return taken }

  miss = tolerance + first.rank.excess
  second = if limits.plays is none {
    search_within(limits, course, goal, miss).0
  } else {
    search_plain(limits, course, goal, miss)
  }

  if second.rank.excess < first.rank.excess { second.taken } else { taken }
}

// The positions of the jumps that the first search tries. Each is the smoothest of some that add
// about as much, and the longest in each direction stay, so much the same lengths are within reach.
fn shortlist(limits: Limits, course: Course) -> List<Size> {
  claim every at in result { at < course.jumps.size }

  jumps = course.jumps
  var all: List<Size> = List.filled_by(jumps.size, at => at)

  // With a single splice, each jump is only tried once.
  if jumps.size <= shortlisted or not limits.allow_splices(2) { return all }

  all.sort_by(at => course.frames_back(jumps[at]))
  var listed: List<Size> = [all[0], all[all.size - 1]]
  for part in 0..shortlisted {
    alike = all[part * all.size / shortlisted..(part + 1) * all.size / shortlisted]
    listed.push_unique(alike.min_by(at => jumps[at].difference) else panic("an empty part"))
  }

  listed
}

// The nearest lengths that were found on each side of the wanted one.
data Flanks { below: Int = Int.min_value(), above: Int = Int.max_value() }

fn Flanks.note(edit self, length: Int, wanted: Size) {
  if length < wanted { @below = max(@below, length) } else { @above = min(@above, length) }
}

// How near the wish can be met by going round and round one repeat, if plays aren't limited.
fn miss_by_one_jump(limits: Limits, course: Course, wanted: Size) -> Int {
  grid = course.grid
  lacking = max(wanted - grid.frames, 0)
  var miss = (wanted - grid.frames).abs()
  for jump in course.jumps {
    added = course.frames_back(jump)
    if jump.to + settling_beats > jump.from or added < course.tick { continue }

    times = min((lacking + added / 2) / added, limits.splices else Int.max_value())
    miss = min(miss, (grid.frames + times * added - wanted).abs())
  }

  miss
}

// The length that routes have to reach, and the most that one splice can add, in whole ticks.
data Reach { tick: Size, needed: Int, stride: Int }

// The fewest splices that it could take to get there, from a route of this many frames.
fn Reach.splices_from(self, length: Int) -> Int { (@needed - length / @tick).ceil_div(@stride) }

// Some route within the limit on splices misses by no more than `miss` frames, so a way that has
// too few splices left to do as well is dropped. Apart from that, the goal only decides when to
// stop. A dropped way could only have displaced others that are dropped, so a length that was found
// for one wish is found again when it's asked for.
//
// The look for a smoother route passes a `ceiling`, which limits cost in place of splices.
fn search_within(
  limits: Limits,
  course: Course,
  goal: Goal,
  miss: Int,
  ceiling: Ceiling? = none,
) -> (Found, Flanks) {
  claim is_ranked(result.0.taken, result.0.rank, goal, course)

  tick = course.tick
  var reach = Reach { tick, needed: 0, stride: 1 }

  // With a limit on plays nothing is dropped, since all the ways share one budget.
  if limits.plays is none {
    reach.needed = (goal.wanted - max(miss, max(goal.tolerance, tick))) / tick
    for jump in course.jumps {
      reach.stride = max(reach.stride, course.frames_back(jump).ceil_div(tick))
    }
  }

  stops = stops_of(course.jumps).size
  nothing = Spending {
    splices: 0,
    tally: limits.plays.map(most => Tally { most, plays: List.filled(stops, 0) }),
  }

  var sweep = Sweep(course, goal, if limits.plays is none { :by_length } else { :by_time }, nothing)
  var flanks = Flanks {}, followed = 0
  while sweep.next_crowd() is some((stop, crowd)) {
    var walks = take crowd
    walks.retain(walk => limits.allow_splices(walk.used.splices + 1))
    if limits.plays is none {
      drop_outdone(edit walks, walk => walk_score(walk, is_cost_limited: ceiling is not none))
    } else {
      winnow(edit walks, (first_budget + sweep.rounds * budget_per_tick - followed) / budget_parts)
    }

    followed += walks.size
    for walk in take walks {
      for exit in course.exits[sweep.beat_at(stop)] {
        var tally = copy walk.used.tally
        landing = sweep.stop_from(course.jumps[exit.jump].to) else panic("a landing is a stop")
        if edit tally is some(counts) { counts.jump(stop, landing) }

        leap = sweep.trail.leap(walk.way, exit)
        if not is_blocked(tally) {
          flanks.note(leap.length, goal.wanted)
          sweep.trail.consider(leap)
        }

        splices = walk.used.splices + 1
        if not limits.allow_splices(splices + max(1, reach.splices_from(leap.length))) { continue }
        if ceiling is some(most) and most.rules_out(leap.length, leap.cost) { continue }

        next = sweep.stop_after(leap) else continue
        if play(edit tally, landing, next) { sweep.land(leap, next, Spending { splices, tally }) }
      }

      var onward = take walk
      if play(edit onward.used.tally, stop, stop + 1) { sweep.play_on(stop, onward) }
    }
  }

  (sweep.trail.best_route(), flanks)
}

// What a walk has used of the limits. It only has a tally if plays are limited.
data Spending { splices: Size, tally: Tally? }

fn walk_score(walk: Walk<Spending>, is_cost_limited: Bool) -> Score {
  spent = if is_cost_limited { walk.way.cost } else { F64(walk.used.splices) }
  Score { frames: walk.way.time, cost: walk.way.cost, spent }
}

// What ways are compared by, where they meet in the same tick. `spent` is how much they've used of
// what's limited, which is splices or else cost.
data Score { frames: Size, cost: F64, spent: F64 }

// Says that of the rivals that have spent no more, one is as short, one as long and one as smooth.
fn is_outdone<T>(
  score: Score,
  rivals: [T],
  score_of: fn(T) -> Score,
  except: Size? = none,
) -> Bool {
  var as_short = false, as_long = false, as_smooth = false
  for at, other in rivals {
    rival = score_of(other)
    is_fair = (rival.spent <= score.spent) & (at != except)
    as_short |= is_fair & (rival.frames <= score.frames)
    as_long |= is_fair & (rival.frames >= score.frames)
    as_smooth |= is_fair & (rival.cost <= score.cost)
  }

  as_short and as_long and as_smooth
}

// The rest stay in order, so that ties never depend on what else was there.
fn drop_outdone<T>(edit rivals: List<T>, score_of: fn(T) -> Score) {
  claim every rival in rivals {
    any other in old rivals { identical(other, rival) }
  }

  for at in reverse 0..rivals.size {
    if is_outdone(score_of(rivals[at]), rivals, score_of, except: at) { _ = rivals.remove(at) }
  }
}

data Tally {
  most: Size,
  // How often the beats from each stop to the next have been played.
  plays: List<u32>,
  // Walks that took the same jumps in another order have played the same beats, and share this.
  hash: u64 = 0,
  // Nothing from this stop on has had all its plays.
  free_from: Size = 0,
  // Playing straight on to the end would go over the limit.
  is_blocked: Bool = false,
}

fn Tally.jump(edit self, from: Size, to: Size) {
  @hash = @hash +% hash_of(from) -% hash_of(to)
  @is_blocked = to < @free_from
}

fn hash_of(stop: Size) -> u64 {
  var rng = random.new(u64(stop))
  u64(rng.below(Int.max_value()))
}

// Counts the beats from one stop up to another, and says whether that was within the limit.
fn play(edit tally: Tally?, from: Size, to: Size) -> Bool {
  edit counts = tally else return true
  for stop in from..to {
    if counts.plays[stop] >= counts.most { return false }
    counts.plays[stop] += 1
    if counts.plays[stop] == counts.most { counts.free_from = max(counts.free_from, stop + 1) }
  }

  true
}

fn is_blocked(tally: Tally?) -> Bool { tally is some(counts) and counts.is_blocked }

// With a limit on plays, keeps those worth following of the walks that reach a stop in the same
// tick. That's each one that beats all before it in some lane, and the first `width` that have
// played different beats.
fn winnow(edit walks: List<Walk<Spending>>, width: Int) {
  claim every walk in walks {
    any other in old walks { identical(other.way, walk.way) }
  }

  walks.sort_by(walk => (is_blocked(walk.used.tally), walk.used.splices, walk.way.cost))

  var earliest = Int.max_value(), latest = -1, smoothest = F64.infinity(), seen = Set<u64>()
  walks.retain(walk => {
    Way { time, cost, .. } = walk.way
    is_best = time < earliest or time > latest or cost < smoothest
    (earliest, latest, smoothest) = (min(earliest, time), max(latest, time), min(smoothest, cost))

    is_new = walk.used.tally is some(tally) and seen.size < width and seen.add(tally.hash)
    is_best or is_new
  })
}
