// Chooses the jumps that bring a tune near a wanted length.
//
// A *way* is the start of a route, which has reached some beat by some jumps. Its *cost* is the
// roughness of those jumps. A *tick* is a quarter of a second, and ways that reach the same beat in
// the same tick have nearly the same future. So each search follows only a few of those, which
// keeps its work in proportion to the wanted length. The searches differ in which ones they keep.
//
// This is the order in which `Tune.plan` runs them. The files that are named are in planner/.
//
// First `choose_jumps` finds the usual route, with no thought for most plays or most splices.
//
// 1. The narrow search (usual.stet) always runs. It keeps only the smoothest way, which is quick,
//    and meets most wishes.
// 2. The wide search (usual.stet) runs if the wish isn't met, since the narrow one can lose a
//    length that a route has. It keeps the earliest and the latest way too, so it's never more than
//    half a tick off a length that can be had.
// 3. The smoothing search (smoothing.stet) runs if the wish is met, since either of those can lose
//    a far smoother route. It's skipped if the tolerance is under half a tick, or if no route could
//    be a third smoother.
//
// If the wish has a limit, and the usual route misses the wish or breaks the limit, that route is
// set aside, and `choose_jumps_within` finds one that keeps the limits.
//
// 4. A search of a shortlist of the jumps (shortlist.stet) comes first, since searching thousands
//    within limits is slow. With most plays, it's the plays search (plays.stet), which counts each
//    way's plays and can't afford to follow them all. Otherwise it's the splices search
//    (splices.stet), which counts each way's splices and misses nothing.
// 5. A search of all the jumps runs if that wasn't near enough, so that a refusal can be trusted.
//    With most plays, it's the plain search (plain.stet), which misses no plain route. Otherwise
//    it's the splices search again, if the shortlist left any jump out.
//
// The rest is what they share. course.stet has what a search is given, trail.stet takes a jump and
// ranks the route, and agenda.stet is the queue of ways. sweep.stet drives the smoothing, plays and
// splices searches, and score.stet says when one way outdoes another. facts.stet is for the proofs.

part planner/usual, planner/smoothing
part planner/shortlist, planner/plays, planner/splices, planner/plain
part planner/course, planner/trail, planner/agenda, planner/sweep, planner/score, planner/facts

import ./grid { Grid }
import ./route { Jump, Route }
import ./sound { SampleRate }

// Says that `taken` has positions in `jumps`, and that each jump has settled before the next.
pub spec fn is_playable(taken: [Size], grid: Grid, jumps: [Jump], pause: Int) -> Bool {
  (every at in taken { at < jumps.size }) and every k in 1..taken.size {
    has_settled(jumps[taken[k - 1]], jumps[taken[k]].from, grid, pause)
  }
}

// Says that `beat` is at least eight beats and `pause` frames after a jump has landed.
pub spec fn has_settled(jump: Jump, beat: Int, grid: Grid, pause: Int) -> Bool {
  jump.to + 8 <= beat < grid.beats.size and grid.beats[jump.to] + pause <= grid.beats[beat]
}

// How many frames longer a tune gets by the jumps that are taken.
pub spec fn added_by(taken: [Size], grid: Grid, jumps: [Jump]) -> Int {
  taken.sum(at => if jumps.get(at) is some(jump) { route.frames_added(jump, grid) } else { 0 })
}

// Returns positions in `jumps`, in the order they're taken. They make the cheapest route that was
// found within `tolerance` of `wanted` frames, or failing that, the nearest.
pub fn choose_jumps(
  grid: Grid,
  jumps: [Jump],
  rate: SampleRate,
  wanted: Size,
  tolerance: Size,
) -> List<Size> {
  claim is_playable(result, grid, jumps, Int(rate).ceil_div(4))

  // Jumps are never taken only to end up further from the wish.
  claim (grid.frames + added_by(result, grid, jumps) - wanted).abs()
    <= max(tolerance, (grid.frames - wanted).abs())

  course = Course(grid, jumps, rate)
  goal = Goal { wanted, tolerance, rate }
  found = search_usual(course, goal)
  if found.rank.excess == 0 { smoothed(found, course, goal) } else { found.taken }
}

pub data Limits { plays: Size? = none, splices: Size? = none }

fn Limits.most_splices(self) -> Int { @splices else Int.max_value() }

pub fn Limits.are_kept_by(self, planned: Route) -> Bool {
  planned.jumps.size <= @most_splices()
    and if @plays is some(most) { planned.most_plays() <= most } else { true }
}

// The same as `choose_jumps`, for routes that keep the limits.
pub fn choose_jumps_within(
  limits: Limits,
  grid: Grid,
  jumps: [Jump],
  rate: SampleRate,
  wanted: Size,
  tolerance: Size,
) -> List<Size> {
  claim is_playable(result, grid, jumps, Int(rate).ceil_div(4))
  claim (grid.frames + added_by(result, grid, jumps) - wanted).abs()
    <= max(tolerance, (grid.frames - wanted).abs())

  goal = Goal { wanted, tolerance, rate }
  splices = limits.most_splices()

  listed = shortlist(limits, grid, jumps)
  few = listed.map(at => jumps[at])
  short = Course(grid, few, rate)
  (first, flanks) = if limits.plays is some(plays) {
    search_plays(short, goal, plays, splices)
  } else {
    search_splices(short, goal, splices, miss_by_one_jump(short, wanted, splices))
  }

  taken = first.taken.map(at => listed[at])
  prove added_by(taken, grid, jumps) == added_by(first.taken, grid, few)

  if first.rank.excess == 0 or flanks.are_close(short.tick) { return taken }
  if limits.plays is none and few.size == jumps.size { return taken }

  course = Course(grid, jumps, rate)
  miss = tolerance + first.rank.excess
  full = if limits.plays is none {
    search_splices(course, goal, splices, miss).0
  } else {
    search_plain(limits, course, goal, miss)
  }

  if full.rank.excess < first.rank.excess { full.taken } else { taken }
}
