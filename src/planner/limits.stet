// Chooses among the searches for a route within a teacher's limits, and draws up the shortlist that
// they try first.

part of planner

// About how many jumps are on the shortlist. The work for each tick grows with this.
const shortlisted = 300

pub data Limits { plays: Size? = none, splices: Size? = none }

fn Limits.most_splices(self) -> Int { @splices else Int.max_value() }

pub fn Limits.are_kept_by(self, planned: Route) -> Bool {
  planned.jumps.size <= @most_splices()
    and if @plays is some(most) { planned.most_plays() <= most } else { true }
}

// The same as `choose_jumps`, for routes that keep the limits.
pub fn choose_jumps_within(
  limits: Limits,
  grid: Grid,
  jumps: [Jump],
  rate: SampleRate,
  wanted: Size,
  tolerance: Size,
) -> List<Size> {
  claim is_playable(result, grid, jumps, Int(rate).ceil_div(4))
  claim (grid.frames + added_by(result, grid, jumps) - wanted).abs()
    <= max(tolerance, (grid.frames - wanted).abs())

  course = Course(grid, jumps, rate)
  goal = Goal { wanted, tolerance, rate }

  splices = limits.most_splices()

  listed = shortlist(limits, course)
  few = listed.map(at => jumps[at])
  short = Course(grid, few, rate)
  (first, flanks) = if limits.plays is some(plays) {
    search_plays(short, goal, plays, splices)
  } else {
    search_splices(short, goal, splices, miss_by_one_jump(short, wanted, splices))
  }

  taken = first.taken.map(at => listed[at])
  prove added_by(taken, grid, jumps) == added_by(first.taken, grid, few)
  prove added_by(first.taken, grid, few) == short.added_by(first.taken)

  // Routes on both sides, less than a tick apart, are near enough. One near route wouldn't do,
  // since the wish may be for a length that a search of all the jumps named. Such a length is never
  // flanked so closely, or one of the two would have been named in its place.
  if first.rank.excess == 0 or flanks.above - course.tick < flanks.below { return taken }
  if limits.plays is none and few.size == jumps.size { return taken }

  miss = tolerance + first.rank.excess
  full = if limits.plays is none {
    search_splices(course, goal, splices, miss).0
  } else {
    search_plain(limits, course, goal, miss)
  }

  if full.rank.excess < first.rank.excess { full.taken } else { taken }
}

// The positions of the jumps that are tried first. Each is the smoothest of some that add
// about as much, and the longest in each direction stay, so much the same lengths are within reach.
fn shortlist(limits: Limits, course: Course) -> List<Size> {
  claim every at in result { at < course.jumps.size }

  jumps = course.jumps
  var all: List<Size> = List.filled_by(jumps.size, at => at)

  // With a single splice, each jump is only tried once.
  if jumps.size <= shortlisted or limits.most_splices() < 2 { return all }

  all.sort_by(at => course.frames_back(jumps[at]))
  var listed: List<Size> = [all[0], all[all.size - 1]]
  for part in 0..shortlisted {
    alike = all[part * all.size / shortlisted..(part + 1) * all.size / shortlisted]
    listed.push_unique(alike.min_by(at => jumps[at].difference) else panic("an empty part"))
  }

  listed
}

// The nearest lengths that were found on each side of the wanted one.
data Flanks { below: Int = Int.min_value(), above: Int = Int.max_value() }

fn Flanks.note(edit self, length: Int, wanted: Size) {
  if length < wanted { @below = max(@below, length) } else { @above = min(@above, length) }
}
