// The few jumps that a search within limits tries first, where very many are on offer.

part of planner

// About how many jumps are on the shortlist. The work for each tick grows with this.
const shortlisted = 300

// The positions of the jumps on the shortlist. Each is the smoothest of some that add about as
// much, and the longest in each direction stay, so much the same lengths are within reach.
fn shortlist(limits: Limits, grid: Grid, jumps: [Jump]) -> List<Size> {
  claim every at in result { at < jumps.size }

  var all: List<Size> = List.filled_by(jumps.size, at => at)

  // With a single splice, each jump is only tried once.
  if jumps.size <= shortlisted or limits.most_splices() < 2 { return all }

  all.sort_by(at => frames_back(jumps[at], grid))
  var listed: List<Size> = [all[0], all[all.size - 1]]
  for part in 0..shortlisted {
    alike = all[part * all.size / shortlisted..(part + 1) * all.size / shortlisted]
    listed.push_unique(alike.min_by(at => jumps[at].difference) else panic("an empty part"))
  }

  listed
}

// The nearest lengths that a search found on each side of the wanted one. They say whether the
// shortlist was enough.
data Flanks { below: Int = Int.min_value(), above: Int = Int.max_value() }

fn Flanks.note(edit self, length: Int, wanted: Size) {
  if length < wanted { @below = max(@below, length) } else { @above = min(@above, length) }
}

// Routes on both sides, less than a tick apart, are near enough. One near route wouldn't do, since
// the wish may be for a length that a search of all the jumps named. Such a length is never flanked
// so closely, or one of the two would have been named in its place.
fn Flanks.are_close(self, tick: Size) -> Bool { @above - tick < @below }
