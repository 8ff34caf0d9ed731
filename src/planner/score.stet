// Which ways to drop, in the searches that may keep any number of them in a tick.

part of planner

// What ways are compared by, where they meet in the same tick. `spent` is how much a way has used
// of whatever its search mustn't run out of, so it only gives way to others that have spent no
// more.
data Score { frames: Size, cost: F64, spent: F64 }

// Says that of the rivals that have spent no more, one is as short, one as long and one as smooth.
fn is_outdone<T>(
  score: Score,
  rivals: [T],
  score_of: fn(T) -> Score,
  except: Size? = none,
) -> Bool {
  var as_short = false, as_long = false, as_smooth = false
  for at, other in rivals {
    rival = score_of(other)
    is_fair = (rival.spent <= score.spent) & (at != except)
    as_short |= is_fair & (rival.frames <= score.frames)
    as_long |= is_fair & (rival.frames >= score.frames)
    as_smooth |= is_fair & (rival.cost <= score.cost)
  }

  as_short and as_long and as_smooth
}

// The rest stay in order, so that ties never depend on what else was there.
fn drop_outdone<T>(edit rivals: List<T>, score_of: fn(T) -> Score) {
  claim every rival in rivals {
    any other in old rivals { identical(other, rival) }
  }

  for at in reverse 0..rivals.size {
    if is_outdone(score_of(rivals[at]), rivals, score_of, except: at) { _ = rivals.remove(at) }
  }
}
