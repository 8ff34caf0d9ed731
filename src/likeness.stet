// Finds the places where a jump would go unnoticed.

import ./grid { Grid }
import ./route { Jump }
import ./sound { Sound }

// A bar is compared on each side of a jump.
const bar = 4

// The beats next to the jump count most.
const weights: [F32; 2 * bar] = [0.05, 0.1, 0.15, 0.2, 0.2, 0.15, 0.1, 0.05]

// Dancers stumble over a sudden change of tempo. One of about this share counts as much as an
// unrelated chord.
const unrelated_tempo: F32 = 0.15

// Returns the best jump from each phrase to each other one, if it differs by at most `limit`.
// The others between the same two phrases would change the tune's length by about as much.
pub fn find_jumps(grid: Grid, sounds: [Sound], limit: F32) -> List<Jump> {
  claim every jump in result { grid.allows(jump.from, jump.to) and jump.difference <= limit }

  var jumps = List<Jump>()
  for left in 0..grid.phrase_starts.size {
    for reached in 0..grid.phrase_starts.size {
      if reached == left { continue }
      if best_jump(grid, sounds, left, reached) is some(jump) and jump.difference <= limit {
        jumps.push(jump)
      }
    }
  }

  jumps
}

fn best_jump(grid: Grid, sounds: [Sound], left: Size, reached: Size) -> Jump? {
  claim if result is some(jump) { grid.allows(jump.from, jump.to) }

  var best: Jump? = none
  for position in 0..grid.phrase_end(left) - grid.phrase_starts[left] {
    from = grid.phrase_starts[left] + position
    to = grid.phrase_starts[reached] + position
    if not grid.allows(from, to) { continue }

    difference = difference_around(grid, sounds, from, to) else continue
    if best is some(rival) and rival.difference <= difference { continue }
    best = Jump { from, to, difference }
  }

  best
}

// Returns none if either beat is within a bar of an end, where there's too little to compare.
fn difference_around(grid: Grid, sounds: [Sound], from: Size, to: Size) -> F32? {
  if min(from, to) < bar or max(from, to) + bar > sounds.size { return none }

  tempo_change = (frames_around(grid, from) / frames_around(grid, to)).ln() / unrelated_tempo
  var total = tempo_change * tempo_change
  for at, weight in weights {
    total += weight * sounds[from - bar + at].difference(sounds[to - bar + at])
  }

  total
}

fn frames_around(grid: Grid, beat: Size) -> F32 {
  F32(grid.beats[beat + bar] - grid.beats[beat - bar])
}
