// Finds the places where a jump would go unnoticed.

import ./grid { Grid }
import ./route { Jump }
import ./sound { Sound }

// A bar is compared on each side of a jump.
const bar = 4

// The beats next to the jump count most.
const weights: [F32; 2 * bar] = [0.05, 0.1, 0.15, 0.2, 0.2, 0.15, 0.1, 0.05]

// Dancers stumble over a sudden change of tempo. One of about this share counts as much as an
// unrelated chord.
const unrelated_tempo: F32 = 0.15

// Returns the best jump from each phrase to each other one, if it differs by at most `limit`.
// The others between the same two phrases would change the tune's length by about as much.
pub fn find_jumps(grid: Grid, sounds: [Sound], limit: F32) -> List<Jump> {
  claim every jump in result { is_fit(jump, grid, sounds, limit) }
  claim every left in 0..grid.phrase_starts.size {
    offers_best(result, grid, sounds, limit, left, grid.phrase_starts.size)
  }

  var jumps = List<Jump>()
  for left in 0..grid.phrase_starts.size {
    for reached in 0..grid.phrase_starts.size {
      invariant every done in 0..left {
        offers_best(jumps, grid, sounds, limit, done, grid.phrase_starts.size)
      }

      if reached == left { continue }
      if best_jump(grid, sounds, limit, left, reached) is some(jump) { jumps.push(jump) }
    }
  }

  jumps
}

// Says that the marks allow a jump, and that its difference is the one between its own two bars.
pub spec fn is_measured(jump: Jump, grid: Grid, sounds: [Sound]) -> Bool {
  sounds.size < grid.beats.size
    and grid.allows(jump.from, jump.to)
    and difference_around(grid, sounds, jump.from, jump.to) is some(difference)
    and identical(jump.difference, difference)
}

pub spec fn is_fit(jump: Jump, grid: Grid, sounds: [Sound], limit: F32) -> Bool {
  is_measured(jump, grid, sounds) and jump.difference <= limit
}

// Says that wherever a fit jump leads from phrase `left` to another of the first `phrases`, `jumps`
// has one between the same two that's at least as good.
pub spec fn offers_best(
  jumps: [Jump],
  grid: Grid,
  sounds: [Sound],
  limit: F32,
  left: Int,
  phrases: Int,
) -> Bool {
  every reached in 0..phrases {
    every other: Jump {
      if reached != left
          and links(other, grid, left, reached)
          and is_fit(other, grid, sounds, limit) {
        any jump in jumps {
          links(jump, grid, left, reached) and jump.difference <= other.difference
        }
      }
    }
  }
}

spec fn links(jump: Jump, grid: Grid, left: Int, reached: Int) -> Bool {
  grid.is_in_phrase(jump.from, left) and grid.is_in_phrase(jump.to, reached)
}

fn best_jump(grid: Grid, sounds: [Sound], limit: F32, left: Size, reached: Size) -> Jump? {
  claim if result is some(jump) {
    links(jump, grid, left, reached) and is_fit(jump, grid, sounds, limit)
  }

  claim every other: Jump {
    if links(other, grid, left, reached) and is_fit(other, grid, sounds, limit) {
      result is some(jump) and jump.difference <= other.difference
    }
  }

  var best: Jump? = none
  for position in 0..grid.phrase_end(left) - grid.phrase_starts[left] {
    invariant every other: Jump {
      if other.from < grid.phrase_starts[left] + position
          and links(other, grid, left, reached)
          and is_fit(other, grid, sounds, limit) {
        best is some(jump) and jump.difference <= other.difference
      }
    }

    from = grid.phrase_starts[left] + position
    to = grid.phrase_starts[reached] + position
    if not grid.allows(from, to) { continue }

    difference = difference_around(grid, sounds, from, to) else continue
    if best is some(rival) and rival.difference <= difference { continue }
    if difference <= limit { best = Jump { from, to, difference } }
  }

  best
}

// Returns none if either beat is within a bar of an end, where there's too little to compare.
pub fn difference_around(grid: Grid, sounds: [Sound], from: Size, to: Size) -> F32? {
  require sounds.size < grid.beats.size
  claim never panics
  claim (result is not none) == (4 <= from <= sounds.size - 4 and 4 <= to <= sounds.size - 4)

  if min(from, to) < bar or max(from, to) + bar > sounds.size { return none }

  tempo_change = (frames_around(grid, from) / frames_around(grid, to)).ln() / unrelated_tempo
  var total = tempo_change * tempo_change
  for at, weight in weights {
    total += weight * sounds[from - bar + at].difference(sounds[to - bar + at])
  }

  total
}

fn frames_around(grid: Grid, beat: Size) -> F32 {
  F32(grid.beats[beat + bar] - grid.beats[beat - bar])
}
