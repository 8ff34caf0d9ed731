// The splices that a teacher names, and what they do to the jumps on offer.

import ./grid { Flaw, Grid }
import ./likeness
import ./route { Jump }
import ./sound { Sound }

// Names a splice by the beat that it leaves and the beat that it lands on.
pub data Splice { from: Size, to: Size }

Splice is Ordered

// Which of a wish's settings is wrong, and why.
pub type BadSetting =
  | no_plays
  | ban(Splice, Flaw)
  | approval(Splice, Flaw)
  // The frames that were asked for, and the frames in a second.
  | long_crossfade(Size, Size)

pub BadSetting is Shown {
  fn text(self) -> Text {
    match self {
      :no_plays => "most plays is 0, but the opening and ending have to be played"
      :ban(splice, flaw) => "the ban on {splice.from} to {splice.to} {flaw}"
      :approval(splice, flaw) => "the approval of {splice.from} to {splice.to} {flaw}"
      :long_crossfade(frames, most) =>
        "the crossfade is {frames} frames, but may be at most a second, which is {most}"
    }
  }
}

pub spec fn names(splices: [Splice], jump: Jump) -> Bool {
  any splice in splices { splice.from == jump.from and splice.to == jump.to }
}

// Says that a ban names a jump's very two beats, or else its two phrases if it isn't approved.
pub spec fn is_banned(jump: Jump, grid: Grid, bans: [Splice], approvals: [Splice]) -> Bool {
  names(bans, jump)
    or (not names(approvals, jump) and any ban in bans {
      share_a_phrase(ban.from, jump.from, grid) and share_a_phrase(ban.to, jump.to, grid)
    })
}

spec fn share_a_phrase(beat: Int, other: Int, grid: Grid) -> Bool {
  any phrase in 0..grid.phrase_starts.size {
    grid.is_in_phrase(beat, phrase) and grid.is_in_phrase(other, phrase)
  }
}

pub spec fn joins(jumps: [Jump], from: Int, to: Int) -> Bool {
  any jump in jumps { jump.from == from and jump.to == to }
}

pub spec fn is_good_ban(ban: Splice, grid: Grid) -> Bool {
  ban.from != ban.to
    and grid.phrase_starts[0] <= min(ban.from, ban.to)
    and max(ban.from, ban.to) < grid.beats.size
}

pub spec fn is_good_approval(approval: Splice, grid: Grid) -> Bool {
  approval.from != approval.to
    and grid.keeps_count(approval.from, approval.to)
    and grid.spares_both_ends(approval.from, approval.to)
    and min(approval.from, approval.to) >= 4
    and max(approval.from, approval.to) + 4 < grid.beats.size
}

// Says whether a jump is between the very two beats of one of the splices.
pub fn is_named(jump: Jump, splices: [Splice]) -> Bool {
  claim result == names(splices, jump)

  splices.any(splice => splice.from == jump.from and splice.to == jump.to)
}

// Returns the jumps that were found and then the approved ones, without those that are banned.
pub fn offer(
  found: [Jump],
  grid: Grid,
  sounds: [Sound],
  bans: [Splice],
  approvals: [Splice],
) -> List<Jump> fails BadSetting {
  proved require sounds.size == grid.beats.size - 1
  proved require every jump in found { likeness.is_measured(jump, grid, sounds) }
  claim succeeds
    == ((every ban in bans { is_good_ban(ban, grid) })
      and every approval in approvals { is_good_approval(approval, grid) })
  claim if succeeds {
    every jump in result {
      likeness.is_measured(jump, grid, sounds)
        and not is_banned(jump, grid, bans, approvals)
        and (names(approvals, jump) or any other in found { identical(other, jump) })
    }
  }

  // Nothing but a ban removes a jump.
  claim if succeeds {
    every jump in found {
      is_banned(jump, grid, bans, approvals) or joins(result, jump.from, jump.to)
    }
  }

  claim if succeeds {
    every approval in approvals {
      bans.has(approval) or joins(result, approval.from, approval.to)
    }
  }

  for ban in in_order(bans) {
    if naming_flaw(ban, grid) is some(flaw) { fail :ban(ban, flaw) }
  }

  var jumps = found.filter(jump => {
    not is_named(jump, approvals) and not bans.any(ban => covers(ban, jump, grid))
  })

  for approval in in_order(approvals) {
    jump = approved_jump(approval, grid, sounds)
    if not is_named(jump, bans) { jumps.push(jump) }
  }

  jumps
}

// Every rule of a jump holds for an approved one, except the limit on difference.
fn approved_jump(splice: Splice, grid: Grid, sounds: [Sound]) -> Jump fails BadSetting {
  proved require sounds.size == grid.beats.size - 1
  claim succeeds == is_good_approval(splice, grid)
  claim if succeeds {
    result.from == splice.from
      and result.to == splice.to
      and likeness.is_measured(result, grid, sounds)
  }

  Splice { from, to } = splice
  if (naming_flaw(splice, grid) else grid.flaw_in(from, to)) is some(flaw) {
    fail :approval(splice, flaw)
  }

  measured = likeness.difference_around(grid, sounds, from, to)
  Jump { from, to, difference: measured else fail :approval(splice, :lacks_a_bar) }
}

// Repeated entries and their order make no difference, not even to which bad one is named.
fn in_order(splices: [Splice]) -> List<Splice> {
  claim every splice in splices { result.has(splice) }
  claim every splice in result { splices.has(splice) }

  var sorted = splices.sorted()
  sorted.dedup()
  sorted
}

fn naming_flaw(splice: Splice, grid: Grid) -> Flaw? {
  claim (result is none) == is_good_ban(splice, grid)

  if grid.phrase_of(splice.from) is none { return :in_no_phrase(splice.from) }
  if grid.phrase_of(splice.to) is none { return :in_no_phrase(splice.to) }
  if splice.from == splice.to { return :onto_itself }
  none
}

// A beat later would sound as bad, so a ban covers every jump between the same two phrases.
fn covers(ban: Splice, jump: Jump, grid: Grid) -> Bool {
  grid.phrase_of(ban.from) == grid.phrase_of(jump.from)
    and grid.phrase_of(ban.to) == grid.phrase_of(jump.to)
}
