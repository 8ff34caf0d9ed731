// The splices that a teacher names, and what they do to the jumps on offer.

import ./grid { Flaw, Grid }
import ./likeness
import ./route { Jump }
import ./sound { Sound }

// Names a splice by the beat that it leaves and the beat that it lands on.
pub data Splice { from: Size, to: Size }

Splice is Ordered

// Which of a wish's settings is wrong, and why.
pub type BadSetting = no_plays | ban(Splice, Flaw) | approval(Splice, Flaw)

pub BadSetting is Shown {
  fn text(self) -> Text {
    match self {
      :no_plays => "most plays is 0, but the opening and ending have to be played"
      :ban(splice, flaw) => "the ban on {splice.from} to {splice.to} {flaw}"
      :approval(splice, flaw) => "the approval of {splice.from} to {splice.to} {flaw}"
    }
  }
}

// Says whether a jump is between the very two beats of one of the splices.
pub fn is_named(jump: Jump, splices: [Splice]) -> Bool {
  splices.any(splice => splice.from == jump.from and splice.to == jump.to)
}

// Returns the jumps that were found and then the approved ones, without those that are banned.
pub fn offer(
  found: [Jump],
  grid: Grid,
  sounds: [Sound],
  bans: [Splice],
  approvals: [Splice],
) -> List<Jump> fails BadSetting {
  for ban in in_order(bans) {
    if naming_flaw(ban, grid) is some(flaw) { fail :ban(ban, flaw) }
  }

  var jumps = found.filter(jump => {
    not is_named(jump, approvals) and not bans.any(ban => covers(ban, jump, grid))
  })

  for approval in in_order(approvals) {
    jump = approved_jump(approval, grid, sounds)
    if not is_named(jump, bans) { jumps.push(jump) }
  }

  jumps
}

// Every rule of a jump holds for an approved one, except the limit on difference.
fn approved_jump(splice: Splice, grid: Grid, sounds: [Sound]) -> Jump fails BadSetting {
  Splice { from, to } = splice
  if (naming_flaw(splice, grid) else grid.flaw_in(from, to)) is some(flaw) {
    fail :approval(splice, flaw)
  }

  measured = likeness.difference_around(grid, sounds, from, to)
  Jump { from, to, difference: measured else fail :approval(splice, :lacks_a_bar) }
}

// Repeated entries and their order make no difference, not even to which bad one is named.
fn in_order(splices: [Splice]) -> List<Splice> {
  var sorted = splices.sorted()
  sorted.dedup()
  sorted
}

fn naming_flaw(splice: Splice, grid: Grid) -> Flaw? {
  if grid.phrase_of(splice.from) is none { return :in_no_phrase(splice.from) }
  if grid.phrase_of(splice.to) is none { return :in_no_phrase(splice.to) }
  if splice.from == splice.to { return :onto_itself }
  none
}

// A beat later would sound as bad, so a ban covers every jump between the same two phrases.
fn covers(ban: Splice, jump: Jump, grid: Grid) -> Bool {
  grid.phrase_of(ban.from) == grid.phrase_of(jump.from)
    and grid.phrase_of(ban.to) == grid.phrase_of(jump.to)
}
