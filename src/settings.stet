// The splices that a teacher names, and what they do to the jumps on offer.

import ./grid { Flaw, Grid }
import ./route { Jump }

// Names a splice by the beat that it leaves and the beat that it lands on.
pub data Splice { from: Size, to: Size }

Splice is Ordered

// Which of a wish's settings is wrong, and why.
pub type BadSetting = ban(Splice, Flaw)

pub BadSetting is Shown {
  fn text(self) -> Text {
    match self {
      :ban(splice, flaw) => "the ban on {splice.from} to {splice.to} {flaw}"
    }
  }
}

// Returns the jumps that were found, without those that are banned.
pub fn offer(take found: List<Jump>, grid: Grid, bans: [Splice]) -> List<Jump> fails BadSetting {
  for ban in in_order(bans) {
    if naming_flaw(ban, grid) is some(flaw) { fail :ban(ban, flaw) }
  }

  found.retain(jump => not bans.any(ban => covers(ban, jump, grid)))
  found
}

// Repeated entries and their order make no difference, not even to which bad one is named.
fn in_order(splices: [Splice]) -> List<Splice> {
  var sorted = splices.sorted()
  sorted.dedup()
  sorted
}

fn naming_flaw(splice: Splice, grid: Grid) -> Flaw? {
  if grid.phrase_of(splice.from) is none { return :in_no_phrase(splice.from) }
  if grid.phrase_of(splice.to) is none { return :in_no_phrase(splice.to) }
  if splice.from == splice.to { return :onto_itself }
  none
}

// A beat later would sound as bad, so a ban covers every jump between the same two phrases.
fn covers(ban: Splice, jump: Jump, grid: Grid) -> Bool {
  grid.phrase_of(ban.from) == grid.phrase_of(jump.from)
    and grid.phrase_of(ban.to) == grid.phrase_of(jump.to)
}
