// Two pickup beats, and then phrases of 8, 8, 12, 8 and 8 beats.
fn uneven() -> Grid {
  Grid.new(460, List.filled_by(46, beat => beat * 10), [2, 10, 18, 30, 38])
}

fn splices(pairs: [(Size, Size)]) -> List<Splice> { pairs.map(((from, to)) => Splice { from, to }) }

fn offered(bans: [(Size, Size)], approvals: [(Size, Size)] = []) -> List<(Size, Size)> {
  pairs: List<(Size, Size)> = [(12, 32), (32, 12), (30, 18), (40, 12)]
  found = pairs.map(((from, to)) => Jump { from, to, difference: 0.2 })
  sounds = sound.describe_beats(List.filled(460, F32(0)), 1, 40, uneven())
  jumps = offer(found, uneven(), sounds, splices(bans), splices(approvals))
  jumps.map(jump => (jump.from, jump.to))
}

test "a ban rules out the jump between its two phrases, whichever of their beats it names" {
  expect offered([(each(30..38), each(10..18))]) == [(12, 32), (30, 18), (40, 12)]
}

test "a ban on other phrases, or within one, rules out nothing" {
  expect offered([each((29, 12), (32, 9), (12, 40), (32, 33))]) == offered([])
}

test "a ban has to name two different beats that are in phrases" {
  expect offered([(1, 12)]) fails :ban(Splice { from: 1, to: 12 }, :in_no_phrase(1))
  expect offered([(12, 46)]) fails :ban(Splice { from: 12, to: 46 }, :in_no_phrase(46))
  expect offered([(12, 12)]) fails :ban(Splice { from: 12, to: 12 }, :onto_itself)
  expect offered([(2, 45)]) succeeds
}

test "the same bad ban is named in any order" {
  expect offered(each([(12, 12), (50, 3)], [(50, 3), (12, 12)])) fails :ban(_, :onto_itself)
}

test "an approved splice is offered once, beside the jump that was found" {
  approvals: List<(Size, Size)> = each([(33, 13), (40, 12)], [(40, 12), (33, 13), (40, 12)])
  expect offered([], approvals) == [(12, 32), (32, 12), (30, 18), (33, 13), (40, 12)]
}

test "a ban removes an approved splice only by naming its very two beats" {
  expect offered([(32, 12)], [(33, 13)]) == [(12, 32), (30, 18), (40, 12), (33, 13)]
  expect offered([(33, 13)], [(32, 12)]) == [(12, 32), (30, 18), (40, 12), (32, 12)]
  expect offered([(33, 13)], [(33, 13)]) == [(12, 32), (30, 18), (40, 12)]
  expect offered([(32, 12)], [(32, 12)]) == [(12, 32), (30, 18), (40, 12)]
}

test "an approval that breaks another rule of a jump is refused, even if it's banned" {
  expect offered(each([], [(32, 13)]), [(32, 13)]) fails :approval(_, :breaks_count)
  expect offered([], [(33, 13), (20, 12)]) fails :approval(
    Splice { from: 20, to: 12 },
    :breaks_phrase,
  )
  expect offered([], [each((4, 12), (10, 30), (31, 39))]) fails :approval(
    _, :breaks_opening_or_ending,
  )
  expect offered([], [each((11, 3), (42, 14))]) fails :approval(_, :lacks_a_bar)
  expect offered([], [(11, 31), (18, 38), (12, 4), (41, 13)]) succeeds
}

test "an approval has to name two different beats that are in phrases" {
  expect offered([], [(12, 1)]) fails :approval(Splice { from: 12, to: 1 }, :in_no_phrase(1))
  expect offered([], [(12, 12)]) fails :approval(Splice { from: 12, to: 12 }, :onto_itself)
}
