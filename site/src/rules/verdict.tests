import ./samples { record_of }

fn full_record() -> Record {
  record_of([[0], [1], [2], [3], [4], [5], [6], [7], [2, 5], [4, 5]])
}

const fair_findings: Findings = [
  :alone, :alone, :in_pair, :alone, :in_pair, :in_pair, :alone, :alone, :no_difference,
]

fn grudges(record: Record, findings: Findings) -> List<(Int, Target)> {
  var found = List<(Int, Target)>()
  for seat in 0..seat_count {
    if grudge(record.day, outcomes(record, findings), seat) is some(target) {
      found.push((seat, target))
    }
  }

  found
}

test "fair findings with the evidence behind them bring peace" {
  all = outcomes(full_record(), fair_findings)
  expect all[..5] == [:resigns, :resigns, :apologizes, :resigns, :apologizes]
  expect all[5..] == [:apologizes, :resigns, :resigns, :vindicated]
  expect standing(all) == :honored and grudges(full_record(), fair_findings).is_empty()
}

test "the same findings without evidence are all overturned" {
  all = outcomes(record_of([]), fair_findings)
  expect all[..8].all(each => each == :wins_appeal_guilty)
  expect standing(all) == :ousted
}

test "each kind of mistake has its own outcome" {
  record = full_record()
  expect outcome(record, 8, :in_pair) == :wins_appeal_innocent
  expect outcome(record, 8, :open) == :left_in_doubt
  expect outcome(record, 3, :open) == :gets_away
  expect outcome(record, 4, :no_difference) == :gets_away
  expect outcome(record, 3, :in_pair) == :let_off_lightly
  expect outcome(record, 4, :alone) == :forced_out
}

test "accomplices resent the one who got away, and the wronged resent the chair" {
  var findings = fair_findings
  findings[4] = :no_difference
  findings[8] = :alone
  expect grudges(full_record(), [:open; 9]) == [(8, :chair)]
  expect grudges(full_record(), findings) == [(2, :neighbor(4)), (5, :neighbor(4)), (8, :chair)]
}

fn standing_with(fair: Int, wronged: Int) -> Standing {
  standing(
    List.filled(fair, Outcome.resigns)
      + List.filled(wronged, Outcome.wins_appeal_innocent)
      + List.filled(9 - fair - wronged, Outcome.gets_away)
  )
}

test "blaming the innocent costs the chair twice" {
  expect standing_with(8, 0) == :thanked and standing_with(8, 1) == :thanked
  expect standing_with(7, 0) == :thanked and standing_with(7, 1) == :tolerated
  expect standing_with(5, 0) == :tolerated and standing_with(5, 1) == :ousted
}
