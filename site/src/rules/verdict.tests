import ./samples { record_of }

fn full_record() -> Record {
  record_of([[0], [1], [2], [3], [4], [5], [6], [7], [2, 5], [4, 5]])
}

const fair_findings: Findings = [
  :alone, :alone, :in_pair, :alone, :in_pair, :in_pair, :alone, :alone, :no_difference,
]

const no_sequels = [Sequel.unremarkable; seat_count]

fn grudges(
  record: Record,
  findings: Findings,
  sequels: [Sequel] = no_sequels,
) -> List<(Int, Target)> {
  var found = List<(Int, Target)>()
  for seat in 0..seat_count {
    if grudge(record.day, outcomes(record, findings), sequels, seat) is some(target) {
      found.push((seat, target))
    }
  }

  found
}

test "fair findings with the evidence behind them bring peace" {
  all = outcomes(full_record(), fair_findings)
  expect all[..5] == [:resigns, :resigns, :apologizes, :resigns, :apologizes]
  expect all[5..] == [:apologizes, :resigns, :resigns, :vindicated]
  expect standing(all, no_sequels) == :honored and grudges(full_record(), fair_findings).is_empty()
}

test "the same findings without evidence are all overturned" {
  all = outcomes(record_of([]), fair_findings)
  expect all[..8].all(each => each == :wins_appeal_guilty)
  expect standing(all, no_sequels) == :ousted
}

test "each kind of mistake has its own outcome" {
  record = full_record()
  expect outcome(record, 8, :in_pair) == :wins_appeal_innocent
  expect outcome(record, 8, :open) == :left_in_doubt
  expect outcome(record, 3, :open) == :gets_away
  expect outcome(record, 4, :no_difference) == :gets_away
  expect outcome(record, 3, :in_pair) == :let_off_lightly
  expect outcome(record, 4, :alone) == :forced_out
}

test "accomplices resent the one who got away, and a blamed innocent resents the chair" {
  var findings = fair_findings
  findings[4] = :no_difference
  findings[8] = :alone
  expect grudges(full_record(), [:open; 9]) == [(8, :chair)]
  expect grudges(full_record(), findings) == [(2, :accomplice(4)), (5, :accomplice(4)), (8, :chair)]
}

fn standing_with(fair: Int, blamed: Int, sequels: [Sequel] = no_sequels) -> Standing {
  standing(
    List.filled(fair, Outcome.resigns)
      + List.filled(blamed, Outcome.wins_appeal_innocent)
      + List.filled(9 - fair - blamed, Outcome.gets_away),
    sequels,
  )
}

test "blaming the innocent costs the chair twice" {
  expect standing_with(8, 0) == :thanked and standing_with(8, 1) == :thanked
  expect standing_with(7, 0) == :thanked and standing_with(7, 1) == :tolerated
  expect standing_with(5, 0) == :tolerated and standing_with(5, 1) == :ousted
}

test "each excuse that stands and each wronged witness counts one against the chair" {
  expect standing_with(9, 0, sequels: [:retracted, :retracted]) == :honored
  expect standing_with(9, 0, sequels: [:stands(0)]) == :thanked
  expect standing_with(9, 0, sequels: [:wronged, :wronged]) == :thanked
  expect standing_with(9, 0, sequels: [:stands(0), :stands(0), :wronged]) == :tolerated
  expect standing_with(7, 1, sequels: [:wronged]) == :tolerated
  expect standing_with(7, 1, sequels: [:wronged, :stands(0)]) == :ousted
}

test "being wronged comes before any other grudge, and being lied about comes after" {
  var findings = fair_findings, sequels = no_sequels
  findings[4] = :no_difference
  sequels[5] = :wronged
  sequels[6] = :stands(2)
  sequels[7] = :stands(0)
  sequels[8] = :stands(0)
  expect grudges(full_record(), findings, sequels: sequels)
    == [(0, :liar(7)), (2, :accomplice(4)), (5, :chair)]
}
