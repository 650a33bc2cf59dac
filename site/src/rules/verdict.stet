// What becomes of each person, and of the chair, once the findings are published.
import json { Json }
import ./changes { Seat, alone, seat_count, together }
import ./day { Day }
import ./record { Part, Record, true_part }

pub type Finding = open | no_difference | in_pair | alone
pub Finding is Json

pub type Findings = [Finding; seat_count]

pub fn Finding.blames(self) -> Bool { self is :in_pair | :alone }

pub table Outcome      | is_fair: Bool | is_punished: Bool {
  vindicated           | true          | false
  apologizes           | true          | true
  resigns              | true          | true
  left_in_doubt        | false         | false
  gets_away            | false         | false
  wins_appeal_innocent | false         | false
  wins_appeal_guilty   | false         | false
  let_off_lightly      | false         | true
  forced_out           | false         | true
}

pub fn Outcome.wins_appeal(self) -> Bool { self is :wins_appeal_innocent | :wins_appeal_guilty }

pub fn Outcome.escapes(self) -> Bool { self is :gets_away | :wins_appeal_guilty }

pub fn fair_finding(day: Day, seat: Seat) -> Finding {
  spec has_partner = any partner: Seat {
    day.is_saved_by(together(seat, partner)) and not day.is_saved_by(alone(partner))
  }

  claim result != :open
  claim (result == :alone) == day.is_saved_by(alone(seat))
  claim (result == :in_pair) == (has_partner and not day.is_saved_by(alone(seat)))

  match true_part(day, seat) {
    none => :no_difference
    some(:in_pair(_)) => :in_pair
    some(:alone) => :alone
  }
}

// Everyone who is blamed appeals.
pub fn outcome(record: Record, seat: Seat, finding: Finding) -> Outcome {
  claim result.wins_appeal() == (finding.blames() and record.allows_appeal(seat))
  claim result.is_punished == (finding.blames() and not record.allows_appeal(seat))
  claim result.is_fair == (finding == fair_finding(record.day, seat) and not result.wins_appeal())

  // These name the outcomes that the newsletter prints, so they don't rest on the table's columns.
  spec is_blamed = finding is :in_pair | :alone
  spec is_upheld = is_blamed and not record.allows_appeal(seat)
  spec fair = fair_finding(record.day, seat)
  claim (result is :wins_appeal_innocent | :wins_appeal_guilty) == (is_blamed and not is_upheld)

  // A finding that's upheld brings its own punishment, whether or not that was the one deserved.
  claim (result is :resigns | :forced_out) == (is_upheld and finding == :alone)
  claim (result is :apologizes | :let_off_lightly) == (is_upheld and finding == :in_pair)
  claim (result is :resigns | :apologizes) == (is_upheld and finding == fair)
  claim (result == :vindicated) == (finding == :no_difference and fair == :no_difference)
  claim result.escapes() == (fair != :no_difference and not is_upheld)

  // However spiteful the chair, nobody has to resign or apologize for what made no difference.
  claim if true_part(record.day, seat) is none { not result.is_punished }
  claim (result is :vindicated | :left_in_doubt | :wins_appeal_innocent) == (fair == :no_difference)

  outcome_for(finding, fair_finding(record.day, seat), record.allows_appeal(seat))
}

table outcome_for(finding: Finding, fair: Finding, can_appeal: Bool) -> Outcome {
  :open                   | :no_difference | _     => :left_in_doubt
  :no_difference          | :no_difference | _     => :vindicated
  :open or :no_difference | _              | _     => :gets_away
  _                       | :no_difference | true  => :wins_appeal_innocent
  _                       | _              | true  => :wins_appeal_guilty
  :alone                  | :alone         | false => :resigns
  :alone                  | _              | false => :forced_out
  :in_pair                | :in_pair       | false => :apologizes
  :in_pair                | _              | false => :let_off_lightly
}

pub fn outcomes(record: Record, findings: Findings) -> List<Outcome> {
  claim result.size == seat_count
  claim every seat: Seat { result[seat] == outcome(record, seat, findings[seat]) }

  List.filled_by(seat_count, seat => outcome(record, seat, findings[seat]))
}

pub type Target = chair | neighbor(Seat)

// Whoever deserved better resents the chair. Whoever was punished fairly, or lightly, resents an
// accomplice who wasn't punished at all.
pub fn grudge(day: Day, all: [Outcome], seat: Seat) -> Target? {
  require all.size == seat_count
  claim (result == some(:chair))
    == (all[seat] is :left_in_doubt | :wins_appeal_innocent | :forced_out)
  claim if result is some(:neighbor(other)) { all[seat].is_punished and all[other].escapes() }
  claim if result is some(:neighbor(other)) { were_in_it_together(day, seat, other) }
  claim if all[seat] is :resigns | :apologizes | :let_off_lightly {
    (result is none) == not any other: Seat {
      all[other].escapes() and were_in_it_together(day, seat, other)
    }
  }

  // A report that's fair to everyone leaves no grudges.
  claim if all.all(each => each.is_fair) { result is none }

  if all[seat] is :left_in_doubt | :wins_appeal_innocent | :forced_out { return :chair }
  if not all[seat].is_punished { return none }
  for other in 0..seat_count {
    if all[other].escapes() and are_accomplices(day, seat, other) { return :neighbor(other) }
  }

  none
}

// One put the other up to it, or they're the two causes of one hazard.
pub spec fn were_in_it_together(day: Day, one: Seat, other: Seat) -> Bool {
  day.prompts[one] == other or day.prompts[other] == one or any cause in day.causes {
    cause == :both(one, other)
      or cause == :both(other, one)
      or cause == :either(one, other)
      or cause == :either(other, one)
  }
}

fn are_accomplices(day: Day, one: Seat, other: Seat) -> Bool {
  day.prompts[one] == other
    or day.prompts[other] == one
    or day.causes.any(cause => cause.involves(one) and cause.involves(other))
}

pub type Standing = honored | thanked | tolerated | ousted

// Each fair outcome counts for the chair, and each innocent person who was blamed counts against.
pub fn standing(all: [Outcome]) -> Standing {
  require all.size == seat_count

  // The chair is honored just when all nine were treated fairly, and can't stay on if most weren't.
  claim (result == :honored) == all.all(each => each.is_fair)
  claim if all.count(each => each.is_fair) < 5 { result == :ousted }

  match all.count(each => each.is_fair) - all.count(each => each == :wins_appeal_innocent) {
    9 => :honored
    7..=8 => :thanked
    5..=6 => :tolerated
    else => :ousted
  }
}
