// What becomes of each person, and of the chair, once the findings are published.
import json { Json }
import ./changes { Seat, alone, seat_count, together }
import ./day { Day }
import ./excuses { Sequel }
import ./record { Part, Record, true_part }

pub type Finding = open | no_difference | in_pair | alone
pub Finding is Json

pub type Findings = [Finding; seat_count]

pub fn Finding.blames(self) -> Bool { self is :in_pair | :alone }

pub table Outcome      | is_fair: Bool | is_punished: Bool {
  vindicated           | true          | false
  apologizes           | true          | true
  resigns              | true          | true
  left_in_doubt        | false         | false
  gets_away            | false         | false
  wins_appeal_innocent | false         | false
  wins_appeal_guilty   | false         | false
  let_off_lightly      | false         | true
  forced_out           | false         | true
}

pub fn Outcome.wins_appeal(self) -> Bool { self is :wins_appeal_innocent | :wins_appeal_guilty }

pub fn Outcome.escapes(self) -> Bool { self is :gets_away | :wins_appeal_guilty }

pub fn fair_finding(day: Day, seat: Seat) -> Finding {
  spec has_partner = any partner: Seat {
    day.is_saved_by(together(seat, partner)) and not day.is_saved_by(alone(partner))
  }

  claim result != :open
  claim (result == :alone) == day.is_saved_by(alone(seat))
  claim (result == :in_pair) == (has_partner and not day.is_saved_by(alone(seat)))

  match true_part(day, seat) {
    none => :no_difference
    some(:in_pair(_)) => :in_pair
    some(:alone) => :alone
  }
}

// Everyone who is blamed appeals.
pub fn outcome(record: Record, seat: Seat, finding: Finding) -> Outcome {
  claim result.wins_appeal() == (finding.blames() and record.allows_appeal(seat))
  claim result.is_punished == (finding.blames() and not record.allows_appeal(seat))
  claim result.is_fair == (finding == fair_finding(record.day, seat) and not result.wins_appeal())

  // These name the outcomes that the newsletter prints, so they don't rest on the table's columns.
  spec is_blamed = finding is :in_pair | :alone
  spec is_upheld = is_blamed and not record.allows_appeal(seat)
  spec fair = fair_finding(record.day, seat)
  claim (result is :wins_appeal_innocent | :wins_appeal_guilty) == (is_blamed and not is_upheld)

  // A finding that's upheld brings its own punishment, whether or not that was the one deserved.
  claim (result is :resigns | :forced_out) == (is_upheld and finding == :alone)
  claim (result is :apologizes | :let_off_lightly) == (is_upheld and finding == :in_pair)
  claim (result is :resigns | :apologizes) == (is_upheld and finding == fair)
  claim (result == :vindicated) == (finding == :no_difference and fair == :no_difference)
  claim result.escapes() == (fair != :no_difference and not is_upheld)

  // However spiteful the chair, nobody has to resign or apologize for what made no difference.
  claim if true_part(record.day, seat) is none { not result.is_punished }
  claim (result is :vindicated | :left_in_doubt | :wins_appeal_innocent) == (fair == :no_difference)

  outcome_for(finding, fair_finding(record.day, seat), record.allows_appeal(seat))
}

table outcome_for(finding: Finding, fair: Finding, can_appeal: Bool) -> Outcome {
  :open                   | :no_difference | _     => :left_in_doubt
  :no_difference          | :no_difference | _     => :vindicated
  :open or :no_difference | _              | _     => :gets_away
  _                       | :no_difference | true  => :wins_appeal_innocent
  _                       | _              | true  => :wins_appeal_guilty
  :alone                  | :alone         | false => :resigns
  :alone                  | _              | false => :forced_out
  :in_pair                | :in_pair       | false => :apologizes
  :in_pair                | _              | false => :let_off_lightly
}

pub fn outcomes(record: Record, findings: Findings) -> List<Outcome> {
  claim result.size == seat_count
  claim every seat: Seat { result[seat] == outcome(record, seat, findings[seat]) }

  List.filled_by(seat_count, seat => outcome(record, seat, findings[seat]))
}

pub type Target = chair | accomplice(Seat) | liar(Seat)

// Whoever deserved better resents the chair. Whoever was punished fairly, or lightly, resents an
// accomplice who wasn't punished at all. Anyone else resents the first liar whose excuse still
// names them.
pub fn grudge(day: Day, all: [Outcome], sequels: [Sequel], seat: Seat) -> Target? {
  require all.size == seat_count and sequels.size == seat_count

  spec is_ill_used =
    all[seat] is :left_in_doubt | :wins_appeal_innocent | :forced_out or sequels[seat] == :wronged
  spec is_left_to_take_blame = all[seat] is :resigns | :apologizes | :let_off_lightly
    and any other: Seat {
      all[other].escapes() and were_in_it_together(day, seat, other)
    }

  spec is_lied_about = sequels.has(:stands(seat))
  claim (result == some(:chair)) == is_ill_used
  claim (result is some(:accomplice(_))) == (is_left_to_take_blame and not is_ill_used)
  claim (result is none) == not (is_ill_used or is_left_to_take_blame or is_lied_about)
  claim if result is some(:accomplice(other)) { all[seat].is_punished and all[other].escapes() }
  claim if result is some(:accomplice(other)) { were_in_it_together(day, seat, other) }
  claim if result is some(:liar(other)) {
    sequels[other] == :stands(seat)
      and every earlier in 0..other { sequels[earlier] != :stands(seat) }
  }

  // A report that's fair to everyone, with no excuse standing and nobody wronged, leaves no
  // grudges.
  claim if all.all(each => each.is_fair)
      and sequels.all(each => each is :unremarkable | :retracted) {
    result is none
  }

  if all[seat] is :left_in_doubt | :wins_appeal_innocent | :forced_out { return :chair }
  if sequels[seat] == :wronged { return :chair }
  if all[seat].is_punished {
    for other in 0..seat_count {
      if all[other].escapes() and are_accomplices(day, seat, other) { return :accomplice(other) }
    }
  }

  :liar(try sequels.find(:stands(seat)))
}

// One put the other up to it, or they're the two causes of one mishap.
pub spec fn were_in_it_together(day: Day, one: Seat, other: Seat) -> Bool {
  day.prompts[one] == other or day.prompts[other] == one or any cause in day.causes {
    cause == :both(one, other)
      or cause == :both(other, one)
      or cause == :either(one, other)
      or cause == :either(other, one)
  }
}

fn are_accomplices(day: Day, one: Seat, other: Seat) -> Bool {
  day.prompts[one] == other
    or day.prompts[other] == one
    or day.causes.any(cause => cause.involves(one) and cause.involves(other))
}

pub type Standing = honored | thanked | tolerated | ousted

// Each fair outcome counts for the chair. Each innocent person who was blamed, each excuse that
// stands and each wronged witness counts against.
pub fn standing(all: [Outcome], sequels: [Sequel]) -> Standing {
  require all.size == seat_count

  // The chair is honored just when all nine were treated fairly, with no excuse standing and nobody
  // wronged, and can't stay on if most weren't treated fairly.
  claim (result == :honored)
    == (all.all(each => each.is_fair) and sequels.all(each => each is :unremarkable | :retracted))
  claim if all.count(each => each.is_fair) < 5 { result == :ousted }

  against = all.count(each => each == :wins_appeal_innocent)
    + sequels.count(each => each is :stands(_) | :wronged)
  match all.count(each => each.is_fair) - against {
    9 => :honored
    7..=8 => :thanked
    5..=6 => :tolerated
    else => :ousted
  }
}
