// The clerk's account of a reenactment. It only tells of what the inquiry has heard or seen.
import ../prose { listed }
import ../rules/changes { Changes, Seat, alone, together }
import ../rules/inquiry { Inquiry }
import ../rules/record { Record }
import ./case { Case, all_seats }

part account_secrecy

// How people behave differently. Nobody comes between the changes and what fell away, or they'd
// read as its cause.
pub fn differences(inquiry: Inquiry, changes: Changes) -> List<Text> {
  if changes.is_empty() { return ["Everyone does just what they did on the day."] }

  changed = changes.filter(seat => inquiry.knows(seat, :what))
  fallen = inquiry.fell_away(changes)
  cause = if changes.size == 1 { "So" } else { "Because of one change or the other," }
  on_changes(inquiry.case, changed)
    + on_fallen(inquiry.case, fallen, cause)
    + on_lost_excuses(inquiry.case, left_without_excuse(inquiry, changed + fallen))
}

// Those who go on as before, though their excuse named someone whose decision is `gone`.
fn left_without_excuse(inquiry: Inquiry, gone: [Seat]) -> List<Seat> {
  all_seats.filter(seat => {
    not gone.has(seat) and inquiry.known_excuse(seat) is some(named) and gone.has(named)
  })
}

fn on_changes(case: Case, seats: [Seat]) -> List<Text> { seats.map(seat => instead(case, seat)) }

// The first gives the cause, and the rest share it.
fn on_fallen(case: Case, seats: [Seat], cause: Str) -> List<Text> {
  first = seats.first() else return []
  ["{cause} {instead(case, first)}"] + seats[1..].map(seat => "And {instead(case, seat)}")
}

fn on_lost_excuses(case: Case, seats: [Seat]) -> List<Text> {
  seats.map(seat => "{case.name(seat)} now has no excuse, and does the same thing anyway.")
}

fn instead(case: Case, seat: Seat) -> Text { "{case.name(seat)} {case.script(seat).instead}." }

// For the record. Until everyone has owned up, it can't say that no decision fell away.
pub fn fallen_names(inquiry: Inquiry, changes: Changes) -> Text {
  seats = inquiry.fell_away(changes)
  if not seats.is_empty() { return names_of(inquiry.case, seats) }
  if all_seats.all(seat => inquiry.knows(seat, :what)) {
    "Nobody"
  } else {
    "Nobody who has owned up"
  }
}

// What a reenactment shows, when it's set beside the others on the record.
pub fn remark(case: Case, record: Record, changes: Changes) -> Text {
  is_saved = case.day.is_saved_by(changes)
  match changes {
    [only] if is_saved => "That shows that {case.name(only)} mattered alone."
    [only] => remark_on_failure(case, record, only)
    [first, second] if is_saved => remark_on_pair(case, record, first, second)
    [first, second] => remark_on_failed_pair(case, record, first, second)
    else => "With nothing changed, it's the same accident, down to the last begonia."
  }
}

fn remark_on_failure(case: Case, record: Record, seat: Seat) -> Text {
  partners = partners_in_saving(record, alone(seat))
  if partners.is_empty() {
    return "Either {case.name(seat)} made no difference, or only mattered in a pair."
  }

  names = names_of(case, partners)
  "Changing {case.name(seat)} isn't enough alone. Beside the pair that worked, that shows that {names} mattered."
}

fn remark_on_failed_pair(case: Case, record: Record, first: Seat, second: Seat) -> Text {
  failure = "Even changing both isn't enough, so neither of them mattered alone."
  partners = partners_in_saving(record, together(first, second))
  if partners.is_empty() { return failure }
  "{failure} Beside the pair that worked, that shows that {names_of(case, partners)} mattered."
}

// Those who saved the marrows in a pair with one of these.
fn partners_in_saving(record: Record, seats: Changes) -> List<Seat> {
  all_seats.filter(other => seats.any(seat => record.saw_saved(together(seat, other))))
}

fn remark_on_pair(case: Case, record: Record, first: Seat, second: Seat) -> Text {
  if not is_known_alone(record, first) and not is_known_alone(record, second) {
    return "But which change did it? This counts against neither until the other fails, alone or in another pair."
  }

  if record.saw_fail(first) and record.saw_fail(second) {
    return "Neither change was enough alone, so {case.name(first)} and {case.name(second)} mattered as a pair."
  }

  "{weight_against(case, record, first, second)} {weight_against(case, record, second, first)}"
}

// Whether the record shows if this change is enough by itself.
fn is_known_alone(record: Record, seat: Seat) -> Bool {
  record.saw_saved(alone(seat)) or record.saw_fail(seat)
}

// What a pair that saved the marrows says about one of its two.
fn weight_against(case: Case, record: Record, seat: Seat, partner: Seat) -> Text {
  (name, other) = (case.name(seat), case.name(partner))
  if record.evidence(seat) is not none { return "The record shows that {name} mattered." }
  if record.has(alone(partner)) {
    return "This shows nothing against {name}, as changing {other} was enough."
  }

  "It won't count against {name} until changing {other} fails, alone or in another pair."
}

pub fn names_of(case: Case, seats: [Seat]) -> Text { listed(seats.map(seat => case.name(seat))) }
