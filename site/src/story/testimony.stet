// What's said in the witness box.
import ../rules/changes { Seat }
import ../rules/day { Mishap }
import ../rules/excuses { Origin, Reason }
import ../rules/inquiry { Inquiry, Question }
import ./case { Case }
import ./mishaps { happened, origin_words }
import ./villagers { naming }

pub table wording(question: Question) -> Str {
  :what     => "What did you do that day?"
  :why      => "Why did you do that?"
  :who_else => "Who else had a hand in it?"
}

pub fn answer(case: Case, seat: Seat, question: Question) -> Text {
  person = case.people[seat]
  match question {
    :what => case.script(seat).confession
    :why if person.excuse is some(asker) => naming(case.script(asker).mention, case.name(asker))
    :why => case.script(seat).reason
    :who_else if person.sighting is some(seen) => naming(case.script(seen).mention, case.name(seen))
    :who_else => naming(person.villager.voice().accusation, case.name(case.scapegoat))
  }
}

// What the chair, the witness and the clerk say in a confrontation.
pub data Showdown { challenge: Text, replies: List<Text>, ruling: Text }

// Everyone stands firm in these words, so that they don't tell a liar from an honest witness.
const denial = "I have told the inquiry why I did it, and I stand by every word."

pub fn showdown(inquiry: Inquiry, seat: Seat) -> Showdown? {
  case = inquiry.case
  (name, named) = (case.name(seat), case.name(try inquiry.known_excuse(seat)))
  number = inquiry.record.number_of(try inquiry.confronted[seat])
  challenge = "You named {named}. How do you explain reenactment {number}?"
  match try inquiry.response(seat) {
    :retracts => Showdown {
      challenge,
      replies: retraction(inquiry, seat, named),
      ruling: "The clerk records that {name} has retracted, and that none of this is evidence on appeal.",
    }
    :stands_firm(reason) => Showdown {
      challenge,
      replies: [denial],
      ruling: "{name} stands firm. The clerk points out that in this reenactment, {reason_text(reason, name, named)}.",
    }
  }
}

fn reason_text(reason: Reason, name: Str, named: Str) -> Text {
  match reason {
    :own_changed => "{name}'s own decision was changed"
    :own_fell_away => "{name}'s own decision fell away"
    :named_still_happened => "{named}'s decision still happened"
  }
}

fn retraction(inquiry: Inquiry, seat: Seat, named: Str) -> List<Text> {
  person = inquiry.case.people[seat]
  admission = "{naming(person.villager.voice().retraction, named)} The real reason? {person.deed.script().reason}"
  if person.deed.eventual_mishap() is some(mishap)
      and inquiry.known_origin(mishap) is some(origin) {
    [admission, amends(mishap, origin)]
  } else {
    [admission]
  }
}

fn amends(mishap: Mishap, origin: Origin) -> Text {
  link = if origin == :bad_luck { "by" } else { "because of" }
  "I name no names, but let me make amends. {happened(mishap)} {link} {origin_words(origin)}."
}

// What's said in a confrontation gives away nothing but a retraction, so a liar who stands firm
// sounds just like an honest witness.
pub proof fn showdown_keeps_secrets(one: Inquiry, other: Inquiry, seat: Seat) {
  require one.looks_like(other)
  claim showdown(one, seat) == showdown(other, seat)

  if one.confronted[seat] is none { return }
  named = one.known_excuse(seat) else return
  prove one.response(seat) == other.response(seat)
  prove identical(one.case.name(seat), other.case.name(seat))
  prove identical(one.case.name(named), other.case.name(named))
  if one.has_retracted(seat) { retractions_agree(one, other, seat, one.case.name(named)) }
}

proof fn retractions_agree(one: Inquiry, other: Inquiry, seat: Seat, named: Str) {
  require one.looks_like(other) and one.has_retracted(seat)
  claim identical(retraction(one, seat, named), retraction(other, seat, named))
}
