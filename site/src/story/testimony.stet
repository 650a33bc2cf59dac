// What's said in the witness box.
import ../rules/changes { Seat }
import ../rules/inquiry { Question }
import ./case { Case }
import ./villagers { naming }

pub table wording(question: Question) -> Str {
  :what     => "What did you do that day?"
  :why      => "Why did you do that?"
  :who_else => "Who else had a hand in it?"
}

pub fn answer(case: Case, seat: Seat, question: Question) -> Text {
  person = case.people[seat]
  match question {
    :what => case.script(seat).confession
    :why if person.excuse is some(asker) => naming(case.script(asker).mention, case.name(asker))
    :why => case.script(seat).reason
    :who_else if person.sighting is some(seen) => naming(case.script(seen).mention, case.name(seen))
    :who_else => naming(person.villager.voice().accusation, case.name(case.scapegoat))
  }
}
