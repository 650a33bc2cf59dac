// The questioning that most tests begin with.
import ../story/case { Case, CaseNumber, all_seats }
import ../story/generate { generate }
import ./inquiry { Inquiry, Move, Question }

// Each question for each seat, whether or not it's allowed yet.
pub fn all_questions() -> List<Move> {
  all_seats.flat_map(seat => Question.all.map(question => Move.ask(seat, question)))
}

// Asks each witness everything but `except`, in the order in which they're summoned.
pub fn fully_heard(case: Case, except: Move? = none) -> Inquiry {
  var inquiry = Inquiry(case, []), heard = 0
  while inquiry.summoned.get(heard) is some(seat) {
    for question in Question.all {
      if except != Move.ask(seat, question) { inquiry.play(:ask(seat, question)) }
    }

    heard += 1
  }

  inquiry
}

// The moves that hear everyone in a case.
pub fn hearing(number: CaseNumber) -> List<Move> {
  fully_heard(generate(number)).asked.map(((seat, question)) => Move.ask(seat, question))
}
