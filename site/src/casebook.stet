// A line on each case that has been played, with the best first.
import ./game { Cases }
import ./rules/inquiry { Inquiry, Move }
import ./story/case { CaseNumber }
import ./story/gazette { Score, score }

// An adjourned case has no score.
pub data Line { number: CaseNumber, reenactments: Size, score: Score? }

fn line_for(number: CaseNumber, inquiry: Inquiry) -> Line {
  claim result.number == number and result.reenactments == inquiry.record.held.size
  claim if inquiry.is_published { result.score == score(inquiry) }

  // A score would tell who mattered and who lied, so there's none until the newsletter is out.
  claim if not inquiry.is_published { result.score is none }

  Line {
    number,
    reenactments: inquiry.record.held.size,
    score: if inquiry.is_published { score(inquiry) } else { none },
  }
}

// `saved` has each case's moves. A number that isn't a case's is left out.
pub fn lines(saved: Map<Int, List<Move>>) -> List<Line> {
  // Just those cases are listed that have a move, and each line goes by its own case's moves.
  claim every number: CaseNumber {
    result.any(line => line.number == number)
      == (saved.get(number) is some(moves) and not moves.is_empty())
  }

  claim every line in result {
    saved.get(line.number) is some(moves)
      and line == line_for(line.number, Inquiry(Cases.numbered(line.number), moves))
  }

  // The best come first. No line comes before itself, so no case is listed twice.
  claim every later in 0..result.size {
    every earlier in 0..later { comes_before(result[earlier], result[later]) }
  }

  var found = List<Line>()
  for entry, moves in saved {
    invariant every line in found {
      not _rest.has(line.number)
        and saved.get(line.number) is some(own)
        and not own.is_empty()
        and line == line_for(line.number, Inquiry(Cases.numbered(line.number), own))
    }

    invariant every done: CaseNumber {
      if not _rest.has(done) and saved.get(done) is some(own) and not own.is_empty() {
        found.any(line => line.number == done)
      }
    }

    invariant found.all_distinct(line => line.number)

    number = CaseNumber.of(entry) else continue
    if not moves.is_empty() {
      found.push(line_for(number, Inquiry(Cases.numbered(number), moves)))
    }
  }

  found.sort_by(rank)
  prove found.all_distinct(line => line.number)
  prove every later in 0..found.size {
    every earlier in 0..later { rank(found[earlier]) <= rank(found[later]) }
  }

  found
}

// The least comes first, and a figure that can't be given comes after 0.
fn rank(line: Line) -> (Int, Int, Int) {
  fair: Int = line.score?.fair else -1
  caught: Int = line.score?.excuses?.caught else -1
  (-fair, -caught, line.number)
}

// This mustn't call `rank`, which it's there to check.
spec fn comes_before(one: Line, other: Line) -> Bool {
  (fair, others_fair) = (one.score?.fair, other.score?.fair)
  (caught, others_caught) = (one.score?.excuses?.caught, other.score?.excuses?.caught)
  if fair != others_fair { return beats(fair, others_fair) }
  if caught != others_caught { return beats(caught, others_caught) }
  one.number < other.number
}

// A dash comes after every number.
spec fn beats(figure: Size?, other: Size?) -> Bool {
  figure is some(mine) and if other is some(theirs) { mine > theirs }
}
