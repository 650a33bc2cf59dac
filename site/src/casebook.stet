// A line on each case that has been played, with the best first.
import ./game { Cases }
import ./rules/inquiry { Inquiry, Move }
import ./story/case { CaseNumber }
import ./story/gazette { Score, score }

// An adjourned case has no score.
pub data Line { number: CaseNumber, reenactments: Size, score: Score? }

fn line_for(number: CaseNumber, inquiry: Inquiry) -> Line {
  claim result.number == number and result.reenactments == inquiry.record.held.size
  claim if inquiry.is_published { result.score == score(inquiry) }

  // A score would tell who mattered and who lied, so there's none until the newsletter is out.
  claim if not inquiry.is_published { result.score is none }

  Line {
    number,
    reenactments: inquiry.record.held.size,
    score: if inquiry.is_published { score(inquiry) } else { none },
  }
}

// `saved` has each case's moves. A save that was edited may have a number that isn't a case's.
pub fn lines(saved: Map<Int, List<Move>>) -> List<Line> {
  var found = List<Line>()
  for entry, moves in saved {
    number = CaseNumber.of(entry) else continue
    if not moves.is_empty() {
      found.push(line_for(number, Inquiry(Cases.numbered(number), moves)))
    }
  }

  found.sort_by(rank)
  found
}

// The least comes first, and a figure that can't be given comes after 0.
fn rank(line: Line) -> (Int, Int, Int) {
  fair: Int = line.score?.fair else -1
  caught: Int = line.score?.excuses?.caught else -1
  (-fair, -caught, line.number)
}
