import ../rules/changes { together }
import ../rules/inquiry { Move, Question }
import ./case { CaseNumber }
import ./generate { generate }

test "the report counts the witnesses who have spoken, and the reenactments that were held" (
  number: CaseNumber,
  choices: [u8; 20],
) {
  moves = all_seats.flat_map(seat => Question.all.map(question => Move.ask(seat, question)))
    + all_seats.flat_map(one => all_seats[one..].map(other => Move.reenact(together(one, other))))

  var inquiry = Inquiry(generate(number), []), speakers = Set<Seat>(), held = 0
  for choice in choices {
    allowed = moves.filter(move => inquiry.allows(move))
    move = allowed[Int(choice) % allowed.size]
    inquiry.play(move)
    if move is :ask(seat, _) { speakers.add(seat) } else { held += 1 }

    opening = paragraphs(inquiry)[0]
    expect opening.contains("heard {speakers.size} witness")
    expect opening.contains("held {held} reenactment")
  }
}
