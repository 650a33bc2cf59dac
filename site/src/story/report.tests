import ../rules/changes { alone, together }
import ../rules/day { Day }
import ../rules/inquiry { Move }
import ../rules/questioning { all_questions, fully_heard }
import ../rules/verdict { fair_finding }
import ./case { CaseNumber, case_count }
import ./generate { generate }

test "the report counts the witnesses who have spoken, and the reenactments that were held" (
  number: CaseNumber,
  choices: [u8; 20],
) {
  moves = all_questions()
    + all_seats.flat_map(one => all_seats[one..].map(other => Move.reenact(together(one, other))))

  var inquiry = Inquiry(generate(number), []), speakers = Set<Seat>(), held = 0
  for choice in choices {
    allowed = moves.filter(move => inquiry.allows(move))
    move = allowed[Int(choice) % allowed.size]
    inquiry.play(move)
    if move is :ask(seat, _) { speakers.add(seat) } else { held += 1 }

    opening = paragraphs(inquiry)[0]
    expect opening.contains("heard {speakers.size} witness")
    expect opening.contains("held {held} reenactment")
  }
}

// Those whose decisions go if all these people act differently. It may be more than two of them,
// which no reenactment could try.
fn undone_by(day: Day, seats: [Seat]) -> List<Seat> {
  all_seats.filter(later => seats.any(seat => not day.reenact(alone(seat)).repeats(later)))
}

// Whether what a paragraph says of these people is so. A new wording needs a line here.
fn is_true(words: Str, day: Day, seats: [Seat]) -> Bool {
  if words.contains("the marrows would be with us today") {
    return seats.all(seat => day.is_saved_by(alone(seat)))
  }

  if words.contains("To save the marrows, another would have had to act differently too") {
    return seats.all(seat => {
      not day.is_saved_by(alone(seat)) and all_seats.any(other => {
        day.is_saved_by(together(seat, other)) and not day.is_saved_by(alone(other))
      })
    })
  }

  words.contains("The marrows would have been flattened whatever")
    and undone_by(day, seats).all(seat => not day.causes.any(cause => cause.involves(seat)))
}

test "in every case, a report with fair findings says only what's true" {
  case = generate(each(1..=case_count))
  var inquiry = fully_heard(case)
  for seat in all_seats { inquiry.play(:find(seat, fair_finding(case.day, seat))) }

  expect paragraphs(inquiry).size == 4
  for words in paragraphs(inquiry)[1..] {
    named = all_seats.filter(seat => words.contains(case.name(seat)))
    expect not named.is_empty() and is_true(words, case.day, named)
  }
}
