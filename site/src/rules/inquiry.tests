import ../story/case { CaseNumber, case_count }
import ../story/generate { generate }
import ../story/testimony { answer }

fn hear_everyone(case: Case) -> Inquiry {
  var inquiry = Inquiry(case, []), heard = 0
  while inquiry.summoned.get(heard) is some(seat) {
    for question in Question.all { inquiry.play(:ask(seat, question)) }
    heard += 1
  }

  inquiry
}

test "asking every question brings all nine before the inquiry" {
  inquiry = hear_everyone(generate(each(1..=case_count)))
  expect inquiry.summoned.sorted() == [0, 1, 2, 3, 4, 5, 6, 7, 8]
  expect inquiry.asked.size == 27
  expect inquiry.accusers().size >= 3
}

test "an answer names the person whom it summons" (
  number: CaseNumber,
  seat: Seat,
  question: Question,
) {
  case = generate(number)
  if named_by(case, seat, question) is some(named) {
    expect answer(case, seat, question).contains(case.name(named))
  }
}

test "a witness has to be summoned, and to own up before being asked why" {
  case = generate(1)
  inquiry = Inquiry(case, [])
  expect not inquiry.allows(:ask(0, :what))
  expect not inquiry.allows(:ask(case.pilot, :why))
  expect Inquiry(case, [:ask(case.pilot, :what)]).allows(:ask(case.pilot, :why))
}

test "a decision can't be changed or judged until it has come out" {
  case = generate(1)
  moves: List<Move> = [:reenact([case.pilot]), :find(case.pilot, :alone)]
  expect Inquiry(case, moves) == Inquiry(case, [])

  heard = Inquiry(case, [Move.ask(case.pilot, :what)] + moves)
  expect heard.record.held == [[case.pilot]] and heard.findings[case.pilot] == :alone
}

test "any list of moves keeps the inquiry in order" (moves: List<Move>) {
  inquiry = Inquiry(generate(1), moves)
  expect Set.of(inquiry.summoned).size == inquiry.summoned.size
  expect inquiry.record.held.all(changes => changes.all(seat => inquiry.has_confessed(seat)))
  expect json.try_decode<List<Move>>(json.encode(moves)) == moves
}
