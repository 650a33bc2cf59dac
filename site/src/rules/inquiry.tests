import ../story/case { CaseNumber, case_count }
import ../story/generate { generate }
import ../story/testimony { answer }
import ./questioning { fully_heard }

test "asking every question brings all nine before the inquiry" {
  inquiry = fully_heard(generate(each(1..=case_count)))
  expect inquiry.summoned.sorted() == [0, 1, 2, 3, 4, 5, 6, 7, 8]
  expect inquiry.asked.size == 27
  expect inquiry.accusers().size >= 3
}

test "an answer names the person whom it summons" (
  number: CaseNumber,
  seat: Seat,
  question: Question,
) {
  case = generate(number)
  if named_by(case, seat, question) is some(named) {
    expect answer(case, seat, question).contains(case.name(named))
  }
}

test "a witness has to be summoned, and to own up before being asked why" {
  case = generate(1)
  inquiry = Inquiry(case, [])
  expect not inquiry.allows(:ask(0, :what))
  expect not inquiry.allows(:ask(case.pilot, :why))
  expect Inquiry(case, [:ask(case.pilot, :what)]).allows(:ask(case.pilot, :why))
}

test "a decision can't be changed or judged until it has come out" {
  case = generate(1)
  moves: List<Move> = [:reenact([case.pilot]), :find(case.pilot, :alone)]
  expect Inquiry(case, moves) == Inquiry(case, [])

  heard = Inquiry(case, [Move.ask(case.pilot, :what)] + moves)
  expect heard.record.held == [[case.pilot]] and heard.findings[case.pilot] == :alone
}

test "any list of moves keeps the inquiry in order" (moves: List<Move>) {
  inquiry = Inquiry(generate(1), moves)
  expect Set.of(inquiry.summoned).size == inquiry.summoned.size
  expect inquiry.record.held.all(changes => changes.all(seat => inquiry.has_confessed(seat)))
  expect json.try_decode<List<Move>>(json.encode(moves)) == moves
}

// In case 42, Desmond (7) and Young Kevin (8) both name Big Sandra (0), and Kevin's excuse is
// false.
test "a witness is confronted once, about an excuse that's been heard, with what's on the record" {
  var inquiry =
    Inquiry(generate(42), [:ask(7, :what), :ask(7, :why), :ask(0, :what), :ask(0, :why)])
  expect not inquiry.allows(:confront(7, [0])) and not inquiry.allows(:confront(7, []))
  inquiry.play(:reenact([0]))
  inquiry.play(:reenact([7]))
  inquiry.play(:ask(8, :what))
  expect inquiry.allows(:confront(7, [0])) and inquiry.allows(:confront(7, [7]))
  expect not inquiry.allows(:confront(0, [7])) and not inquiry.allows(:confront(8, [0]))

  inquiry.play(:ask(8, :why))
  inquiry.play(:confront(8, [7]))
  inquiry.play(:confront(8, [0]))
  expect inquiry.response(8) == :stands_firm(:named_still_happened)
  expect inquiry.record.remaining() == 10

  inquiry.play(:publish_report)
  expect not inquiry.allows(:confront(7, [0]))
}

test "a retraction tells how the mishap at the end of the witness's arrows came about, and no other" {
  case = generate(each(1..=case_count))
  for seat in all_seats {
    named = case.people[seat].excuse else continue
    var inquiry = fully_heard(case), last = seat
    while case.obliged_by(last).first() is some(next) { last = next }

    inquiry.play(:reenact([named]))
    inquiry.play(:confront(seat, [named]))
    is_false = case.day.prompts[seat] is none
    expect inquiry.has_retracted(seat) == is_false
    for mishap in Mishap.all {
      is_told = is_false and case.people[last].deed.direct_mishap() == mishap
      expect (inquiry.known_origin(mishap) is not none) == is_told
    }
  }
}

// Otherwise "the named person's decision still happened" could be news, as the record only lists
// those who have owned up. It hears all that can be heard without one person's confession.
test "a decision can't fall away in a reenactment until it has come out, if an excuse names it" {
  case = generate(each(1..=case_count))
  for silent in all_seats.filter(seat => not case.obliged_by(seat).is_empty()) {
    inquiry = fully_heard(case, except: Move.ask(silent, :what))
    for seat in all_seats.filter(seat => inquiry.has_confessed(seat)) {
      expect case.day.reenact([seat]).repeats(silent)
    }
  }
}

test "a save says which rules its report was published by" {
  for (text, is_old) in [(`["publish"]`, true), (`["publish_report"]`, false)] {
    moves = json.try_decode<List<Move>>(text) else panic("that's how it's saved")
    inquiry = Inquiry(generate(42), moves)
    expect inquiry.is_published and inquiry.is_by_old_rules == is_old
    expect json.encode(moves) == text
  }
}
