import ../rules/inquiry { Move }
import ../rules/questioning { all_questions }
import ../story/case { CaseNumber, case_count }
import ../story/generate { generate }

fn Place.covers(self, column: Int, row: Int) -> Bool {
  column == @column and @row <= row < @row + @rows
}

// Each card is just left of what it's said to have led to, and alone there.
fn check_board(inquiry: Inquiry) {
  layout = Layout(inquiry)
  cards = layout.reading_order()
  places = cards.map(seat => layout.place_of(seat))
  expect inquiry.summoned.all(seat => cards.has(seat))
  for at, seat in cards {
    (person, place) = (inquiry.case.people[seat], places[at])
    expect 0 <= place.column < 3
    expect places.count(other => other.covers(place.column, place.row)) == 1
    if inquiry.knows(seat, :why) and person.excuse is some(asker) {
      expect layout.place_of(asker).covers(place.column - 1, place.row)
    }

    if person.deed.direct_mishap() is some(mishap) {
      expect layout.place_of_mishap(mishap).covers(place.column + 1, place.row)
    }
  }
}

test "in every case, all nine cards have their places once the story is out" {
  inquiry = Inquiry(generate(each(1..=case_count)), [:publish_report])
  expect inquiry.summoned.size == 9
  check_board(inquiry)
}

test "the cards have their places after each answer, in any order of questioning" (
  number: CaseNumber,
  choices: [u8; 27],
) {
  var inquiry = Inquiry(generate(number), [])
  for choice in choices {
    check_board(inquiry)
    moves = all_questions().filter(move => inquiry.allows(move))
    inquiry.play(moves[Int(choice) % moves.size])
  }
}

test "a favor gets its place, and its height, only from the excuses that have been heard" {
  // In case 45, Lady Agatha is the excuse of both Desmond and Miss Finch.
  case = generate(45)
  expect Layout(Inquiry(case, [])).reading_order() == [3, 4, 5, 6, 7, 8]

  moves: List<Move> = [
    :ask(4, :what), :ask(4, :why), :ask(6, :who_else), :ask(8, :who_else), :ask(5, :what),
  ]
  expect Layout(Inquiry(case, moves)).place_of(0) == Place { column: 0, row: 1, rows: 1 }
  expect Layout(Inquiry(case, moves + [Move.ask(5, :why)])).place_of(0)
    == Place { column: 0, row: 1, rows: 2 }
}
