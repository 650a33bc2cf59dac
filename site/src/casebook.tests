import ./game { Generator }
import ./rules/questioning { hearing }
import ./story/case { all_seats }
import ./story/gazette { Catch }

with Cases = Generator {}

fn book_of(games: [(Int, List<Move>)]) -> List<Line> { lines(Map.of(games, game => game)) }

test "only a case that has a move is listed" {
  expect book_of([]) == []
  expect book_of([(7, []), (0, [:publish_report]), (10_000, [:publish_report])]) == []
  expect book_of([(1, [:publish_report]), (9999, hearing(9999)[..1])]).map(line => line.number)
    == [1, 9999]
}

test "an adjourned case has its reenactments, and no score" {
  moves = hearing(42) + [Move.reenact([0]), :confront(8, [0]), :find(0, :alone)]
  expect book_of([(42, moves)]) == [Line { number: 42, reenactments: 1, score: none }]
}

test "repeats, the unchanged day and anything after publishing don't count as reenactments" {
  moves =
    hearing(42) + [Move.reenact([0]), :reenact([0]), :reenact([]), :publish_report, :reenact([1])]
  expect book_of([(42, moves)])[0].reenactments == 1
}

// Case 45 has no false excuse, 4 and 42 have one, and 11 has three.
test "fairness comes before excuses, and those before the number, with dashes last" {
  games: List<(Int, List<Move>)> = [
    (11, hearing(11) + [Move.reenact([0]), :find(0, :no_difference), :publish_by_old_rules]),
    (42, hearing(42) + [Move.reenact([0]), :confront(8, [0]), :publish_report]),
    (4, [:publish_report]),
    (45, [:publish_report]),
    (100, [:publish_report]),
    (3, [:publish_by_old_rules]),
    (20, [:publish_by_old_rules]),
    (2, hearing(2)),
    (10, hearing(10) + all_seats.map(seat => Move.reenact([seat]))),
  ]
  book = book_of(if each(false, true) { games.reversed() } else { games })
  expect book.map(line => line.number) == games.map(game => game.0)
  expect book[..4].map(line => line.score?.excuses) == [
    none,
    Catch { caught: 1, total: 1 },
    Catch { caught: 0, total: 1 },
    Catch { caught: 0, total: 0 },
  ]
}
