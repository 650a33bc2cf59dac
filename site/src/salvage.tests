pub const unreadable_moves: List<Text> = [
  `{"reenact":[1,2,3]}`,
  `{"reenact":[7,6]}`,
  `{"ask":[9,"what"]}`,
  `{"find":[6,"hanged"]}`,
  `{"ask":[1e999,"what"]}`,
  `{"ask":[6,"what"],"ask":[6,"why"]}`,
  `{"confront":[9,[0]]}`,
  `{"confront":[8,[7,6]]}`,
  `"adjourn"`,
  `"\ud800"`,
  `"]],["`,
  "null",
  "7",
  "[45,[]]",
  "[".repeat(200) + "]".repeat(200),
]

test "any unreadable move, anywhere, loses its own case and no other" (
  cases: Map<CaseNumber, (List<Move>, u8?)>,
) {
  for unreadable in unreadable_moves {
    var expected = Remains { latest: 812 }, entries = List<Text>()
    for number, (moves, damage) in cases {
      var written = moves.map(move => json.encode(move))
      if damage is some(place) {
        written.insert(Int(place) % (moves.size + 1), unreadable)
        expected.lost.push(number)
      } else {
        expected.moves[number] = moves
      }

      entries.push("[{number},[{written.join(",")}]]")
    }

    expect salvage(`{"latest":812,"moves":[` + entries.join(",") + "]}") == expected
  }
}
