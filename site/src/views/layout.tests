import ../story/case { CaseNumber }
import ../story/generate { generate }

fn Place.covers(self, column: Int, row: Int) -> Bool {
  column == @column and @row <= row < @row + @rows
}

test "each card is just left of what it's said to have led to, and alone there" (
  number: CaseNumber,
) {
  case = generate(number)
  for seat, person in case.people {
    place = place_of(case, seat)
    expect 0 <= place.column < 3
    expect all_seats.count(other => place_of(case, other).covers(place.column, place.row)) == 1
    if person.excuse is some(asker) {
      expect place_of(case, asker).covers(place.column - 1, place.row)
    }

    if person.deed.hazard() is some(hazard) {
      expect place_of_hazard(case, hazard).covers(place.column + 1, place.row)
    }
  }
}
