// Where each card goes on the board. Every shortcut has a row, and whatever is said to have led to
// it stands to its left. Rows and columns count from 0.
import ../rules/changes { Seat }
import ../rules/day { Hazard }
import ../story/case { Case, all_seats }

pub data Place { column: Int, row: Int, rows: Int = 1 }

pub fn hazard_column(case: Case) -> Int {
  1 + (all_seats.map(seat => steps_to_shortcut(case, seat)).max() else 0)
}

pub fn place_of(case: Case, seat: Seat) -> Place {
  obliged = case.obliged_by(seat)
  first = obliged.first()
    else return Place { column: hazard_column(case) - 1, row: row_of(case, seat) }
  next = place_of(case, first)
  Place { column: next.column - 1, row: next.row, rows: obliged.size }
}

pub fn place_of_hazard(case: Case, hazard: Hazard) -> Place {
  suspects = case.suspects(hazard)
  Place { column: hazard_column(case), row: row_of(case, suspects[0]), rows: suspects.size }
}

// The seats in the order that the board is read.
pub fn reading_order(case: Case) -> List<Seat> {
  all_seats.sorted_by(seat => (place_of(case, seat).row, place_of(case, seat).column))
}

fn row_of(case: Case, shortcut: Seat) -> Int {
  case.people[..shortcut].count(person => person.deed is :shortcut(_))
}

fn steps_to_shortcut(case: Case, seat: Seat) -> Int {
  if case.obliged_by(seat).first() is some(next) { 1 + steps_to_shortcut(case, next) } else { 0 }
}
