// Where each card goes on the board. Every shortcut has a row, and whatever is said to have led to
// it stands to its left. Rows and columns count from 0.
import ../rules/changes { Seat, seat_count }
import ../rules/day { Mishap }
import ../rules/inquiry { Inquiry }
import ../story/case { all_seats }

pub data Place { column: Int, row: Int, rows: Int = 1 }

// All that the board's shape depends on, by seat. A blank card would give an excuse away just by
// where it stood, so this has only those that have been heard. The shortcuts have their rows from
// the start, since the film of the accident shows a clue to each.
pub type Layout { mishaps: List<Mishap?>, excuses: List<Seat?> }

pub fn Layout.new(inquiry: Inquiry) -> Layout {
  Layout {
    mishaps: List.filled_by(seat_count, seat => inquiry.case.people[seat].deed.direct_mishap()),
    excuses: List.filled_by(seat_count, seat => inquiry.known_excuse(seat)),
  }
}

// The board's shape gives away nothing but how many corners were cut for each mishap.
pub proof fn layout_keeps_secrets(one: Inquiry, other: Inquiry) {
  require one.looks_like(other)
  require every seat: Seat {
    one.case.people[seat].deed.direct_mishap() == other.case.people[seat].deed.direct_mishap()
  }

  claim Layout(one) == Layout(other)
}

// Every case has a favor in it, so there's always a column for those.
pub fn Layout.mishap_column(self) -> Int {
  if all_seats.any(seat => @steps_to_shortcut(seat) == 2) { 3 } else { 2 }
}

// The seat has to be one of those in `reading_order`.
pub fn Layout.place_of(self, seat: Seat) -> Place {
  obliged = @obliged_by(seat)
  first = obliged.first() else return Place { column: @mishap_column() - 1, row: @row_of(seat) }
  next = @place_of(first)
  Place { column: next.column - 1, row: next.row, rows: obliged.size }
}

pub fn Layout.place_of_mishap(self, mishap: Mishap) -> Place {
  suspects = all_seats.filter(seat => @mishaps[seat] == mishap)
  Place { column: @mishap_column(), row: @row_of(suspects[0]), rows: suspects.size }
}

// The seats that have a place on the board, in the order that it's read. Whoever asked a favor gets
// one when they're given as an excuse.
pub fn Layout.reading_order(self) -> List<Seat> {
  all_seats
    .filter(seat => @mishaps[seat] is not none or not @obliged_by(seat).is_empty())
    .sorted_by(seat => (@place_of(seat).row, @place_of(seat).column))
}

fn Layout.obliged_by(self, asker: Seat) -> List<Seat> {
  all_seats.filter(seat => @excuses[seat] == asker)
}

fn Layout.row_of(self, shortcut: Seat) -> Int {
  @mishaps[..shortcut].count(mishap => mishap is not none)
}

fn Layout.steps_to_shortcut(self, seat: Seat) -> Int {
  if @obliged_by(seat).first() is some(next) { 1 + @steps_to_shortcut(next) } else { 0 }
}
