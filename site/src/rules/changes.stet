// What the chair asks to have done differently in a reenactment.

pub const seat_count = 9

// Each person before the inquiry has a seat, and made one decision. Seats are in the order in which
// the decisions were made.
pub type Seat = Int where 0 <= it < seat_count

// Up to two decisions. A pair is kept in order, so that there's only one way to write it.
pub type Changes = List<Seat> where it.size < 2 or (it.size == 2 and it[0] < it[1])

pub fn alone(seat: Seat) -> Changes {
  claim every other: Seat { result.has(other) == (other == seat) }

  [seat]
}

// Somebody who is paired with themselves is alone.
pub fn together(one: Seat, other: Seat) -> Changes {
  claim every seat: Seat { result.has(seat) == (seat == one or seat == other) }

  if one == other { [one] } else { [min(one, other), max(one, other)] }
}

// Selects a decision, or lets go of one that's selected. There's no room for a third, so that gives
// none.
pub fn toggled(changes: Changes, seat: Seat) -> Changes? {
  claim (result is none) == (changes.size == 2 and not changes.has(seat))
  claim if result is some(next) {
    every other: Seat { next.has(other) == (changes.has(other) != (other == seat)) }
  }

  match changes {
    [] => alone(seat)
    [only] if only == seat => []
    [only] => together(only, seat)
    [first, second] if first == seat => alone(second)
    [first, second] if second == seat => alone(first)
    else => none
  }
}

expect toggled([5], 2) == [2, 5]
expect toggled([2, 5], 2) == [5]
expect toggled([2, 5], 7) is none
