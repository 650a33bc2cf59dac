// What a chair can do and see from the page. The inquiry is private, so a chair who's given a Desk
// can't look at the truth, or at a reenactment that there was no room for.
import ../rules/changes { Changes, Seat }
import ../rules/day { Mishap, Replay }
import ../rules/inquiry { Inquiry, Move }
import ./case { Case }

pub type Desk { inquiry: Inquiry, moves: List<Move> = [] }

pub fn Desk.new(case: Case) -> Desk { Desk { inquiry: Inquiry(case, []) } }

pub fn Desk.play(edit self, move: Move) {
  expect (@inquiry.case.number, move, @inquiry.allows(move)) == (@inquiry.case.number, move, true)
  @inquiry.play(move)
  @moves.push(move)
}

pub fn Desk.bench(self) -> List<Seat> { @inquiry.summoned }

pub fn Desk.excuse(self, seat: Seat) -> Seat? { @inquiry.known_excuse(seat) }

pub fn Desk.record(self) -> List<Changes> { @inquiry.record.held }

// Those whose cards have an arrow to this mishap.
pub fn Desk.suspects(self, mishap: Mishap) -> List<Seat> {
  @inquiry.case.suspects(mishap).filter(seat => @inquiry.has_confessed(seat))
}

// How a reenactment went, if it's on the record.
pub fn Desk.seen(self, changes: Changes) -> Replay? {
  if @inquiry.record.has(changes) { @inquiry.case.day.reenact(changes) } else { none }
}

// Holds a reenactment, unless it's already on the record.
pub fn Desk.watch(edit self, changes: Changes) -> Replay {
  if not @inquiry.record.has(changes) { @play(:reenact(changes)) }
  @seen(changes) else panic("the reenactment wasn't recorded")
}

// As the browser would save them.
pub fn Desk.saved_moves(self) -> List<Move> { @moves }
