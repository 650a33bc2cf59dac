// Which case is open, and what the chair has done in it. The address has the case's number, and the
// browser keeps the moves.
import json { Json }
import router
import storage
import ./rules/inquiry { Inquiry, Move }
import ./story/case { Case, CaseNumber, case_count }
import ./story/generate { generate }

// It has a Labrador in it, which makes it a good one to begin with.
const first_case = 45

// Where cases come from. A test can swap in one with other secrets, and see that nothing shows it.
pub port Cases {
  numbered(number: CaseNumber) pure -> Case
}

pub data Generator {}

pub Generator is Cases {
  fn numbered(self, number: CaseNumber) -> Case { generate(number) }
}

data Saved { latest: CaseNumber = first_case, moves: Map<Int, List<Move>> = Map() }
Saved is Json

fn Saved.add(edit self, number: CaseNumber, move: Move) {
  // The move goes on the end of its own case's list, and no other move is added or lost.
  claim @moves.get(number) == ((old @moves).get(number) else []) + [move]
  claim every other: Int {
    other == number or @moves.get(other) == (old @moves).get(other)
  }

  @latest = number
  @moves.get_or_insert(number, []).push(move)
}

live saved = storage.slot("hovercraft-inquiry", Saved {})

pub live number: CaseNumber = number_in_address() else @saved.value.latest
pub live case = Cases.numbered(@number)
pub live inquiry = Inquiry(@case, @saved.value.moves.get(@number) else [])

fn number_in_address() -> CaseNumber? { CaseNumber.of(try (try router.query("case")).to_int()) }

// An address with no case in it means the latest, which changes with a move in any tab. So the
// number is written in at once, and a reload or Back then finds the same case.
task put_number_in_address {
  run while number_in_address() is none

  router.replace("?case={@number}")
}

pub fn play(move: Move) {
  if not @inquiry.allows(move) { return }
  played = @number
  @saved.change(it => it.add(played, move))
}

pub fn open_case(wanted: CaseNumber) { router.push("?case={wanted}") }

// Opens a case that hasn't been played here, beginning the search at a random one.
pub fn open_new_case() {
  start = Random.below(case_count)
  for step in 0..case_count {
    candidate = (start + step) % case_count + 1
    if candidate != @number and not @saved.value.moves.has(candidate) {
      return open_case(candidate)
    }
  }
}
