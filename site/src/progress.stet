// The moves that have been made in each case, and what becomes of them when the save changes.
import json { Json }
import ./rules/inquiry { Move }
import ./salvage { Remains, salvage }
import ./story/case { CaseNumber }

// It has a Labrador in it, which makes it a good one to begin with.
const first_case = 45

pub data Saved { latest: CaseNumber = first_case, moves: Map<Int, List<Move>> = Map() }
pub Saved is Json

pub fn Saved.add(edit self, number: CaseNumber, move: Move) {
  // The move goes on the end of its own case's list, and no other move is added or lost.
  claim @moves.get(number) == ((old @moves).get(number) else []) + [move]
  claim every other: Int {
    other == number or @moves.get(other) == (old @moves).get(other)
  }

  @latest = number
  @moves.get_or_insert(number, []).push(move)
}

// Takes in the cases that a damaged save still has. The page may know more than the save does, if
// it was open before the damage or hasn't been able to save since, and it keeps that.
pub fn mended(known: Saved, remains: Remains) -> Saved {
  // A sound case has all the moves that were saved for it, and no other case is touched.
  claim every number: Int {
    (own, kept) = (known.moves.get(number), result.moves.get(number))
    match remains.moves.get(number) {
      none => kept == own
      some(moves) =>
        kept == moves or (kept == own and own is some(more) and more.starts_with(moves))
    }
  }

  var all = Saved { ..copy known, latest: remains.latest else known.latest }
  for number, moves in remains.moves {
    is_known = known.moves.get(number) is some(own) and own.starts_with(moves)
    if not is_known { all.moves[number] = moves }
  }

  all
}

// It's none if the save has any damage. The JSON reader alone would take any number for a case's,
// let one entry replace another, and make do with no list at all.
pub fn read_whole(text: Str) -> Saved? {
  if (try salvage(text)).has_loss() { return none }
  json.try_decode<Saved>(text)
}
