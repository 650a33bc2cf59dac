// Reads a damaged save one case at a time, to keep all that can be kept.
import json { Json, RawJson }
import ./rules/inquiry { Move }
import ./story/case { CaseNumber }

pub data Remains {
  latest: CaseNumber?,
  moves: Map<Int, List<Move>> = Map(),
  lost: List<CaseNumber> = [],
  // Something else was lost too, and not even its number could be read.
  has_nameless_loss: Bool = false,
}

pub fn Remains.has_loss(self) -> Bool { @has_nameless_loss or not @lost.is_empty() }

// The shape of progress.stet's `Saved`, with each part left unread. Every save has its list of
// cases.
data Outline { latest: RawJson?, moves: List<RawJson> }
Outline is Json

type Entry = sound(CaseNumber, List<Move>) | damaged(CaseNumber) | nameless

spec fn Entry.is_for(self, number: CaseNumber) -> Bool {
  self is :sound(own, _) | :damaged(own) and own == number
}

// It's none if the text can't be split into cases.
pub fn salvage(text: Str) -> Remains? {
  outline = try json.try_decode<Outline>(text)
  gather(read_as<CaseNumber>(outline.latest), outline.moves.map(read_entry))
}

fn read_as<T: Json + Owned>(piece: RawJson?) -> T? { json.try_decode<T>((try piece).text()) }

// A sound entry is written `[number, [move, …]]`.
fn read_entry(entry: RawJson) -> Entry {
  pieces = read_as<List<RawJson>>(entry) else return :nameless
  number = read_as<CaseNumber>(pieces.first()) else return :nameless
  [_, moves] = pieces else return :damaged(number)
  :sound(number, read_as<List<Move>>(moves) else return :damaged(number))
}

fn gather(latest: CaseNumber?, entries: [Entry]) -> Remains {
  // A case is lost just when its entry is damaged or it has several, and then none of its moves is
  // kept.
  claim every number: CaseNumber {
    result.lost.has(number)
      == (entries.has(:damaged(number)) or entries.count(entry => entry.is_for(number)) > 1)
  }

  claim every number in result.lost { not result.moves.has(number) }

  // Every other case is kept, with the moves that were saved for it.
  claim every entry in entries {
    if entry is :sound(number, moves) {
      result.lost.has(number) or result.moves.get(number) == moves
    }
  }

  claim every number: CaseNumber {
    if result.moves.get(number) is some(moves) { entries.has(:sound(number, moves)) }
  }

  var remains = Remains { latest, has_nameless_loss: entries.has(:nameless) }
  for at, entry in entries {
    invariant every number: CaseNumber {
      spec copies = entries[..at].count(done => done.is_for(number))
      remains.lost.has(number) == (entries[..at].has(:damaged(number)) or copies > 1)
        and remains.moves.has(number) == (copies > 0 and not remains.lost.has(number))
    }

    invariant every done in entries[..at] {
      if done is :sound(number, moves) {
        remains.lost.has(number) or remains.moves.get(number) == moves
      }
    }

    match entry {
      :sound(number, _) | :damaged(number) if remains.lost.has(number) => {}
      :sound(number, moves) if not remains.moves.has(number) => remains.moves[number] = moves
      // Of two entries with one number, there's no telling which is that case's own.
      :sound(number, _) | :damaged(number) => {
        _ = remains.moves.swap_remove(number)
        remains.lost.push(number)
      }
      :nameless => {}
    }
  }

  remains
}
