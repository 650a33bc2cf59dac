// The moves that have been made in each case, and what becomes of them when the save changes.
import json { Json }
import ./rules/inquiry { Move }
import ./salvage { Remains, salvage }
import ./story/case { CaseNumber }

// It has a Labrador in it, which makes it a good one to begin with.
const first_case = 45

pub data Saved { latest: CaseNumber = first_case, moves: Map<Int, List<Move>> = Map() }
pub Saved is Json

pub fn Saved.moves_in(self, number: Int) -> List<Move> { @moves.get(number) else [] }

fn Saved.add(edit self, number: CaseNumber, move: Move) {
  // The move goes on the end of its own case's list, and no other move is added or lost.
  claim @moves.get(number) == ((old @moves).get(number) else []) + [move]
  claim every other: Int {
    other == number or @moves.get(other) == (old @moves).get(other)
  }

  @latest = number
  @moves.get_or_insert(number, []).push(move)
}

// Takes in the cases that a damaged save still has. The page may know more than the save does, if
// it was open before the damage, and it keeps that.
fn mended(known: Saved, remains: Remains) -> Saved {
  // A sound case has all the moves that were saved for it, and no other case is touched.
  claim every number: Int {
    (own, kept) = (known.moves.get(number), result.moves.get(number))
    match remains.moves.get(number) {
      none => kept == own
      some(moves) =>
        kept == moves or (kept == own and own is some(more) and more.starts_with(moves))
    }
  }

  var all = Saved { ..copy known, latest: remains.latest else known.latest }
  for number, moves in remains.moves {
    is_known = known.moves.get(number) is some(own) and own.starts_with(moves)
    if not is_known { all.moves[number] = moves }
  }

  all
}

// What a text from the browser turns out to be. A hopeless one can't even be split into cases.
type Reading = missing | sound(Saved) | damaged(Remains) | hopeless

// It's salvaged first, since the JSON reader alone would take any number for a case's, let one
// entry replace another, and make do with no list at all.
fn read_save(text: Text?) -> Reading {
  written = text else return :missing
  remains = salvage(written) else return :hopeless
  if remains.has_loss() { return :damaged(remains) }
  :sound(json.try_decode<Saved>(written) else return :damaged(remains))
}

// It's none if the save has any damage.
pub fn read_sound(text: Str) -> Saved? {
  match take read_save(text) {
    :sound(games) => games
    :missing | :damaged(_) | :hopeless => none
  }
}

// What state the save is in. It's what's left of a `Reading` once the games have been taken in.
type State = missing | sound | damaged(lost: List<CaseNumber>, has_nameless_loss: Bool) | hopeless

// All that one tab knows of the save and the games.
pub type Progress {
  // The save as this tab last saw it.
  pub readonly text: Text? = none,
  state: State = :missing,
  // The games in it, with any that this tab has kept from before the damage.
  stored: Saved = Saved {},
  // The moves that come after those, and have yet to be saved.
  unsaved: Saved = Saved {},
  // It has read or written a sound save since it last found none.
  had_sound_save: Bool = false,
  // Its last move couldn't be saved.
  has_failed: Bool = false,
}

// `sound` has the games in the text if it's sound, so that a long save isn't read twice.
pub fn Progress.new(text: Text?, sound: Saved?) -> Progress {
  if sound is some(games) { return of_sound_save(text, games) }
  var progress = Progress {}
  _ = progress.take_in(text)
  progress
}

fn of_sound_save(text: Text?, take games: Saved) -> Progress {
  Progress { text, state: :sound, stored: games, had_sound_save: true }
}

// What the damage to a save has cost one tab.
pub type Loss = games(cases: List<CaseNumber>, has_nameless: Bool) | everything

const no_loss = Loss.games([], false)

// A page that was open before the damage still has its games, so those aren't lost. If the
// damage names no case, such a page can't tell whether it has that game, and reports nothing.
pub fn Progress.loss(self) -> Loss {
  has_own_games = @had_sound_save or @has_failed
  match @state {
    :missing | :sound => no_loss
    :damaged(lost, has_nameless_loss) => {
      cases =
        lost.filter(number => not @stored.moves.has(number) and not @unsaved.moves.has(number))
      :games(cases.sorted(), has_nameless_loss and not has_own_games)
    }
    :hopeless if has_own_games or not @stored.moves.is_empty() => no_loss
    :hopeless => :everything
  }
}

pub fn Progress.has_unsaved_moves(self) -> Bool { not @unsaved.moves.is_empty() }

// What the page shows, and what it saves at a move.
pub fn Progress.games(self) -> Saved {
  claim every number: Int {
    result.moves_in(number) == @stored.moves_in(number) + @unsaved.moves_in(number)
  }

  var all = copy @stored
  if @has_unsaved_moves() { all.latest = @unsaved.latest }
  for number, moves in @unsaved.moves { all.moves[number] = @stored.moves_in(number) + moves }
  all
}

pub fn Progress.add(edit self, number: CaseNumber, move: Move) {
  claim every any_case: Int {
    spec before = (old self).games().moves_in(any_case)
    @games().moves_in(any_case) == if any_case == number { before + [move] } else { before }
  }

  @unsaved.add(number, move)
}

// The games have been saved, as this text.
pub fn Progress.note_saved(edit self, text: Text?) {
  claim not @has_unsaved_moves()
  claim every number: Int {
    @games().moves_in(number) == (old self).games().moves_in(number)
  }

  self = of_sound_save(text, @games())
}

pub fn Progress.note_not_saved(edit self) { @has_failed = true }

// Reads the save as it is now, and returns the cases whose unsaved moves had to be dropped.
pub fn Progress.take_in(edit self, text: Text?) -> List<Int> {
  @text = text
  match take read_save(text) {
    :missing => {
      (@state, @had_sound_save) = (:missing, false)
      @follow(Saved {})
    }
    :sound(games) => {
      (@state, @had_sound_save) = (:sound, true)
      @follow(games)
    }
    :damaged(remains) => {
      @state = :damaged(remains.lost, remains.has_nameless_loss)
      @follow(mended(@stored, remains))
    }
    // There's nothing to take in, so the tab keeps what it had.
    :hopeless => {
      @state = :hopeless
      []
    }
  }
}

fn Progress.follow(edit self, take newest: Saved) -> List<Int> {
  // Where the save has changed, its moves stand. Every other case keeps its unsaved moves too.
  claim every number: Int {
    spec has_changed = newest.moves_in(number) != (old @stored).moves_in(number)
    result.has(number) == (has_changed and (old @unsaved).moves.has(number))
      and @games().moves_in(number)
        == if has_changed { newest.moves_in(number) } else { (old self).games().moves_in(number) }
  }

  // No saved move is written over, and no unsaved one goes unless its case is reported.
  claim every number: Int {
    @games().moves_in(number).starts_with(newest.moves_in(number))
  }

  claim every number: Int {
    result.has(number) or @unsaved.moves_in(number) == (old @unsaved).moves_in(number)
  }

  clashes =
    @unsaved.moves.keys().filter(number => newest.moves_in(number) != @stored.moves_in(number))
  @unsaved.moves.retain((number, _) => not clashes.has(number))
  @stored = newest
  clashes
}
