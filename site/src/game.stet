// Which case is open, and what the chair has done in it. The address has the case's number, and the
// browser keeps the moves.
import router
import storage
import ./progress { Progress, Saved, read_sound }
import ./rules/inquiry { Inquiry, Move }
import ./story/case { Case, CaseNumber, case_count }
import ./story/generate { generate }
import ./warnings

// Where cases come from. A test can swap in one with other secrets, and see that nothing shows it.
pub port Cases {
  numbered(number: CaseNumber) pure -> Case
}

pub data Generator {}

pub Generator is Cases {
  fn numbered(self, number: CaseNumber) -> Case { generate(number) }
}

const save_key = "hovercraft-inquiry"

// The slot is only for writing. It refuses a save with any damage in it, and so keeps that text
// under a spare key at the next move. Once it has failed to save, it stops following other tabs, so
// nothing on the page goes by what it holds.
live slot = storage.slot(save_key, Saved {}, from_text: read_sound, shows_notice: false)
live other_tabs = storage.watch(save_key, on.outside_change: catch_up())

// The slot has just read the save, so this starts from its reading.
var progress = Progress(saved_text(), @slot.found)
live games = @progress.games()

fn saved_text() -> Text? { Storage.get(:local, save_key) }

pub live loss = @progress.loss()
pub live moves_by_case = @games.moves

pub live number: CaseNumber = number_in_address() else @games.latest
pub live case = Cases.numbered(@number)
pub live played_moves = @games.moves_in(@number)
pub live inquiry = Inquiry(@case, @played_moves)

// How many times the open case has lost moves that the page had shown. The save may have been
// cleared or damaged, or another tab's moves may have taken the place of unsaved ones.
pub var rewrites = 0

fn number_in_address() -> CaseNumber? { CaseNumber.of(try (try router.query("case")).to_int()) }

// An address with no case in it means the latest, which changes with a move in any tab. So the
// number is written in at once, and a reload or Back then finds the same case.
task put_number_in_address {
  run while number_in_address() is none

  router.replace("?case={@number}")
}

// A tab that was asleep, as they often are on a phone, hasn't heard what was saved meanwhile.
task catch_up_on_waking {
  loop {
    await Window.wait_for(["visibilitychange", "pageshow", "focus"])
    catch_up()
  }
}

pub fn catch_up() {
  @slot.read_again()
  text = saved_text()
  if text == @progress.text { return }
  shown = copy @played_moves
  dropped = @progress.take_in(text)
  if not @played_moves.starts_with(shown) { @rewrites += 1 }
  if dropped.is_empty() { return }
  if not @progress.has_unsaved_moves() { warnings.clear() }
  warnings.say_dropped(dropped)
}

// Whether a case's moves are no longer those that were seen, going by the save as it is now.
pub fn has_changed(played: CaseNumber, seen: [Move]) -> Bool {
  catch_up()
  @games.moves_in(played) != seen
}

pub fn play(move: Move) {
  if not @inquiry.allows(move) { return }

  // The save may have changed without this tab hearing of it.
  catch_up()
  if not @inquiry.allows(move) { return warnings.say_not_made() }

  @progress.add(@number, move)
  @slot.set(@games)
  if @slot.has_failed {
    @progress.note_not_saved()
    warnings.say_not_saved()
  } else {
    @progress.note_saved(saved_text())
    warnings.clear()
  }
}

pub fn open_case(wanted: CaseNumber) { router.push("?case={wanted}") }

// Opens a case that hasn't been played here, beginning the search at a random one.
pub fn open_new_case() {
  start = Random.below(case_count)
  for step in 0..case_count {
    candidate = (start + step) % case_count + 1
    if candidate != @number and not @games.moves.has(candidate) { return open_case(candidate) }
  }
}
