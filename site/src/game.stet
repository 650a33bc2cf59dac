// Which case is open, and what the chair has done in it. The address has the case's number, and the
// browser keeps the moves.
import router
import storage
import ./progress { Saved, mended, read_whole }
import ./rules/inquiry { Inquiry, Move }
import ./salvage { Remains, salvage }
import ./story/case { Case, CaseNumber, case_count }
import ./story/generate { generate }

// Where cases come from. A test can swap in one with other secrets, and see that nothing shows it.
pub port Cases {
  numbered(number: CaseNumber) pure -> Case
}

pub data Generator {}

pub Generator is Cases {
  fn numbered(self, number: CaseNumber) -> Case { generate(number) }
}

const save_key = "hovercraft-inquiry"

// This slot refuses a save with any damage in it, and so keeps that text under the spare key at the
// next move. The second only follows the text, so that the sound cases can be salvaged from it.
live saved = storage.slot(save_key, Saved {}, from_text: read_whole)
live saved_text = storage.slot<Text>(save_key, "", from_text: as_written)

fn as_written(text: Str) -> Text? { text }

live remains: Remains? = if @saved.is_unreadable { salvage(@saved_text.value) } else { none }
live games = if @remains is some(remains) { mended(@saved.value, remains) } else { @saved.value }

// A page that was open before the damage still has its games, so those aren't lost.
pub live lost_cases = (@remains?.lost else []).filter(lost => not @games.moves.has(lost)).sorted()
pub live has_nameless_loss = @saved.found is none and @remains?.has_nameless_loss == true
pub live is_all_lost = @saved.found is none and @saved.is_unreadable and @remains is none

pub live moves_by_case = @games.moves

pub live number: CaseNumber = number_in_address() else @games.latest
pub live case = Cases.numbered(@number)
pub live played_moves: List<Move> = @games.moves.get(@number) else []
pub live inquiry = Inquiry(@case, @played_moves)

fn number_in_address() -> CaseNumber? { CaseNumber.of(try (try router.query("case")).to_int()) }

// An address with no case in it means the latest, which changes with a move in any tab. So the
// number is written in at once, and a reload or Back then finds the same case.
task put_number_in_address {
  run while number_in_address() is none

  router.replace("?case={@number}")
}

// A tab that was asleep, as they often are on a phone, hasn't heard what was saved meanwhile.
pub fn catch_up() {
  @saved.read_again()
  @saved_text.read_again()
}

pub fn play(move: Move) {
  if not @inquiry.allows(move) { return }

  // The save may have been damaged without this tab hearing of it.
  catch_up()

  (played, salvaged) = (@number, @remains)
  @saved.change(it => {
    if salvaged is some(remains) { it = mended(it, remains) }
    it.add(played, move)
  })
}

pub fn open_case(wanted: CaseNumber) { router.push("?case={wanted}") }

// Opens a case that hasn't been played here, beginning the search at a random one.
pub fn open_new_case() {
  start = Random.below(case_count)
  for step in 0..case_count {
    candidate = (start + step) % case_count + 1
    if candidate != @number and not @games.moves.has(candidate) { return open_case(candidate) }
  }
}
