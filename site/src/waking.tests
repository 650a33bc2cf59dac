// What a tab does about changes to the save that it didn't hear of.
import json
import test_tabs { BrowserTab, css }
import ./rules/inquiry { Inquiry, Move }
import ./rules/questioning { hearing }
import ./save_helpers { open_moves, save_key, save_of_case, saved, sleep_through }
import ./story/case { all_seats }
import ./story/generate { generate }
import ./views/steps { call, find, findings_shown, hear_everyone, pick, publish, says }

with test_tabs

const has_changed = "The inquiry has changed"

// The save, with more moves in its last case.
fn with_moves(text: Str, moves: List<Move>) -> Text {
  start = text.strip_suffix("]]]}") else panic("it isn't a save")
  start + moves.map(move => ",{json.encode(move)}").join("") + "]]]}"
}

fn clear_blythe() -> BrowserTab {
  tab = hear_everyone("/?case=42")
  tab.click("Findings")
  find(tab, "Made no difference", ["Major Blythe"])
  tab
}

// By a later move, or by an edit of the text.
fn with_blythe_blamed(text: Str) -> Text {
  each(with_moves(text, [:find(5, :alone)]), text.replace("no_difference", "alone"))
}

test "a waking tab shows the findings as they're saved" {
  tab = clear_blythe()
  sleep_through(tab, with_blythe_blamed(saved(tab)))
  expect findings_shown(tab) == ["Major Blythe: Mattered alone"]
}

test "nothing is published if the inquiry changes while the question is up" {
  tab = clear_blythe()
  tab.click("Publish the report")
  changed = with_blythe_blamed(saved(tab))
  sleep_through(tab, changed)
  tab.click("Publish")
  expect says(tab, has_changed) and saved(tab) == changed and tab.is_disabled("Aftermath")

  publish(tab)
  expect tab.is_visible("Major Blythe wins an appeal") and not says(tab, has_changed)
}

fn twelve_reenactments() -> List<Move> {
  all_seats.map(seat => Move.reenact([seat])) + [1, 2, 3].map(seat => Move.reenact([0, seat]))
}

test "a tab that slept through twelve reenactments doesn't show a thirteenth" {
  tab = hear_everyone("/?case=42")
  sleep_through(tab, with_moves(saved(tab), twelve_reenactments()))
  expect tab.is_visible("0 reenactments left") and tab.count(css("tbody tr")) == 12
  for name in ["Dr. Rao", "Mr. Chen"] { pick(tab, name) }
  expect tab.is_disabled("Reenact") and tab.count(css(".account")) == 0
}

test "nor does one that never heard that it had woken, and it says why not" {
  tab = hear_everyone("/?case=42")
  full = with_moves(saved(tab), twelve_reenactments())
  tab.store(:local, save_key, full, is_heard: false)
  for name in ["Dr. Rao", "Mr. Chen"] { pick(tab, name) }
  tab.click("Reenact")
  expect tab.count(css(".account")) == 0 and tab.texts(css(".film-title")) == ["The day itself"]
  expect says(tab, has_changed) and saved(tab) == full
}

// There's one question left to ask, and one reenactment to hold.
fn nearly_done() -> List<Move> {
  hearing(42).filter(move => move != :ask(1, :who_else)) + twelve_reenactments()[..11]
}

// There's one of each kind that the page makes.
const own_moves: List<Move> = [
  :ask(1, :who_else),
  :reenact([1, 3]),
  :confront(8, [0]),
  :find(5, :alone),
  :publish_report,
]

const other_moves: List<Move> = [:reenact([2, 3]), :confront(8, [1]), :find(5, :in_pair)]

// Opens the case and takes every step toward the move but the last, whose button it also returns.
fn prepare(move: Move, browser: Str) -> (BrowserTab, Text) {
  tab = open_moves(42, nearly_done(), browser: browser)
  match move {
    :ask(_, _) => {
      call(tab, "Dr. Rao")
      (tab, "Who else had a hand in it?")
    }
    :reenact(_) => {
      for name in ["Dr. Rao", "Mr. Chen"] { pick(tab, name) }
      (tab, "Reenact")
    }
    :confront(_, _) => {
      call(tab, "Young Kevin")
      tab.click("Confront Young Kevin")
      tab.click(css("dialog strong", text: "Reenactment 1"))
      (tab, "Put it to Young Kevin")
    }
    :find(_, _) => {
      tab.click("Findings")
      (tab, "Major Blythe: Mattered alone")
    }
    :publish_report | :publish_by_old_rules => {
      tab.click("Findings")
      tab.click("Publish the report")
      (tab, "Publish")
    }
  }
}

test "whatever it slept through, a waking tab looks like one that heard it" {
  set_time_limit(2m)
  (move, missed) = (own_moves[each(0..5)], (own_moves + other_moves)[each(0..8)])
  (sleeper, listener) = (prepare(move, "sleeper").0, prepare(move, "listener").0)
  changed = save_of_case(42, nearly_done() + [missed])
  sleep_through(sleeper, changed)
  listener.store(:local, save_key, changed)
  expect sleeper.screen() == listener.screen()
}

test "a move on a page that's out of date is saved if it's still allowed, or else the page says so" {
  set_time_limit(2m)
  (move, missed) = (own_moves[each(0..5)], (own_moves + other_moves)[each(0..8)])
  (tab, button) = prepare(move, "tab")
  newest = nearly_done() + [missed]
  tab.store(
    :local,
    save_key,
    save_of_case(42, newest),
    is_heard: move == :publish_report and each(true, false),
  )
  tab.click(button)

  // A yes to publishing is only a yes to the report as it was.
  is_made = move != :publish_report and Inquiry(generate(42), newest).allows(move)
  expect saved(tab) == save_of_case(42, if is_made { newest + [move] } else { newest })
  expect says(tab, has_changed) == not is_made
  if missed != :publish_report {
    expect not says(tab, "Off the record") and tab.is_disabled("Aftermath")
  }
}
