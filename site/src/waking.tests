// What a tab does about changes to the save that it didn't hear of.
import json
import test_tabs { BrowserTab, css, open_tab }
import ./rules/inquiry { Move }
import ./story/case { all_seats }
import ./views/steps { find, findings_shown, hear_everyone, pick, publish, says }

with test_tabs

const save_key = "hovercraft-inquiry"
const has_changed = "The inquiry has changed"

fn saved(tab: BrowserTab) -> Text { tab.stored(:local, save_key) else panic("nothing is saved") }

// The save, with more moves in its last case.
fn with_moves(text: Str, moves: List<Move>) -> Text {
  start = text.strip_suffix("]]]}") else panic("it isn't a save")
  start + moves.map(move => ",{json.encode(move)}").join("") + "]]]}"
}

fn sleep_through(tab: BrowserTab, text: Str) {
  tab.hide()
  tab.store(:local, save_key, text, is_heard: false)
  tab.show()
}

fn clear_blythe() -> BrowserTab {
  tab = hear_everyone("/?case=42")
  tab.click("Findings")
  find(tab, "Made no difference", ["Major Blythe"])
  tab
}

// By a later move, or by an edit of the text.
fn with_blythe_blamed(text: Str) -> Text {
  each(with_moves(text, [:find(5, :alone)]), text.replace("no_difference", "alone"))
}

test "a waking tab shows the findings as they're saved" {
  tab = clear_blythe()
  sleep_through(tab, with_blythe_blamed(saved(tab)))
  expect findings_shown(tab) == ["Major Blythe: Mattered alone"]
}

test "nothing is published if the inquiry changes while the question is up" {
  tab = clear_blythe()
  tab.click("Publish the report")
  changed = with_blythe_blamed(saved(tab))
  sleep_through(tab, changed)
  if tab.is_visible("Publish") { tab.click("Publish") }
  expect says(tab, has_changed) and saved(tab) == changed and tab.is_disabled("Aftermath")

  publish(tab)
  expect tab.is_visible("Major Blythe wins an appeal") and not says(tab, has_changed)
}

fn twelve_reenactments() -> List<Move> {
  all_seats.map(seat => Move.reenact([seat])) + [1, 2, 3].map(seat => Move.reenact([0, seat]))
}

test "a tab that slept through twelve reenactments doesn't show a thirteenth" {
  tab = hear_everyone("/?case=42")
  sleep_through(tab, with_moves(saved(tab), twelve_reenactments()))
  expect tab.is_visible("0 reenactments left") and tab.count(css("tbody tr")) == 12
  for name in ["Dr. Rao", "Mr. Chen"] { pick(tab, name) }
  expect tab.is_disabled("Reenact") and tab.count(css(".account")) == 0
}

test "nor does one that never heard that it had woken, and it says why not" {
  tab = hear_everyone("/?case=42")
  full = with_moves(saved(tab), twelve_reenactments())
  tab.store(:local, save_key, full, is_heard: false)
  for name in ["Dr. Rao", "Mr. Chen"] { pick(tab, name) }
  tab.click("Reenact")
  expect tab.count(css(".account")) == 0 and tab.texts(css(".film-title")) == ["The day itself"]
  expect says(tab, has_changed) and saved(tab) == full
}
