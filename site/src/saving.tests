// What becomes of moves that couldn't be saved when they were made.
import test_tabs { BrowserTab, css, open_tab }
import ./views/steps {
  cases_listed, find, findings_shown, hear_everyone, open_inquiry, publish, says,
}

with test_tabs

const not_saved = "Your changes couldn't be saved on this device."

fn dropped_from(number: Int) -> Text { "Your unsaved moves in case {number} were dropped" }

// In case 42, a finding on Big Sandra is saved and one on Desmond isn't. The storage is still full.
fn fail_one_save() -> BrowserTab {
  tab = hear_everyone("/?case=42")
  tab.click("Findings")
  find(tab, "Mattered alone", ["Big Sandra"])
  expect not says(tab, not_saved)
  tab.set_storage_full(true)
  find(tab, "Mattered alone", ["Desmond"])
  expect says(tab, not_saved)
  tab.click("Dismiss")
  expect not says(tab, not_saved)
  tab
}

test "every move that can't be saved says so, even after the notice was dismissed" {
  tab = fail_one_save()
  find(tab, "Mattered alone", ["Miss Finch"])
  expect says(tab, not_saved)
}

test "once there's room, the next move saves all of a tab's moves, and keeps another tab's" {
  set_time_limit(2m)
  first = fail_one_save()
  find(first, "Mattered alone", ["Miss Finch"])
  if says(first, not_saved) { first.click("Dismiss") }
  first.set_storage_full(false)
  second = open_inquiry("/?case=7")
  second.click("What did you do that day?")
  publish(first)

  for _ in 0..2 {
    for tab in [first, second] {
      expect cases_listed(tab) == ["Case 42: Inquiry Into Inquiry Demanded", "Case 7: Adjourned"]
      expect not says(tab, not_saved) and not says(tab, "dropped")
      tab.reload()
    }
  }

  expect first.is_visible("The Dithering Bugle") and second.count(css(".answer")) == 1
  first.click("Findings")
  expect findings_shown(first)
    == ["Big Sandra: Mattered alone", "Desmond: Mattered alone", "Miss Finch: Mattered alone"]
}

test "another tab's saved moves in the same case stand, and the unsaved ones are dropped" {
  first = fail_one_save()
  first.set_storage_full(false)
  second = open_tab("/?case=42")
  find(second, "Made no difference", ["Major Blythe"])
  kept: List<Text> = ["Big Sandra: Mattered alone", "Major Blythe: Made no difference"]
  expect findings_shown(first) == kept
  expect says(first, dropped_from(42)) and not says(second, "dropped")

  find(first, "Mattered alone", ["Miss Finch"])
  for tab in [first, second] {
    tab.reload()
    expect findings_shown(tab) == kept + ["Miss Finch: Mattered alone"]
  }
}
