import test_tabs { css, open_tab, wait }
import ../rules/day { accident }
import ../story/generate { generate }
import ../story/shortcuts { Shortcut }

with test_tabs

test "the page opens with a film of the accident" {
  tab = open_tab("/")
  expect tab.count(css(".skirt")) == 1 and tab.count(css(".marrows.flat")) == 0
  wait(5s)
  expect tab.count(css(".skirt")) == 0 and tab.count(css(".marrows.flat")) == 0
  wait(5s)
  expect tab.count(css(".marrows.flat")) == 1
  expect tab.is_visible("Would Mr. Gribble please come to the lawn, and bring a bucket.")
}

test "the film can be paused, skipped, wound back and played again" {
  tab = open_tab("/")
  tab.click("Pause")
  wait(20s)
  expect tab.count(css(".marrows.flat")) == 0
  tab.click("Skip to the end")
  expect tab.count(css(".marrows.flat")) == 1
  tab.type("Position in the film", "5000")
  expect tab.count(css(".marrows.flat")) == 0 and tab.count(css(".lost-skirt")) == 1
  tab.click("Skip to the end")
  tab.click("Play")
  expect tab.count(css(".lost-skirt")) == 0
}

// The board has a blank card for each shortcut from the start, which is only fair if this holds.
test "the film of the accident shows a clue to each shortcut, and no others" {
  var shown = Set<Shortcut>()
  for number in [2, 4, 42, 45] {
    tab = open_tab("/?case={number}")
    taken = generate(number).shortcuts_in(accident)
    expect tab.count(css(".clue")) == taken.size
    for shortcut in taken {
      expect tab.count(css(".clue[data-shortcut={shortcut.name}]")) == 1
      shown.add(shortcut)
    }
  }

  expect shown.size == Shortcut.all.size
}

test "an arrow key moves the film far enough to see" {
  tab = open_tab("/")
  tab.type("Position in the film", "5000")
  for _ in 0..10 { tab.press_in("Position in the film", "right") }
  expect tab.value("Position in the film") == "5500"
}
