import test_tabs { css, open_tab }
import ../save_helpers { saved }
import ./steps { ask_everything, hear_everyone, open_inquiry }

with test_tabs

test "a witness's answers bring others to the bench" {
  tab = open_inquiry()
  expect tab.texts(css(".bench .name")) == ["Desmond", "Rev. Okafor"]
  expect tab.is_disabled("Why did you do that?")
  ask_everything(tab)
  expect tab.texts(css(".answer")) == [
    "I took a passenger. Biscuit is a Labrador, and somewhat over the design weight.",
    "I'd lost two hours hunting for Lady Agatha's tortoise, and by then I was past caring.",
    "Young Kevin was asking around for a nail, and wanted to know how many amps it was.",
  ]
  expect tab.texts(css(".bench .name")) == ["Desmond", "Rev. Okafor", "Lady Agatha", "Young Kevin"]
  expect tab.count(css(".vacant")) == 5
}

test "a witness can be left half heard, and is remembered after a reload" {
  tab = open_inquiry()
  tab.click("Who else had a hand in it?")
  tab.click("Young Kevin, 3 questions left")
  expect tab.count(css(".answer")) == 0
  tab.reload()
  tab.click("Desmond, 2 questions left")
  expect tab.count(css(".answer")) == 1
}

test "the Enter key alone gets through a witness, and on to the next" {
  tab = open_inquiry()
  tab.click("What did you do that day?")
  for _ in 0..2 { tab.press("enter") }
  expect tab.is_focused("Call Rev. Okafor")
  tab.press("enter")
  expect tab.has_text(css(".box h2"), "Rev. Okafor") and tab.is_focused("What did you do that day?")
}

test "following the button reaches every witness" {
  tab = hear_everyone()
  expect tab.is_visible("Pick one or two decisions to change.")
  tab.click("Witnesses")
  expect tab.count(css(".bench .name")) == 9 and tab.count(css(".bench .count")) == 0
}

test "one button asks whatever is left, in order, as if each had been pressed" {
  asked = each("", "What did you do that day?", "Who else had a hand in it?")
  (tab, by_hand) = (open_inquiry(), open_tab("/", browser: "by hand"))
  by_hand.click("Open the inquiry")
  for each_tab in [tab, by_hand] {
    if not asked.is_empty() { each_tab.click(asked) }
  }

  tab.click("Ask all remaining questions")
  for question in by_hand.texts(css(".question")) { by_hand.click(question) }
  expect tab.count(css(".answer")) == 3 and tab.screen() == by_hand.screen()
  expect saved(tab) == saved(by_hand)
  expect tab.is_focused("Call Rev. Okafor") and not tab.is_visible("Ask all remaining questions")
}
