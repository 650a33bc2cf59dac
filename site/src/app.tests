// The page as a whole: its cases and links, two tabs at once, the rules, and a small phone.
import test_tabs { css, open_tab }
import ./rules/day { Mishap }
import ./save_helpers { early_save, open_save }
import ./story/case { all_seats }
import ./story/gazette { explanation }
import ./story/generate { generate }
import ./story/mishaps { happened }
import ./views/steps {
  ask_everything, call, case_shown, confront, hear_everyone, open_inquiry, pick, publish, reenact,
}

with test_tabs

test "a shared link opens the same case, unplayed" {
  tab = open_inquiry("/?case=812")
  ask_everything(tab)
  tab.click("Share")
  expect (tab.copied() else "").ends_with("/?case=812")

  friend = open_tab("/?case=812", browser: "friend")
  friend.click("Open the inquiry")
  ask_everything(friend)
  expect friend.texts(css(".answer")) == tab.texts(css(".answer"))
}

test "a game that was saved by the first version opens as it was left" {
  tab = open_save(early_save)
  expect case_shown(tab) == "Case 812"
  expect tab.texts(css(".story h3"))[5..8]
    == ["Mr. Chen is left in doubt", "Desmond is let off lightly", "Rev. Okafor wins an appeal"]
  tab.click("Reenactments")
  expect tab.texts(css("tbody button")) == ["Desmond", "Desmond and Rev. Okafor"]
}

// The fingerprints are taken from native code, and the page runs as JavaScript.
test "the page draws the same case from a number as the other tests do" {
  number = each(1, 2, 4, 1234, 5000, 9999)
  case = generate(number)
  tab = open_inquiry("/?case={number}")
  tab.click("Findings")
  publish(tab)
  expect tab.texts(css(".village .name")) == all_seats.map(seat => case.name(seat))
  expect tab.texts(css(".truth p"))[..4]
    == Mishap.all.map(mishap => "{happened(mishap)}. {explanation(case, mishap)}")
  expect tab.count(css(".arrow.real[aria-label*=request]"))
    == case.day.prompts.count(prompt => prompt is not none)
}

test "a number that isn't a case's opens the first case" {
  for query in ["0", "10000", "marrow", ""] {
    expect case_shown(open_tab("/?case={query}")) == "Case 45"
  }
}

test "two tabs share one record, and publishing in one closes it in both" {
  first = hear_everyone()
  second = open_tab("/")
  second.click("Reenactments")
  pick(second, "Mr. Chen")
  reenact(first, ["Desmond"])
  reenact(second, [])
  expect first.is_visible("10 reenactments left") and second.is_visible("10 reenactments left")

  pick(second, "Miss Finch")
  first.click("Findings")
  publish(first)
  reenact(second, [])
  expect second.is_visible("Off the record") and second.count(css("tbody tr")) == 2
}

test "the rules open and close" {
  tab = open_tab("/")
  tab.click("Rules")
  expect tab.has_text(css("dialog"), "stand-in marrows for 12 reenactments")
  expect tab.has_text(css("dialog"), "any reenactment that flattened them, alone or in a pair")
  for words in [
    "catches them out",
    "no evidence on appeal",
    "nine fair outcomes and none of these",
  ] {
    expect tab.has_text(css("dialog"), words)
  }

  tab.click("Quite so")
  expect tab.count(css("dialog")) == 0
}

test "every stage fits a small phone, even with the longest chain" {
  set_time_limit(2m)
  tab = hear_everyone("/?case=4")
  tab.resize(340, 700)
  reenact(tab, ["P.C. Dobbs"])
  confront(tab, "Desmond", 1)
  expect not tab.overflows_horizontally(css("html"))
  tab.click("Findings")
  publish(tab)
  for stage in ["Witnesses", "Reenactments", "Findings", "Aftermath"] {
    tab.click(stage)
    expect not tab.overflows_horizontally(css("html"))
  }
}

test "on a small phone, a dialog that has to scroll begins at its top" {
  set_time_limit(2m)
  tab = hear_everyone("/?case=42")
  for name in tab.texts(css(".decision .who")) { reenact(tab, [name]) }
  for name in ["Mr. Chen", "Miss Finch", "Big Sandra"] { reenact(tab, ["Desmond", name]) }
  tab.resize(340, 600)
  call(tab, "Young Kevin")
  for button in ["Rules", "Confront Young Kevin"] {
    tab.click(button)
    (box, title) = (tab.bounding_box(css("dialog")), tab.bounding_box(css("dialog h2")))
    expect box.x >= 0.0 and box.x + box.width <= 340.0 and title.y > box.y >= 0.0
    expect not tab.overflows_horizontally(css("dialog"))
    tab.press("escape")
  }

  confront(tab, "Young Kevin", 12)
  expect tab.has_text(css(".clerk"), "has retracted")
}

test "random clicking never breaks the page" {
  set_time_limit(2m)
  tab = hear_everyone()
  tab.set_frame_rate(4)
  tab.run_random_steps(80)
}
