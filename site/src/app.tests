import test_tabs { BrowserTab, css, open_tab }
import ./rules/day { Hazard }
import ./save_helpers { open_save, save_key, saved, spare_key }
import ./story/case { all_seats }
import ./story/gazette { explanation }
import ./story/generate { generate }
import ./story/hazards { happened }
import ./views/steps {
  ask_everything, call, case_shown, confront, hear_everyone, open_inquiry, pick, publish, reenact,
}

with test_tabs

test "a new case starts afresh, and the old one is kept" {
  tab = open_inquiry()
  ask_everything(tab)
  tab.click("New case")
  expect case_shown(tab) != "Case 45" and tab.is_visible("Open the inquiry")
  tab.click("Go back to it")
  expect case_shown(tab) == "Case 45" and tab.count(css(".answer")) == 3
}

test "the page comes back to the case that was last played" {
  tab = open_inquiry("/?case=7")
  tab.click("Findings")
  publish(tab)
  tab.visit("/")
  expect case_shown(tab) == "Case 7" and tab.is_visible("The Dithering Bugle")
  tab.click("Chair next year's inquiry")
  expect tab.is_visible("Open the inquiry")
  tab.back()
  expect case_shown(tab) == "Case 7"
}

test "a shared link opens the same case, unplayed" {
  tab = open_inquiry("/?case=812")
  ask_everything(tab)
  tab.click("Share")
  expect (tab.copied() else "").ends_with("/?case=812")

  friend = open_tab("/?case=812", browser: "friend")
  friend.click("Open the inquiry")
  ask_everything(friend)
  expect friend.texts(css(".answer")) == tab.texts(css(".answer"))
}

// The game wrote this when it first came out.
const early_save = `{"latest":812,"moves":[[812,[`
  + `{"ask":[6,"what"]},{"ask":[6,"why"]},{"ask":[6,"who_else"]},`
  + `{"ask":[7,"what"]},{"ask":[7,"why"]},{"ask":[7,"who_else"]},`
  + `{"reenact":[6]},{"reenact":[6,7]},`
  + `{"find":[6,"in_pair"]},{"find":[7,"no_difference"]},{"find":[7,"alone"]},"publish"]]]}`

test "a game that was saved by the first version opens as it was left" {
  tab = open_save(early_save)
  expect case_shown(tab) == "Case 812"
  expect tab.texts(css(".story h3"))[5..8]
    == ["Mr. Chen is left in doubt", "Desmond is let off lightly", "Rev. Okafor wins an appeal"]
  tab.click("Reenactments")
  expect tab.texts(css("tbody button")) == ["Desmond", "Desmond and Rev. Okafor"]
}

// The fingerprints are taken from native code, and the page runs as JavaScript.
test "the page draws the same case from a number as the other tests do" {
  number = each(1, 2, 4, 1234, 5000, 9999)
  case = generate(number)
  tab = open_inquiry("/?case={number}")
  tab.click("Findings")
  publish(tab)
  expect tab.texts(css(".village .name")) == all_seats.map(seat => case.name(seat))
  expect tab.texts(css(".truth p"))[..4]
    == Hazard.all.map(hazard => "{happened(hazard)}. {explanation(case, hazard)}")
  expect tab.count(css(".arrow.real[aria-label*=request]"))
    == case.day.prompts.count(prompt => prompt is not none)
}

test "a number that isn't a case's opens the first case" {
  for query in ["0", "10000", "marrow", ""] {
    expect case_shown(open_tab("/?case={query}")) == "Case 45"
  }
}

test "two tabs share one record, and publishing in one closes it in both" {
  first = hear_everyone()
  second = open_tab("/")
  second.click("Reenactments")
  pick(second, "Mr. Chen")
  reenact(first, ["Desmond"])
  reenact(second, [])
  expect first.is_visible("10 reenactments left") and second.is_visible("10 reenactments left")

  pick(second, "Miss Finch")
  first.click("Findings")
  publish(first)
  reenact(second, [])
  expect second.is_visible("Off the record") and second.count(css("tbody tr")) == 2
}

test "playing another case in another tab leaves this one alone" {
  first = open_inquiry()
  ask_everything(open_inquiry("/?case=7"))
  expect case_shown(first) == "Case 45"
}

test "a reload keeps the tab's own case, whatever has been played in another" {
  first = open_inquiry()
  ask_everything(first)
  ask_everything(open_inquiry("/?case=7"))
  first.reload()
  expect case_shown(first) == "Case 45"
}

test "Back finds an adjourned case, even after a reload" {
  tab = open_inquiry()
  ask_everything(tab)
  tab.click("New case")
  tab.click("Open the inquiry")
  ask_everything(tab)
  tab.reload()
  tab.back()
  expect case_shown(tab) == "Case 45" and tab.count(css(".answer")) == 3
}

test "going back while the question is up publishes nothing" {
  tab = open_inquiry()
  ask_everything(tab)
  tab.click("New case")
  tab.click("Open the inquiry")
  tab.click("Findings")
  tab.click("Publish the report")
  tab.back()
  expect tab.count(css("dialog")) == 0
  expect case_shown(tab) == "Case 45" and tab.is_disabled("Aftermath")
}

test "nor does going back to an adjourned case by its toast" {
  tab = open_inquiry()
  ask_everything(tab)
  before = saved(tab)
  tab.click("New case")
  tab.click("Open the inquiry")
  tab.click("Findings")
  tab.click("Publish the report")
  tab.click("Go back to it")
  expect tab.count(css("dialog")) == 0
  expect case_shown(tab) == "Case 45" and saved(tab) == before
}

test "a damaged save starts again, and the game goes on when nothing can be saved" {
  tab = open_save(`{"moves":[[45,[{"reenact":[[1,2,3]]}]]]}`)
  tab.set_storage_full(true)
  tab.click("Open the inquiry")
  ask_everything(tab)
  expect tab.count(css(".answer")) == 3
}

test "a save with a seat or a pair that can't be loses just that case, and isn't erased" {
  bad = each(`{"reenact":[1,2,3]}`, `{"reenact":[7,6]}`, `{"reenact":[6,6]}`, `{"ask":[9,"what"]}`)
  save = `{"moves":[[45,[{"ask":[4,"what"]}]],[7,[` + bad + "]]]}"
  tab = open_save(save)
  expect tab.count(css(".answer")) == 1
  tab.visit("/?case=7")
  tab.click("Open the inquiry")
  ask_everything(tab)
  expect tab.stored(:local, spare_key) == save
}

test "the newsletter goes when the browser forgets that the findings were published" {
  tab = open_inquiry()
  tab.click("Findings")
  publish(tab)
  expect tab.is_visible("What really happened")
  tab.store(:local, save_key, none)
  expect not tab.is_visible("What really happened") and tab.is_visible("Open the inquiry")
}

// What a newcomer would see of the opening, and then of each stage.
fn look_round(tab: BrowserTab) -> List<Text> {
  var seen: List<Text> = [tab.screen()]
  for target in ["Open the inquiry", "Reenactments", "Findings"] {
    tab.click(target)
    seen.push(tab.screen())
  }

  seen
}

test "once a save has gone, nothing is left of it at any stage" {
  set_time_limit(2m)
  stage = each("Witnesses", "Reenactments", "Findings", "Aftermath")
  tab = open_save(early_save)
  tab.click("Witnesses")
  pick(tab, "Rev. Okafor")
  tab.click(stage)
  if stage == "Reenactments" { reenact(tab, ["Rev. Okafor"]) }
  if stage is "Reenactments" | "Aftermath" { pick(tab, "Desmond") }
  if stage == "Aftermath" { tab.click(stage) }

  tab.store(:local, save_key, none)
  expect look_round(tab) == look_round(open_tab("/?case=812", browser: "newcomer"))
}

test "an open page keeps its game if the save is damaged, and mends that at the next move" {
  tab = open_inquiry()
  tab.click("What did you do that day?")
  before = tab.screen()
  tab.store(:local, save_key, "marrow")
  expect tab.screen() == before
  tab.click("Why did you do that?")
  tab.reload()
  expect tab.count(css(".answer")) == 2
}

test "the rules open and close" {
  tab = open_tab("/")
  tab.click("Rules")
  expect tab.has_text(css("dialog"), "stand-in marrows for 12 reenactments")
  expect tab.has_text(css("dialog"), "any reenactment that flattened them, alone or in a pair")
  for words in [
    "catches them out",
    "no evidence on appeal",
    "nine fair outcomes and none of these",
  ] {
    expect tab.has_text(css("dialog"), words)
  }

  tab.click("Quite so")
  expect tab.count(css("dialog")) == 0
}

test "every stage fits a small phone, even with the longest chain" {
  set_time_limit(2m)
  tab = hear_everyone("/?case=4")
  tab.resize(340, 700)
  reenact(tab, ["P.C. Dobbs"])
  confront(tab, "Desmond", 1)
  expect not tab.overflows_horizontally(css("html"))
  tab.click("Findings")
  publish(tab)
  for stage in ["Witnesses", "Reenactments", "Findings", "Aftermath"] {
    tab.click(stage)
    expect not tab.overflows_horizontally(css("html"))
  }
}

test "on a small phone, a dialog that has to scroll begins at its top" {
  set_time_limit(2m)
  tab = hear_everyone("/?case=42")
  for name in tab.texts(css(".decision .who")) { reenact(tab, [name]) }
  for name in ["Mr. Chen", "Miss Finch", "Big Sandra"] { reenact(tab, ["Desmond", name]) }
  tab.resize(340, 600)
  call(tab, "Young Kevin")
  for button in ["Rules", "Confront Young Kevin"] {
    tab.click(button)
    (box, title) = (tab.bounding_box(css("dialog")), tab.bounding_box(css("dialog h2")))
    expect box.x >= 0.0 and box.x + box.width <= 340.0 and title.y > box.y >= 0.0
    expect not tab.overflows_horizontally(css("dialog"))
    tab.press("escape")
  }

  confront(tab, "Young Kevin", 12)
  expect tab.has_text(css(".clerk"), "has retracted")
}

test "random clicking never breaks the page" {
  set_time_limit(2m)
  tab = hear_everyone()
  tab.set_frame_rate(4)
  tab.run_random_steps(80)
}
