import test_tabs { css }
import ./steps { find, hear_everyone, open_inquiry, publish, reenact }

with test_tabs

test "each person is shown with the reenactments that changed them" {
  tab = hear_everyone()
  reenact(tab, ["Big Sandra"])
  reenact(tab, ["Big Sandra", "Mr. Chen"])
  tab.click("On to the findings")
  expect tab.texts(css(".results span"))[6..]
    == ["Never reenacted", "Alone: flattened", "With Mr. Chen: saved", "With Big Sandra: saved"]
}

test "the report is written as the findings are made, and follows a change of mind" {
  tab = hear_everyone()
  reenact(tab, ["Desmond"])
  tab.click("Findings")
  tab.click("Desmond: Mattered alone")
  tab.click("Mr. Chen: Mattered alone")
  tab.click("Mr. Chen: Mattered in a pair")
  tab.click("Rev. Okafor: Made no difference")
  tab.reload()
  expect tab.texts(css(".choices [aria-pressed=true]"))
    == ["Mattered alone", "Made no difference", "Mattered in a pair"]
  expect tab.texts(css(".report li")) == [
    "The inquiry has heard 9 witnesses, held 1 reenactment, and been shown what is left of the marrows.",
    "Desmond took a stout Labrador along for the ride. But for this, the marrows would be with us today. Desmond should resign.",
    "Mr. Chen gave the marrows' space to the dahlias. To save the marrows, another would have had to act differently too. Mr. Chen should apologize.",
    "The marrows would have been flattened whatever Rev. Okafor had done, and the village is asked to stop going on about it.",
    "On Lady Agatha, Major Blythe, Mrs. Pargeter, Young Kevin, Miss Finch and Big Sandra, the inquiry has yet to make up its mind.",
  ]
}

test "pressing a finding again withdraws it, from the draft, the save and the warning" {
  button = "Rev. Okafor: {each("Mattered alone", "Mattered in a pair", "Made no difference")}"
  tab = hear_everyone()
  tab.click("Findings")
  expect tab.is_visible("To withdraw a finding, press it again.")
  draft = tab.texts(css(".report li"))
  expect draft[1].contains("Rev. Okafor") and draft[1].ends_with("has yet to make up its mind.")

  tab.click(button)
  expect tab.count(css(".choices [aria-pressed=true]")) == 1
  tab.click(button)
  expect tab.count(css(".choices [aria-pressed=true]")) == 0
  expect tab.texts(css(".report li")) == draft
  tab.reload()
  expect tab.count(css(".choices [aria-pressed=true]")) == 0
  expect tab.texts(css(".report li")) == draft

  tab.click("Publish the report")
  expect tab.has_text(css("dialog"), "no finding on 9 of the nine")
  tab.click("Publish")
  expect tab.is_visible("Rev. Okafor is left in doubt")
}

test "a withdrawn finding can be made again, and can't be withdrawn once it's published" {
  tab = open_inquiry()
  tab.click("What did you do that day?")
  tab.click("Findings")
  for _ in 0..3 { tab.click("Desmond: Mattered alone") }
  publish(tab)
  tab.click("Findings")
  expect tab.texts(css(".choices [aria-pressed=true]")) == ["Mattered alone"]
  expect tab.is_disabled("Desmond: Mattered alone")
  expect not tab.is_visible("To withdraw a finding, press it again.")
}

test "the report counts a witness who has only told on someone else" {
  tab = open_inquiry()
  tab.click("Who else had a hand in it?")
  tab.click("Findings")
  expect tab.texts(css(".report li"))[0].starts_with("The inquiry has heard 1 witness,")
}

test "publishing asks first, and warns of those who are left out" {
  tab = open_inquiry()
  tab.click("What did you do that day?")
  tab.click("Findings")
  expect tab.count(css(".person")) == 1
  tab.click("Desmond: Mattered alone")
  tab.click("Publish the report")
  expect tab.has_text(css("dialog"), "no finding on 8 of the nine")
  tab.press("escape")
  expect not tab.is_disabled("Desmond: Made no difference")

  publish(tab)
  tab.click("Findings")
  expect tab.is_visible("Published") and tab.is_disabled("Desmond: Made no difference")
}

test "two who mattered alone share a paragraph, and a full report has just the one warning" {
  tab = hear_everyone()
  tab.click("Findings")
  culprits: List<Str> = ["Desmond", "Miss Finch"]
  for name in tab.texts(css(".person strong")) {
    find(tab, if culprits.has(name) { "Mattered alone" } else { "Made no difference" }, [name])
  }

  expect tab.texts(css(".report li"))[1]
    == "Desmond took a stout Labrador along for the ride. Miss Finch fastened the skirt with clothes pegs. But for any one of these acts, the marrows would be with us today. Desmond and Miss Finch should resign."
  tab.click("Publish the report")
  expect tab.texts(css("dialog :is(h2, p)")) == [
    "Publish your findings?",
    "They can't be changed afterward, and no later reenactment will count.",
  ]
}
