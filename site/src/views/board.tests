import test_tabs { BrowserTab, css, role }
import ./steps { arrow, call, hear_everyone, open_inquiry, pick, publish, reenact }

with test_tabs

test "a card comes with a confession, and an arrow into it with the excuse" {
  tab = open_inquiry()
  expect tab.count(css(".decision")) == 0 and tab.count(css(".arrow")) == 0
  tab.click("What did you do that day?")
  expect tab.texts(css(".decision .deed")) == ["Took a passenger"] and tab.count(css(".arrow")) == 1
  expect tab.is_visible(
    role(:img, "Desmond's decision is said to have led to this: The skirt came off")
  )
  tab.click("Why did you do that?")
  expect tab.is_visible(
    role(:img, "Lady Agatha's request is said to have led to Desmond's decision")
  )

  // Five more corners were cut, and Lady Agatha has been named. The other favors have no card yet.
  expect tab.count(css(".unknown")) == 6
}

test "the whole board reads in chains, and doesn't give away which links are real" {
  tab = hear_everyone()
  expect tab.texts(css(".decision .deed")) == [
    "Borrowed the fuse",
    "Nail for a fuse",
    "Tortoise hunt",
    "Took a passenger",
    "Pegged the skirt on",
    "Needed a judge",
    "Left the gate",
    "Took the trestle",
    "Let dahlias spread",
  ]
  expect tab.count(css(".arrow")) == 10 and tab.count(css(".arrow.alleged")) == 10
}

test "a card calls its witness back" {
  tab = hear_everyone()
  tab.click("Witnesses")
  pick(tab, "Mr. Chen")
  expect tab.texts(css(".box h2")) == ["Mr. Chen beekeeper"]
}

test "an arrow is drawn level with its two cards, and between them" {
  tab = hear_everyone()
  asker = tab.bounding_box(css(".decision .who", text: "Mrs. Pargeter"))
  obliged = tab.bounding_box(css(".decision .who", text: "Rev. Okafor"))
  arrow = tab.bounding_box(
    role(:img, "Mrs. Pargeter's request is said to have led to Rev. Okafor's decision")
  )
  expect asker.x < arrow.x < obliged.x
  expect (arrow.y - asker.y).abs() < 20.0 and (arrow.y - obliged.y).abs() < 20.0
}

fn fallen(tab: BrowserTab) -> List<Text> { tab.texts(css("tbody td:nth-child(3)")) }

// Desmond's decision comes of Lady Agatha's too, but he hasn't been heard.
fn reenact_agatha_without_desmond() -> BrowserTab {
  tab = open_inquiry()
  for name in ["Rev. Okafor", "Mr. Chen"] {
    call(tab, name)
    tab.click("Who else had a hand in it?")
  }

  call(tab, "Miss Finch")
  tab.click("What did you do that day?")
  tab.click("Why did you do that?")
  call(tab, "Lady Agatha")
  tab.click("What did you do that day?")
  tab.click("Reenactments")
  reenact(tab, ["Lady Agatha"])
  tab
}

test "the record lists whose decisions fell away, as they own up" {
  tab = reenact_agatha_without_desmond()
  reenact(tab, ["Miss Finch"])
  expect fallen(tab) == ["Miss Finch", "Nobody yet heard"]
  expect arrow(tab, "Lady Agatha", "Miss Finch") == "solid"

  call(tab, "Desmond")
  tab.click("Ask all remaining questions")
  expect tab.texts(css(".asked"))
    == ["What did you do that day?", "Why did you do that?", "Who else had a hand in it?"]
  expect arrow(tab, "Lady Agatha", "Desmond") == "solid"
  tab.click("Reenactments")
  expect fallen(tab) == ["Desmond and Miss Finch", "Nobody yet heard"]
}

test "a decision that fell away has no arrow until its excuse has been heard" {
  tab = reenact_agatha_without_desmond()
  call(tab, "Desmond")
  tab.click("What did you do that day?")
  expect arrow(tab, "Lady Agatha", "Desmond") == "missing"
  tab.click("Why did you do that?")
  expect arrow(tab, "Lady Agatha", "Desmond") == "solid"
}

test "an arrow turns solid with the record, and only for a decision that fell away" {
  tab = hear_everyone()
  pick(tab, "Lady Agatha")
  pick(tab, "Desmond")
  tab.click("Reenact")
  expect tab.count(css(".arrow.alleged")) == 10
  tab.click("Skip to the end")
  expect fallen(tab) == ["Miss Finch"]
  expect arrow(tab, "Lady Agatha", "Miss Finch") == "solid"
    and tab.count(css(".arrow.alleged")) == 9
}

test "the key explains the arrows until the findings are out" {
  tab = hear_everyone()
  for stage in ["Witnesses", "Reenactments"] {
    tab.click(stage)
    for words in ["A dotted arrow", "A solid one"] { expect tab.has_text(css(".key"), words) }
  }

  tab.click("Findings")
  publish(tab)
  expect tab.count(css(".key")) == 0
}
