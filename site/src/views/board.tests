import test_tabs { BrowserTab, css, role }
import ./steps { arrow, call, confront, hear_everyone, open_inquiry, pick, publish, reenact }

with test_tabs

test "a card comes with a confession, and an arrow into it with the excuse" {
  tab = open_inquiry()
  expect tab.count(css(".decision")) == 0 and tab.count(css(".arrow")) == 0
  tab.click("What did you do that day?")
  expect tab.texts(css(".decision .deed")) == ["Took a passenger"] and tab.count(css(".arrow")) == 1
  expect tab.is_visible(
    role(:img, "Desmond's decision is said to have led to this: The skirt came off")
  )
  tab.click("Why did you do that?")
  expect tab.is_visible(
    role(:img, "Lady Agatha's request is said to have led to Desmond's decision")
  )

  // Five more corners were cut, and Lady Agatha has been named. The other favors have no card yet.
  expect tab.count(css(".unknown")) == 6
}

test "the whole board reads in chains, and doesn't give away which links are real" {
  tab = hear_everyone()
  expect tab.texts(css(".decision .deed")) == [
    "Borrowed the fuse",
    "Nail for a fuse",
    "Tortoise hunt",
    "Took a passenger",
    "Pegged the skirt on",
    "Needed a judge",
    "Left the gate",
    "Took the trestle",
    "Let dahlias spread",
  ]
  expect tab.count(css(".arrow")) == 10 and tab.count(css(".arrow.alleged")) == 10
}

test "a card calls its witness back" {
  tab = hear_everyone()
  tab.click("Witnesses")
  pick(tab, "Mr. Chen")
  expect tab.texts(css(".box h2")) == ["Mr. Chen beekeeper"]
}

test "an arrow is drawn level with its two cards, and between them" {
  tab = hear_everyone()
  asker = tab.bounding_box(css(".decision .who", text: "Mrs. Pargeter"))
  obliged = tab.bounding_box(css(".decision .who", text: "Rev. Okafor"))
  arrow = tab.bounding_box(
    role(:img, "Mrs. Pargeter's request is said to have led to Rev. Okafor's decision")
  )
  expect asker.x < arrow.x < obliged.x
  expect (arrow.y - asker.y).abs() < 20.0 and (arrow.y - obliged.y).abs() < 20.0
}

fn fallen(tab: BrowserTab) -> List<Text> { tab.texts(css("tbody td:nth-child(3)")) }

// Desmond's decision comes of Lady Agatha's too, but he hasn't been heard.
fn reenact_agatha_without_desmond() -> BrowserTab {
  tab = open_inquiry()
  for name in ["Rev. Okafor", "Mr. Chen"] {
    call(tab, name)
    tab.click("Who else had a hand in it?")
  }

  call(tab, "Miss Finch")
  tab.click("What did you do that day?")
  tab.click("Why did you do that?")
  call(tab, "Lady Agatha")
  tab.click("What did you do that day?")
  tab.click("Reenactments")
  reenact(tab, ["Lady Agatha"])
  tab
}

test "the record lists whose decisions fell away, as they own up" {
  tab = reenact_agatha_without_desmond()
  reenact(tab, ["Miss Finch"])
  expect fallen(tab) == ["Miss Finch", "Nobody who has owned up"]
  expect arrow(tab, "Lady Agatha", "Miss Finch") == "solid"

  call(tab, "Desmond")
  tab.click("Ask all remaining questions")
  expect tab.texts(css(".asked"))
    == ["What did you do that day?", "Why did you do that?", "Who else had a hand in it?"]
  expect arrow(tab, "Lady Agatha", "Desmond") == "solid"
  tab.click("Reenactments")
  expect fallen(tab) == ["Desmond and Miss Finch", "Nobody who has owned up"]
}

test "a decision that fell away has no arrow until its excuse has been heard" {
  tab = reenact_agatha_without_desmond()
  call(tab, "Desmond")
  tab.click("What did you do that day?")
  expect arrow(tab, "Lady Agatha", "Desmond") == "missing"
  tab.click("Why did you do that?")
  expect arrow(tab, "Lady Agatha", "Desmond") == "solid"
}

test "an arrow turns solid with the record, and only for a decision that fell away" {
  tab = hear_everyone()
  pick(tab, "Lady Agatha")
  pick(tab, "Desmond")
  tab.click("Reenact")
  expect tab.count(css(".arrow.alleged")) == 10
  tab.click("Skip to the end")
  expect fallen(tab) == ["Miss Finch"]
  expect arrow(tab, "Lady Agatha", "Miss Finch") == "solid"
    and tab.count(css(".arrow.alleged")) == 9
}

test "the key explains the arrows until the findings are out" {
  tab = hear_everyone()
  for stage in ["Witnesses", "Reenactments"] {
    tab.click(stage)
    for words in ["A dotted arrow", "A solid one", "A crossed one", "no evidence on appeal"] {
      expect tab.has_text(css(".key"), words)
    }
  }

  tab.click("Findings")
  publish(tab)
  expect tab.count(css(".key")) == 0
}

// The mishaps whose cards say how they came about.
fn told(tab: BrowserTab) -> List<Text> { tab.texts(css(".mishap:has(.origin) span")) }

test "a retraction crosses its arrow, and goes on the mishap's card and in the report" {
  tab = hear_everyone("/?case=42")
  reenact(tab, ["Big Sandra"])
  expect fallen(tab) == ["Desmond"] and told(tab).is_empty()
  expect arrow(tab, "Big Sandra", "Young Kevin") == "dotted"
  tab.click("Findings")
  expect not tab.has_text(css(".report"), "retracted")

  confront(tab, "Young Kevin", 1)
  for _ in 0..2 {
    expect arrow(tab, "Big Sandra", "Desmond") == "solid"
    expect arrow(tab, "Big Sandra", "Young Kevin") == "crossed"
    expect tab.count(css(".arrow.alleged")) == 8
    expect told(tab) == ["The marrows were outside", "Cause: one decision"]
    tab.click("Findings")
    expect tab.texts(css(".report li"))[1]
      == "On being confronted, Young Kevin retracted a false excuse."
    tab.reload()
  }
}

test "a witness who stands firm leaves the board and the report as they were" {
  tab = hear_everyone("/?case=42")
  reenact(tab, ["Big Sandra", "Young Kevin"])
  tab.click("Findings")
  draft = tab.texts(css(".report li"))
  confront(tab, "Young Kevin", 1)
  expect arrow(tab, "Big Sandra", "Young Kevin") == "dotted" and told(tab).is_empty()
  tab.click("Findings")
  expect tab.texts(css(".report li")) == draft
}

test "a decision that only fell away catches out whoever named it, and it stays on the board" {
  tab = hear_everyone("/?case=4")
  reenact(tab, ["P.C. Dobbs"])
  expect fallen(tab) == ["Young Kevin"] and arrow(tab, "P.C. Dobbs", "Young Kevin") == "solid"
  confront(tab, "Desmond", 1)
  expect tab.has_text(
    css(".showdown"),
    "The motor ran away because of two decisions that each did enough.",
  )
  expect arrow(tab, "Young Kevin", "Desmond") == "crossed"
  expect tab.count(css(".decision")) == 9 and tab.count(css(".bench .name")) == 9
}

test "someone who did a favor tells of the mishap at the end of their arrows" {
  tab = hear_everyone("/?case=9")
  reenact(tab, ["Major Blythe", "Mr. Chen"])
  confront(tab, "P.C. Dobbs", 1)
  expect tab.has_text(css(".showdown"), "The skirt came off by bad luck.")
  confront(tab, "Miss Finch", 1)
  expect tab.has_text(
    css(".showdown"),
    "The ring didn't hold because of two decisions that each did enough.",
  )
  expect arrow(tab, "Miss Finch", "Dr. Rao") == "dotted"
  expect told(tab) == [
    "The skirt came off",
    "Cause: bad luck",
    "The ring didn't hold",
    "Cause: two decisions that each did enough",
  ]

  tab.click("Findings")
  expect tab.texts(css(".report li"))[1]
    == "On being confronted, Miss Finch and P.C. Dobbs retracted their false excuses."
}
