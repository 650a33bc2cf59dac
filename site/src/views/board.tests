import test_tabs { css, role }
import ./steps { hear_everyone, open_inquiry, pick }

with test_tabs

test "a card comes with a confession, and an arrow into it with the excuse" {
  tab = open_inquiry()
  expect tab.count(css(".decision")) == 0 and tab.count(css(".arrow")) == 0
  tab.click("What did you do that day?")
  expect tab.texts(css(".decision .deed")) == ["Took a passenger"] and tab.count(css(".arrow")) == 1
  expect tab.is_visible(
    role(:img, "Desmond's decision is said to have led to this: The skirt came off")
  )
  tab.click("Why did you do that?")
  expect tab.is_visible(
    role(:img, "Lady Agatha's request is said to have led to Desmond's decision")
  )

  // Five more corners were cut, and Lady Agatha has been named. The other favors have no card yet.
  expect tab.count(css(".unknown")) == 6
}

test "the whole board reads in chains, and doesn't give away which links are real" {
  tab = hear_everyone()
  expect tab.texts(css(".decision .deed")) == [
    "Borrowed the fuse",
    "Nail for a fuse",
    "Tortoise hunt",
    "Took a passenger",
    "Pegged the skirt on",
    "Needed a judge",
    "Left the gate",
    "Took the trestle",
    "Let dahlias spread",
  ]
  expect tab.count(css(".arrow")) == 10 and tab.count(css(".arrow.alleged")) == 10
}

test "a card calls its witness back" {
  tab = hear_everyone()
  tab.click("Witnesses")
  pick(tab, "Mr. Chen")
  expect tab.texts(css(".box h2")) == ["Mr. Chen beekeeper"]
}

test "an arrow is drawn level with its two cards, and between them" {
  tab = hear_everyone()
  asker = tab.bounding_box(css(".decision .who", text: "Mrs. Pargeter"))
  obliged = tab.bounding_box(css(".decision .who", text: "Rev. Okafor"))
  arrow = tab.bounding_box(
    role(:img, "Mrs. Pargeter's request is said to have led to Rev. Okafor's decision")
  )
  expect asker.x < arrow.x < obliged.x
  expect (arrow.y - asker.y).abs() < 20.0 and (arrow.y - obliged.y).abs() < 20.0
}
