import test_tabs { BrowserTab, css, role }
import ./steps { call, find, hear_everyone, open_inquiry, pick, publish, reenact }

with test_tabs

test "a thorough and fair inquiry leaves the village at peace" {
  tab = hear_everyone()
  expect tab.is_disabled("Aftermath")
  culprits: List<Str> = ["Lady Agatha", "Major Blythe", "Young Kevin", "Desmond", "Miss Finch"]
  for name in culprits + ["Big Sandra", "Mr. Chen"] { reenact(tab, [name]) }
  reenact(tab, ["Big Sandra", "Mr. Chen"])
  tab.click("Findings")
  find(tab, "Mattered alone", culprits)
  find(tab, "Mattered in a pair", ["Big Sandra", "Mr. Chen"])
  find(tab, "Made no difference", ["Rev. Okafor", "Mrs. Pargeter"])
  publish(tab)

  expect tab.texts(css(".splash h2")) == ["Justice for the Marrows"]
  expect tab.texts(css(".totals dd")) == ["9 of 9", "0", "5", "0", "None to catch"]
  expect tab.count(css(".unfair, .grudge, .grudge-arrow")) == 0
  news = tab.texts(css(".news"))
  expect news[3].starts_with(
    "The appeal failed on reenactment 3. Young Kevin has stepped down as Deputy Bell Ringer"
  )
  expect news[6].ends_with(
    "from Lady Agatha, Mrs. Pargeter, Major Blythe, Big Sandra and Miss Finch."
  )
  expect news[7].starts_with(
    "The appeal failed on reenactments 7 and 8. Big Sandra stood Mr. Gribble a pint"
  )
}

fn botch_inquiry() -> BrowserTab {
  tab = hear_everyone()
  reenact(tab, ["Young Kevin"])
  reenact(tab, ["Young Kevin", "Rev. Okafor"])
  reenact(tab, ["Big Sandra", "Mr. Chen"])
  reenact(tab, ["Big Sandra"])
  reenact(tab, ["Miss Finch"])
  tab.click("Findings")
  find(tab, "Mattered alone", ["Young Kevin", "Mr. Chen", "Desmond"])
  find(tab, "Mattered in a pair", ["Rev. Okafor", "Big Sandra", "Miss Finch"])
  find(tab, "Made no difference", ["Major Blythe"])
  publish(tab)
  tab
}

test "a botched inquiry brings appeals and grudges" {
  tab = botch_inquiry()
  expect tab.texts(css(".splash h2")) == ["Inquiry Into Inquiry Demanded"]
  expect tab.texts(css(".story h3")) == [
    "Lady Agatha gets away with it",
    "Major Blythe gets away with it",
    "Mrs. Pargeter is left in doubt",
    "Young Kevin resigns",
    "Desmond gets off on appeal",
    "Miss Finch is let off lightly",
    "Rev. Okafor wins an appeal",
    "Big Sandra gets off on appeal",
    "Mr. Chen is forced out",
  ]
  expect tab.texts(css(".totals dd")) == ["1 of 9", "3", "2", "6", "None to catch"]
  expect tab.texts(css(".grudge")) == [
    "Mr. Gribble is sure that 4 culprits went free, and has moved his compost heap up against the Chair's fence.",
    "Mrs. Pargeter now finds that every parcel for the Chair needs folding.",
    "Left to take the blame, Young Kevin now delivers Major Blythe's paper to the roof.",
    "Left to take the blame, Miss Finch writes the murderer's name on page one of every book reserved by Lady Agatha.",
    "Rev. Okafor is praying for the Chair, by name, aloud, every Sunday.",
    "Mr. Chen has told the bees about the Chair.",
  ]
  expect tab.texts(css(".news"))[7].ends_with(
    "together with Mr. Chen would have done, beside one where changing Mr. Chen failed, alone or in another pair."
  )
  expect tab.texts(css(".news"))[4].ends_with("of that one decision, alone, would have done.")

  expect tab.count(css(".village [data-mood=cross]")) == 5
  expect tab.count(css(".village [data-mood=glad]")) == 4

  // The second arrow runs from a third of the way round the circle to a ninth of the way.
  expect tab.count(css(".grudge-arrow")) == 5
  expect tab.attribute(css(".grudge-arrow:nth-of-type(2)"), "transform")
    == "translate(82.9 69.0) rotate(-100)"
}

// The heading and the news of one person's story.
fn story_on(tab: BrowserTab, name: Str) -> Text {
  headings = tab.texts(css(".story h3"))
  at = headings.find_where(heading => heading.starts_with(name)) else panic("there's no such story")
  "{headings[at]}. {tab.texts(css(".news"))[at]}"
}

test "a scapegoat whom no witness has accused gets an apology from the village" {
  tab = open_inquiry()
  call(tab, "Rev. Okafor")
  tab.click("What did you do that day?")
  tab.click("Findings")
  find(tab, "Made no difference", ["Rev. Okafor"])
  publish(tab)
  expect story_on(tab, "Rev. Okafor")
    == "Rev. Okafor is cleared. Rev. Okafor made no difference after all. An apology and a sponge cake have arrived from the village."
  expect tab.texts(css(".totals dd")) == ["1 of 9", "0", "0", "2", "None to catch"]
}

fn blame_after_failed_pair(tries_chen_alone: Bool) -> BrowserTab {
  tab = hear_everyone()
  reenact(tab, ["Rev. Okafor", "Mr. Chen"])
  reenact(tab, ["Big Sandra", "Mr. Chen"])
  expect tab.has_text(css(".remark"), "The record shows that Big Sandra mattered.")
  expect not tab.has_text(css(".remark"), "Mr. Chen mattered")
  if tries_chen_alone { reenact(tab, ["Mr. Chen"]) }

  tab.click("Witnesses")
  expect tab.count(css(".stamp")) == if tries_chen_alone { 1 } else { 0 }
  tab.click("Findings")
  find(tab, "Mattered in a pair", ["Rev. Okafor", "Big Sandra", "Mr. Chen"])
  publish(tab)
  tab
}

test "a pair counts against someone whose partner has failed in another pair" {
  tab = blame_after_failed_pair(false)
  expect story_on(tab, "Big Sandra")
    .contains("apologizes. The appeal failed on reenactments 1 and 2.")
  expect story_on(tab, "Mr. Chen").contains("gets off on appeal")
  expect story_on(tab, "Rev. Okafor").contains("wins an appeal")
}

test "a partner's failure alone is cited ahead of their failure in a pair" {
  expect story_on(blame_after_failed_pair(true), "Big Sandra")
    .contains("apologizes. The appeal failed on reenactments 2 and 3.")
}

test "a failed pair counts when it comes after the pair that worked" {
  tab = hear_everyone()
  reenact(tab, ["Big Sandra", "Mr. Chen"])
  reenact(tab, ["Mrs. Pargeter", "Big Sandra"])
  expect tab.has_text(css(".remark"), "that shows that Mr. Chen mattered.")
  reenact(tab, ["Rev. Okafor", "Mr. Chen"])
  tab.click("Findings")
  find(tab, "Mattered in a pair", ["Big Sandra", "Mr. Chen"])
  publish(tab)
  expect story_on(tab, "Mr. Chen")
    .contains("apologizes. The appeal failed on reenactments 1 and 2.")
  expect story_on(tab, "Big Sandra")
    .contains("apologizes. The appeal failed on reenactments 1 and 3.")
}

test "two pairs can bring down someone who mattered alone, but not their innocent partner" {
  tab = hear_everyone()
  reenact(tab, ["Rev. Okafor", "Mr. Chen"])
  reenact(tab, ["Young Kevin", "Rev. Okafor"])
  tab.click("Findings")
  find(tab, "Mattered alone", ["Young Kevin"])
  find(tab, "Mattered in a pair", ["Rev. Okafor"])
  publish(tab)
  expect story_on(tab, "Young Kevin")
    .contains("resigns. The appeal failed on reenactments 1 and 2.")
  expect story_on(tab, "Rev. Okafor").contains("wins an appeal")
}

test "a partner whose decision only fell away hasn't been seen to fail" {
  tab = hear_everyone()
  reenact(tab, ["Mrs. Pargeter"])
  expect tab.texts(css(".knocked_on .who")) == ["Rev. Okafor"]
  reenact(tab, ["Young Kevin", "Rev. Okafor"])
  tab.click("Findings")
  find(tab, "Mattered alone", ["Young Kevin"])
  publish(tab)
  expect story_on(tab, "Young Kevin").contains("gets off on appeal")
}

test "reenactments after publishing are off the record, and alter no appeal" {
  tab = botch_inquiry()
  before = tab.texts(css(".story"))
  pick(tab, "Desmond")
  tab.click("Reenact")
  tab.click("Skip to the end")
  expect tab.texts(css(".film-title, .remark")) == ["Off the record", "The marrows are saved."]
  expect tab.count(css("tbody tr")) == 5
  tab.reload()
  expect tab.texts(css(".story")) == before
}

test "the whole truth comes out, even if the inquiry heard nobody" {
  tab = open_inquiry("/?case=2")
  tab.click("Findings")
  publish(tab)
  expect tab.texts(css(".truth p"))[..3] == [
    "The motor ran away. That would have happened anyway. A wasp had got into the switch.",
    "The skirt came off. That was because P.C. Dobbs left the croquet hoops in the ring.",
    "The ring didn't hold. Desmond and Miss Finch each did enough, so neither could have prevented it alone.",
  ]
  expect tab.count(css(".arrow.real")) == 7 and tab.count(css(".arrow.imagined")) == 3
  expect tab.is_visible(role(:img, "Mr. Chen's request did not lead to P.C. Dobbs's decision"))
  tab.click("Witnesses")
  expect tab.count(css(".bench .name")) == 9 and tab.count(css(".answer")) == 3
}

test "where a mishap needed two decisions, the newsletter says that each mattered alone" {
  tab = open_inquiry()
  tab.click("Findings")
  publish(tab)
  expect tab.texts(css(".truth p"))[1]
    == "The skirt came off. Either Desmond or Miss Finch could have prevented it without the other, so each of them mattered alone."
}
