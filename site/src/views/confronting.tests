import test_tabs { BrowserTab, css, open_tab }
import ../save_helpers { saved }
import ./steps { call, confront, hear_everyone, open_inquiry, publish, reenact }

with test_tabs

fn exchange(tab: BrowserTab) -> List<Text> { tab.texts(css(".showdown > *")) }

test "it takes an excuse that names someone, and a reenactment on the record" {
  tab = hear_everyone("/?case=42")
  tab.click("Reenact it unchanged")
  for name in ["Desmond", "Young Kevin"] {
    call(tab, name)
    expect tab.count(css(".confront")) == 0
    expect tab.texts(css(".need"))
      == ["To confront {name} about that excuse, you first need a reenactment on the record."]
  }

  call(tab, "Mr. Chen")
  expect tab.count(css(".need, .confront")) == 0
  tab.click("Reenactments")
  reenact(tab, ["Big Sandra"])
  call(tab, "Mr. Chen")
  expect tab.count(css(".need, .confront")) == 0
  call(tab, "Desmond")
  expect tab.texts(css(".need, .confront")) == ["Confront Desmond"]

  tab.click("Findings")
  publish(tab)
  call(tab, "Desmond")
  expect tab.count(css(".need, .confront")) == 0
}

test "asking all the remaining questions brings out an excuse, and confronts nobody" {
  tab = open_inquiry("/?case=42")
  tab.click("What did you do that day?")
  tab.click("Reenactments")
  reenact(tab, ["Desmond"])
  call(tab, "Desmond")
  expect tab.count(css(".need, .confront")) == 0
  tab.click("Ask all remaining questions")
  expect tab.is_visible("Confront Desmond") and exchange(tab).is_empty()
}

test "the chair is told the stakes, and backing out changes nothing" {
  tab = hear_everyone("/?case=42")
  reenact(tab, ["Miss Finch"])
  reenact(tab, ["Big Sandra"])
  call(tab, "Young Kevin")
  before = (tab.screen(), saved(tab))
  for by_key in [false, true] {
    tab.click("Confront Young Kevin")
    expect tab.has_text(css(".stakes"), "one try") and tab.has_text(css(".stakes"), "against you")
    expect tab.texts(css("dialog label")) == [
      "Reenactment 1 Changed: Miss Finch. Fell away: Rev. Okafor.",
      "Reenactment 2 Changed: Big Sandra. Fell away: Desmond.",
    ]
    expect tab.is_disabled("Put it to Young Kevin")
    tab.click(css("dialog strong", text: "Reenactment 2"))
    if by_key { tab.press("escape") } else { tab.click("Back out") }
    expect (tab.screen(), saved(tab)) == before and tab.is_focused("Confront Young Kevin")
  }
}

test "a witness who is caught out retracts, and the exchange stays in the box" {
  tab = hear_everyone("/?case=42")
  reenact(tab, ["Big Sandra"])
  confront(tab, "Young Kevin", 1)
  said: List<Text> = [
    "You named Big Sandra. How do you explain reenactment 1?",
    "All right, it was nothing to do with Big Sandra. Please don't tell my mum. The real reason? You can't put scones on the grass. There are standards.",
    "I name no names, but let me make amends. The marrows were outside because of one decision.",
    "The clerk records that Young Kevin has retracted, and that none of this is evidence on appeal.",
  ]
  expect exchange(tab) == said and tab.count(css("dialog, .confront")) == 0
  call(tab, "Desmond")
  expect exchange(tab).is_empty()

  tab.reload()
  expect tab.is_visible("11 reenactments left")
  call(tab, "Young Kevin")
  expect exchange(tab) == said
  tab.click("Findings")
  publish(tab)
  call(tab, "Young Kevin")
  expect exchange(tab) == said
}

test "liars and honest witnesses stand firm in the same words, and the clerk says why" {
  tab = hear_everyone("/?case=42")
  reenact(tab, ["Big Sandra", "Young Kevin"])
  reenact(tab, ["Miss Finch"])
  reenact(tab, ["Big Sandra"])
  for (name, number, reason) in [
    ("Young Kevin", 1, "Young Kevin's own decision was changed"),
    ("Desmond", 2, "Big Sandra's decision still happened"),
    ("Rev. Okafor", 2, "Rev. Okafor's own decision fell away"),
  ] {
    confront(tab, name, number)
    expect exchange(tab)[1..] == [
      "I have told the inquiry why I did it, and I stand by every word.",
      "{name} stands firm. The clerk points out that in this reenactment, {reason}.",
    ]
    expect tab.count(css(".confront")) == 0
  }
}

test "a witness can be confronted by keys alone" {
  tab = hear_everyone("/?case=42")
  reenact(tab, ["Miss Finch"])
  reenact(tab, ["Big Sandra"])
  call(tab, "Young Kevin")
  while not tab.is_focused("Confront Young Kevin") { tab.press("tab") }
  for key in ["enter", "down", "tab", "tab", "enter"] { tab.press(key) }
  expect exchange(tab)[0].ends_with("reenactment 2?") and tab.is_focused("On to the reenactments")
}

test "a choice that's being made in one tab goes when another confronts or publishes" {
  first = hear_everyone("/?case=42")
  reenact(first, ["Miss Finch"])
  reenact(first, ["Big Sandra"])
  second = open_tab("/?case=42")
  for name in ["Young Kevin", "Desmond"] {
    call(second, name)
    second.click("Confront {name}")
    second.click(css("dialog strong", text: "Reenactment 2"))
    if name == "Desmond" {
      first.click("Findings")
      publish(first)
    } else {
      confront(first, name, 1)
    }

    expect second.count(css("dialog, .confront")) == 0
  }

  call(second, "Young Kevin")
  expect second.has_text(css(".clerk"), "stands firm")
}
