import test_tabs { BrowserTab, css, open_tab, wait }
import ../scene/flight { Ending }
import ./steps { finish, hear_everyone, open_inquiry, pick, read_casebook, reenact, says }

with test_tabs

fn has_clue(tab: BrowserTab, name: Str) -> Bool {
  tab.count(css(".clue[data-shortcut={name}]")) == 1
}

test "changing a favor changes what came of it, and nothing else" {
  tab = hear_everyone()
  expect has_clue(tab, "passenger") and tab.count(css(".clue")) == 5
  reenact(tab, ["Lady Agatha"])
  expect tab.texts(css(".changed .who")) == ["Lady Agatha"]
  expect tab.texts(css(".knocked_on .who")) == ["Desmond", "Miss Finch"]
  expect tab.texts(css(".averted")) == ["The skirt stays on"]
  expect tab.count(css(".clue")) == 4
    and not has_clue(tab, "passenger")
    and not has_clue(tab, "clothes_pegs")
  expect tab.count(css(".skirt")) == 1 and tab.count(css(".marrows.flat")) == 0
  expect tab.texts(css(".remark"))
    == ["The marrows are saved. That shows that Lady Agatha mattered alone."]
}

test "the obvious culprit's clue goes, and the marrows are flattened anyway" {
  tab = hear_everyone()
  expect has_clue(tab, "empty_post")
  reenact(tab, ["Rev. Okafor"])
  expect not has_clue(tab, "empty_post") and tab.count(css(".averted")) == 0
  expect tab.count(css(".marrows.flat")) == 1 and tab.count(css(".ring-closed")) == 0
}

test "the record and the cards show each result" {
  tab = hear_everyone()
  reenact(tab, ["Big Sandra"])
  reenact(tab, ["Young Kevin"])
  reenact(tab, ["Mr. Chen", "Big Sandra"])
  expect tab.texts(css("tbody td")) == [
    "1", "Big Sandra", "Nobody", "Over the marrows and into the pond", "Flattened",
    "2", "Young Kevin", "Nobody", "A belly flop at walking pace", "Saved",
    "3", "Big Sandra and Mr. Chen", "Nobody", "Across an empty lawn and into the pond", "Saved",
  ]
  expect tab.is_visible("9 reenactments left") and tab.count(css(".spent")) == 3
  tab.click("Watch reenactment 2, Young Kevin")
  expect tab.texts(css(".film-title, .changed .who")) == ["Young Kevin", "Reenactment 2"]
  tab.click("Witnesses")
  expect tab.texts(css(".stamp")) == ["Alone: saved", "Alone: flattened"]
}

// Everything that varies in the picture, at a few moments of the film.
fn stills(tab: BrowserTab) -> List<Text> {
  var found = List<Text>()
  for time in ["0", "3000", "5200", "7300", "9400"] {
    tab.type("Position in the film", time)
    found.push(
      tab.attribute(css(".hovercraft > g"), "transform") else panic("there's no hovercraft")
    )
    found.push(tab.texts(css(".commentary")).join(""))
    found.push(
      "{tab.count(css(".clue"))} clues, {tab.count(css(".flat"))} flat, {tab.count(css(".scene *"))} shapes"
    )
  }

  found
}

test "unchanged, the film is the accident's, even after other reenactments" {
  accident_stills = stills(open_tab("/"))
  tab = hear_everyone()
  reenact(tab, ["Desmond", "Young Kevin"])
  tab.click("Reenact it unchanged")
  expect stills(tab) == accident_stills
  expect tab.is_visible("11 reenactments left")
}

test "the unchanged day can be reenacted before any question, and isn't a move" {
  tab = open_inquiry()
  for target in ["Reenactments", "Reenact it unchanged", "Skip to the end"] { tab.click(target) }
  expect tab.texts(css(".film-title, .differences, .remark")) == [
    "Nothing changed",
    "Everyone does just what they did on the day.",
    "The marrows are flattened. With nothing changed, it's the same accident, down to the last begonia.",
  ]
  expect tab.is_visible("12 reenactments left")
  expect tab.stored_keys(:local) == [] and read_casebook(tab) == []
}

test "a result is kept back until its film ends, but isn't lost by leaving" {
  tab = hear_everyone()
  pick(tab, "Desmond")
  tab.click("Reenact")
  expect tab.count(css(".remark, .averted, tbody tr")) == 0
  wait(9s)
  expect tab.count(css(".remark, .averted, tbody tr")) == 3

  pick(tab, "Mr. Chen")
  tab.click("Reenact")
  tab.reload()
  expect tab.count(css("tbody tr")) == 2 and tab.is_visible("10 reenactments left")
}

test "a third decision is refused, and a second click lets one go" {
  tab = hear_everyone()
  for name in ["Desmond", "Mr. Chen", "Miss Finch"] { pick(tab, name) }
  expect tab.is_visible("Only two decisions can change at once. Let go of one first.")
  expect tab.is_visible("What if Desmond and Mr. Chen had acted differently?")
  pick(tab, "Desmond")
  expect tab.texts(css("[aria-pressed=true] .who")) == ["Mr. Chen"]
}

test "a double click holds one reenactment, and watching it again is free" {
  tab = hear_everyone()
  pick(tab, "Desmond")
  tab.double_click("Reenact")
  expect tab.texts(css(".film-title")) == ["Reenactment 1"]
  pick(tab, "Desmond")
  tab.click("Watch again")
  tab.click("Watch reenactment 1, Desmond")
  expect tab.is_visible("11 reenactments left")
}

fn hold_all_twelve() -> BrowserTab {
  tab = hear_everyone()
  for name in tab.texts(css(".decision .who")) { reenact(tab, [name]) }
  for name in ["Mr. Chen", "Miss Finch", "Big Sandra"] { reenact(tab, ["Desmond", name]) }
  tab
}

test "there's no thirteenth reenactment" {
  tab = hold_all_twelve()
  pick(tab, "Mr. Chen")
  expect not tab.is_disabled("Watch again")
  pick(tab, "Big Sandra")
  expect tab.is_disabled("Reenact") and tab.is_visible("The stand-in marrows have run out.")
}

test "after the twelfth, publishing lets the chair go on off the record" {
  tab = hold_all_twelve()
  expect tab.texts(css(".planner h2")) == ["That was the last one. On to your findings."]
  expect says(tab, "reenactments left")
  finish(tab)
  tab.click("Reenactments")
  expect tab.texts(css(".planner h2")) == ["Try anything you like, off the record."]
  expect not says(tab, "reenactments left")

  reenact(tab, ["Big Sandra", "Mr. Chen"])
  expect tab.texts(css(".film-title, .remark")) == ["Off the record", "The marrows are saved."]
  expect read_casebook(tab)
    == ["Case 45 Current | Inquiry Into Inquiry Demanded | 12 | 0 of 9 | None to catch"]
}

test "there's nothing to reenact before anyone has owned up" {
  tab = open_inquiry()
  tab.click("Reenactments")
  expect tab.is_visible("First ask a witness what they did.") and tab.is_disabled("Reenact")
}

test "the picture and the board show a ring that's secure, and marrows that are indoors" {
  tab = hear_everyone("/?case=2")
  expect tab.count(css(".ring-closed, .indoors .marrows")) == 0
  expect tab.texts(css(".upshot")) == ["It took all four to flatten the marrows."]
  reenact(tab, ["Young Kevin", "Rev. Okafor"])
  expect tab.count(css(".ring-closed")) == 1
  expect tab.count(css(".marrows")) == 1 and tab.count(css(".indoors .marrows")) == 1
  expect tab.texts(css(".averted")) == ["The ring is secure", "The marrows stay indoors"]
  expect tab.texts(css(".upshot")) == ["The marrows are saved."]
}

test "keys wind through a film of any ending in 200 presses, and right to its result" {
  set_time_limit(2m)
  films: List<(Int, List<Str>)> = [
    (45, ["Young Kevin", "Desmond"]), (45, ["Young Kevin"]), (45, ["Desmond"]),
    (2, ["Desmond", "Miss Finch"]), (45, ["Big Sandra", "Mr. Chen"]), (45, ["Rev. Okafor"]),
  ]
  ending = each(Ending.all)
  (number, names) = films[Int(ending)]
  tab = hear_everyone("/?case={number}")
  for name in names { pick(tab, name) }
  tab.click("Reenact")

  tab.press_in("Position in the film", "right")
  step = position(tab)
  expect tab.count(css(".remark")) == 0
  tab.press("end")
  expect tab.texts(css("tbody td"))[3] == ending.summary and tab.is_disabled("Skip to the end")
  expect position(tab) <= 200 * step
}

fn position(tab: BrowserTab) -> Int {
  tab.value("Position in the film").to_int() else panic("the slider has no number")
}

test "the results stay in sight on the record when three decisions have fallen away" {
  tab = hear_everyone()
  reenact(tab, ["Lady Agatha", "Major Blythe"])
  reenact(tab, ["Mrs. Pargeter"])
  for width in [905, 1300] {
    tab.resize(width, 900)
    (header, result) =
      (tab.bounding_box(css(".record header")), tab.bounding_box(css("td .flattened")))
    expect result.x + result.width <= header.x + header.width
  }
}
