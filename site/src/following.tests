// What an open page shows once moves that it had shown have gone from the save.
import test_tabs { BrowserTab, css, open_tab }
import ./rules/inquiry { Move }
import ./rules/questioning { hearing }
import ./save_helpers {
  early_save, open_moves, open_save, save_key, save_of_case, saved, sleep_through,
}
import ./views/steps {
  call, cases_listed, find, finish, hear_everyone, open_inquiry, pick, publish, reenact, says,
}

with test_tabs

test "the newsletter goes when the browser forgets that the findings were published" {
  tab = open_inquiry()
  tab.click("Findings")
  publish(tab)
  expect tab.is_visible("What really happened")
  tab.store(:local, save_key, none)
  expect not tab.is_visible("What really happened") and tab.is_visible("Open the inquiry")
}

// What a newcomer would see of the opening, and then of each stage.
fn look_from_opening(tab: BrowserTab) -> List<Text> {
  var seen: List<Text> = [tab.screen()]
  for target in ["Open the inquiry", "Reenactments", "Findings"] {
    tab.click(target)
    seen.push(tab.screen())
  }

  seen
}

test "once a save has gone, nothing is left of it at any stage" {
  set_time_limit(2m)
  stage = each("Witnesses", "Reenactments", "Findings", "Aftermath")
  tab = open_save(early_save)
  tab.click("Witnesses")
  pick(tab, "Rev. Okafor")
  tab.click(stage)
  if stage == "Reenactments" { reenact(tab, ["Rev. Okafor"]) }
  if stage is "Reenactments" | "Aftermath" { pick(tab, "Desmond") }
  if stage == "Aftermath" { tab.click(stage) }

  tab.store(:local, save_key, none)
  expect look_from_opening(tab) == look_from_opening(open_tab("/?case=812", browser: "newcomer"))
}

test "a newsletter goes when its damaged case starts again in another tab" {
  first = hear_everyone("/?case=42")
  reenact(first, ["Big Sandra"])
  first.click("Findings")
  find(first, "Mattered alone", ["Big Sandra"])
  publish(first)
  first.store(:local, save_key, saved(first).replace("publish_report", "publish_repxrt"))
  secrets = ["The Dithering Bugle", "What really happened", "Big Sandra"]
  expect secrets.all(words => says(first, words))

  open_inquiry("/?case=42").click("What did you do that day?")
  expect first.texts(css("[role=tab][aria-selected=true]")) == ["Witnesses"]
  expect first.count(css(".answer")) == 1 and first.is_disabled("Aftermath")
  expect cases_listed(first) == ["Case 42: Adjourned"]
  for stage in ["Witnesses", "Reenactments", "Findings"] {
    first.click(stage)
    expect not secrets.any(words => says(first, words))
  }
}

// The stage that's open, and then each of the others that can be.
fn look_round(tab: BrowserTab) -> List<Text> {
  var seen = tab.texts(css("main"))
  for stage in ["Witnesses", "Reenactments", "Findings"] {
    tab.click(stage)
    seen += tab.texts(css("main, [aria-pressed=true]"))
  }

  seen
}

// Calls a witness who isn't summoned at first, and leaves a film up and a card selected if the
// stage has them.
fn settle_at(tab: BrowserTab, stage: Str) {
  call(tab, "Mr. Chen")
  tab.click("Reenactments")
  pick(tab, "Miss Finch")
  tab.click(stage)
  if stage == "Reenactments" {
    reenact(tab, ["Dr. Rao"])
    pick(tab, "Mrs. Pargeter")
  }
}

const stages = ["Witnesses", "Reenactments", "Findings", "Aftermath"]

test "whatever takes an inquiry's place in the save, the page shows what a new tab would" {
  set_time_limit(2m)
  tab = open_moves(42, hearing(42) + [Move.reenact([0]), :find(0, :alone), :publish_report])
  settle_at(tab, stages[each(0..4)])
  moves = each(
    hearing(42)[..1].list(),
    hearing(42) + [Move.reenact([5])],
    hearing(42) + [Move.reenact([0]), :find(0, :alone)],
    hearing(42)[..1] + [Move.publish_report],
  )
  if each(true, false) {
    tab.store(:local, save_key, save_of_case(42, moves))
  } else {
    sleep_through(tab, save_of_case(42, moves))
  }

  expect look_round(tab) == look_round(open_moves(42, moves, browser: "newcomer"))
}

test "nothing is left on the page of unsaved moves that were dropped" {
  set_time_limit(2m)
  stage = stages[each(0..4)]
  tab = open_moves(42, hearing(42))
  tab.set_storage_full(true)
  tab.click("Reenactments")
  reenact(tab, ["Big Sandra"])
  if stage == "Aftermath" { finish(tab) }
  settle_at(tab, stage)
  tab.set_storage_full(false)

  other = open_tab("/?case=42")
  other.click("Reenactments")
  reenact(other, ["Major Blythe"])
  other.reload()
  expect says(tab, "were dropped") and look_round(tab) == look_round(other)
}

test "a yes publishes nothing if the case has gone from under the question" {
  tab = open_moves(42, hearing(42))
  tab.click("Findings")
  tab.click("Publish the report")
  text = each<Text?>(none, save_of_case(42, hearing(42)[..1]))
  tab.store(:local, save_key, text, is_heard: each(true, false))
  tab.click("Publish")
  expect says(tab, "nothing was published") and tab.stored(:local, save_key) == text
  expect tab.is_visible(if text is none { "Open the inquiry" } else { "Why did you do that?" })
}

test "a page stays where it is while another tab only adds moves, or changes another case" {
  tab = open_moves(42, hearing(42))
  settle_at(tab, "Reenactments")
  before = tab.screen()
  other = open_tab("/?case=42")
  other.click("Findings")
  find(other, "Mattered alone", ["Desmond"])
  open_inquiry("/?case=7").click("What did you do that day?")
  tab.store(:local, save_key, saved(tab).replace("[7,[", "[8,["))
  expect tab.screen() == before
}
