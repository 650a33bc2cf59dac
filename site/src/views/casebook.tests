import random
import test_tabs { BrowserTab, css, open_tab, role }
import ../rules/changes { together }
import ../rules/inquiry { Move }
import ../rules/questioning { hearing }
import ../rules/record { true_part }
import ../rules/verdict { fair_finding }
import ../save_helpers { entry_of, open_save, save_key, save_of, saved }
import ../story/case { CaseNumber, case_count }
import ../story/generate { generate }
import ./steps {
  confront, fair_inquiry, find, finish, hear_everyone, lines_shown, no_cases, open_inquiry,
  read_casebook, reenact,
}

with test_tabs

const ousted = "Inquiry Into Inquiry Demanded"

fn order(shown: [Text]) -> Text { shown.map(line => line.split(' ').list()[1]).join(", ") }

test "the casebook has no cases until a move is made" {
  expect read_casebook(open_tab("/")) == []
  tab = open_inquiry("/?case=42")
  expect read_casebook(tab) == [] and tab.stored_keys(:local) == []
  tab.click("What did you do that day?")
  expect read_casebook(tab) == ["Case 42 Current | Adjourned | 0 | — | —"]
}

test "a case is adjourned until it's published, and its line is then fixed" {
  set_time_limit(2m)
  tab = fair_inquiry()
  confront(tab, "Young Kevin", 1)
  for stage in ["Witnesses", "Reenactments", "Findings"] {
    tab.click(stage)
    expect read_casebook(tab) == ["Case 42 Current | Adjourned | 8 | — | —"]
  }

  finish(tab)
  honored = "Case 42 Current | Justice for the Marrows | 8 | 9 of 9 | 1 of 1"
  expect read_casebook(tab) == [honored]
  tab.click("Reenactments")
  reenact(tab, ["Major Blythe"])
  expect tab.is_visible("Off the record") and read_casebook(tab) == [honored]
}

// Plays and publishes 42, 45, 11, 4 and 9, and returns the tab that's on case 9.
fn play_five_cases() -> BrowserTab {
  first = fair_inquiry()
  confront(first, "Young Kevin", 1)
  finish(first)
  first.close()
  for number in [45, 11, 4] {
    other = hear_everyone("/?case={number}")
    if number == 11 {
      reenact(other, ["Big Sandra"])
      other.click("Findings")
      find(other, "Made no difference", ["Big Sandra"])
    }

    finish(other)
    other.close()
  }

  tab = hear_everyone("/?case=9")
  reenact(tab, ["Major Blythe", "Mr. Chen"])
  for name in ["Miss Finch", "P.C. Dobbs"] { confront(tab, name, 1) }
  finish(tab)
  tab
}

test "five cases are listed best first, opened by keys, and then altered in the save" {
  set_time_limit(3m)
  tab = play_five_cases()
  for _ in 0..2 {
    expect read_casebook(tab) == [
      "Case 42 | Justice for the Marrows | 8 | 9 of 9 | 1 of 1",
      "Case 11 | {ousted} | 1 | 1 of 9 | 0 of 3",
      "Case 9 Current | {ousted} | 1 | 0 of 9 | 2 of 2",
      "Case 4 | {ousted} | 0 | 0 of 9 | 0 of 1",
      "Case 45 | {ousted} | 0 | 0 of 9 | None to catch",
    ]
    tab.reload()
  }

  // From case 9 to case 11, and Back. In the list, Tab stops first at the box that scrolls.
  text = saved(tab)
  for key in ["tab", "tab", "tab", "enter", "tab", "tab", "tab"] { tab.press(key) }
  expect tab.is_focused("Case 11")
  tab.press("enter")
  expect tab.count(css("dialog")) == 0 and tab.is_focused("Casebook")
  expect tab.address() == "/?case=11" and tab.texts(css(".totals dd"))[4] == "0 of 3"
  tab.press("enter")
  expect tab.texts(css("dialog td:has([aria-current=true])")) == ["Case 11 Current"]
  tab.press("escape")
  tab.back()
  expect tab.address() == "/?case=9" and tab.texts(css(".totals dd"))[4] == "2 of 2"
  expect saved(tab) == text and tab.stored_keys(:local) == [save_key]

  // Case 4, which was saved just before 9, was published before there were confrontations.
  older = text.replace(`"publish_report"]],[9,`, `"publish"]],[9,`)
  tab.store(:local, save_key, older)
  expect order(read_casebook(tab)) == "42, 11, 9, 45, 4"
  expect read_casebook(tab)[4] == "Case 4 | {ousted} | 0 | 0 of 9 | —"

  // One of case 11's moves is damaged.
  damaged = older.replace(`[11,[{"ask"`, `[11,[{"asc"`)
  tab.store(:local, save_key, damaged)
  tab.visit("/?case=42")
  expect order(read_casebook(tab)) == "42, 9, 45, 4"
  tab.click("Casebook")
  tab.click("Case 45")
  expect tab.texts(css(".losses"))
    == ["Case 11 was lost, as its saved moves couldn't be read. It starts again."]
  expect saved(tab) == damaged and tab.stored_keys(:local) == [save_key]

  open_inquiry("/?case=11").click("What did you do that day?")
  expect order(read_casebook(tab)) == "42, 9, 45, 4, 11"
}

const two_cases =
  `{"latest":42,"moves":[[45,[{"ask":[4,"what"]}]],` + `[42,[{"ask":[7,"what"]},{"reenact":[7]}]]]}`

test "an adjourned case opens where it was left" {
  tab = open_save(two_cases, address: "/?case=7")
  for (number, stage) in [(42, "Reenactments"), (45, "Witnesses")] {
    tab.click("Casebook")
    tab.click("Case {number}")
    expect tab.address() == "/?case={number}" and tab.count(css("dialog")) == 0
    expect tab.texts(css("[role=tab][aria-selected=true]")) == [stage]
  }

  expect tab.count(css(".answer")) == 1 and saved(tab) == two_cases
}

test "the open case's line only closes the list, as do Escape and the button" {
  tab = open_save(two_cases, address: "/?case=7")
  tab.visit("/?case=42")
  tab.click("Findings")
  before = tab.screen()
  tab.click("Casebook")
  match each("line", "escape", "button") {
    "line" => tab.click(role(:button, "Case 42"))
    "escape" => tab.press("escape")
    else => tab.click("Close")
  }

  expect tab.screen() == before and tab.is_focused("Casebook") and saved(tab) == two_cases
  tab.back()
  expect tab.address() == "/?case=7"
}

test "an open casebook follows what's done in another tab" {
  set_time_limit(2m)
  tab = open_tab("/?case=7")
  tab.click("Casebook")
  expect tab.is_visible(no_cases)
  other = hear_everyone("/?case=45")
  expect lines_shown(tab) == ["Case 45 | Adjourned | 0 | — | —"]
  finish(other)
  expect lines_shown(tab) == ["Case 45 | {ousted} | 0 | 0 of 9 | None to catch"]
  tab.store(:local, save_key, none)
  expect tab.is_visible(no_cases)
}

test "the casebook catches up with moves that this tab didn't hear of" {
  tab = open_tab("/?case=7")
  tab.store(:local, save_key, two_cases, is_heard: false)
  expect order(read_casebook(tab)) == "42, 45"
}

test "an open casebook catches up when its tab is shown again" {
  tab = open_tab("/?case=7")
  tab.click("Casebook")
  tab.hide()
  tab.store(:local, save_key, two_cases, is_heard: false)
  tab.show()
  expect order(lines_shown(tab)) == "42, 45"
}

test "looking doesn't lose the moves that couldn't be saved" {
  tab = open_save(two_cases, address: "/?case=7")
  tab.set_storage_full(true)
  tab.click("Open the inquiry")
  tab.click("Ask all remaining questions")
  expect order(read_casebook(tab)) == "7, 42, 45"
  expect tab.count(css(".answer")) == 3 and saved(tab) == two_cases
}

test "a page that was open before the damage still lists the case that it kept" {
  tab = open_save(two_cases, address: "/?case=45")
  damaged = two_cases.replace("reenact", "marrow")
  tab.store(:local, save_key, damaged, is_heard: each(true, false))
  expect order(read_casebook(tab)) == "42, 45"
  expect tab.count(css(".losses")) == 0 and saved(tab) == damaged
  tab.reload()
  expect order(read_casebook(tab)) == "45" and tab.count(css(".losses")) == 1
}

// Cases 1 to `count`, all heard and published with no findings, but for the last, which is
// adjourned.
fn long_save(count: Int) -> Text {
  entries = List.filled_by(count, at => {
    ending: List<Move> = if at < count - 1 { [:publish_report] } else { [] }
    entry_of(at + 1, hearing(at + 1) + ending)
  })

  save_of(entries)
}

test "Tab goes through each of 300 cases, and the last one opens" {
  set_time_limit(3m)
  tab = open_save(long_save(300), address: "/?case=1")
  for key in ["tab", "tab", "tab", "enter", "tab"] { tab.press(key) }
  for number in 1..=300 {
    tab.press("tab")
    expect tab.texts(css(":focus")) == ["Case {number}"]
  }

  tab.press("space")
  expect tab.address() == "/?case=300" and tab.count(css("dialog")) == 0
}

test "on a phone, 300 cases scroll inside the list, and a touch anywhere on a line opens it" {
  set_time_limit(2m)
  (width, height) = each((320, 568), (844, 390))
  tab = open_save(long_save(300), address: "/?case=1")
  tab.resize(width, height)
  expect not tab.overflows_horizontally(css("html"))
  tab.tap("Casebook")
  for _ in 0..3 { tab.scroll_by(css(".lines"), 0.0, 100_000.0) }
  expect lines_shown(tab).last() == "Case 300 | Adjourned | 0 | — | —"

  (box, close) = (tab.bounding_box(css("dialog")), tab.bounding_box("Close"))
  expect box.x >= 0.0 and box.x + box.width <= F64(width) and close.y > box.y >= 0.0
  expect box.y + box.height <= F64(height)
  expect not tab.overflows_horizontally(css("dialog, .lines, dialog th, dialog td"))

  // This is in the middle of the line, well away from its number.
  tab.tap(css("dialog tr", showing: "Adjourned"))
  expect tab.address() == "/?case=300" and tab.count(css("dialog")) == 0
}

// A chair who knows the truth, but sometimes confronts the wrong witness, and leaves out `omitted`
// findings.
fn drawn_inquiry(number: CaseNumber, omitted: Int) -> List<Move> {
  var rng = random.new(number), moves = hearing(number)
  case = generate(number)
  for seat, person in case.people {
    match true_part(case.day, seat) {
      some(:alone) => moves.push(:reenact([seat]))
      some(:in_pair(other)) => moves.extend([:reenact([other]), :reenact(together(seat, other))])
      none => {}
    }

    if person.excuse is some(named) and (case.day.prompts[seat] is none) == (rng.below(4) > 0) {
      moves.extend([:reenact([named]), :confront(seat, [named])])
    }

    if seat >= omitted { moves.push(:find(seat, fair_finding(case.day, seat))) }
  }

  moves + [if rng.below(4) == 0 { Move.publish_by_old_rules } else { :publish_report }]
}

test "each line has what its case's own pages show" {
  set_time_limit(3m)
  var rng = random.new(1)
  numbers = rng.sample(List.filled_by(case_count, at => at + 1), 16)
  entries = List.filled_by(numbers.size, at => {
    entry_of(numbers[at], drawn_inquiry(numbers[at], at / 3))
  })

  text = save_of(entries)
  tab = open_save(text)
  shown = read_casebook(tab)
  expect shown.size == 16

  // All four headlines come up.
  expect Set.of(shown.map(line => line.split('|').list()[1].trim())).size == 4

  for line in shown {
    title = line.cut('|').0.trim()
    tab.click("Casebook")
    tab.click(role(:button, title))
    (front, totals) = (tab.texts(css(".case-number, .splash h2")), tab.texts(css(".totals dd")))
    tab.click("Reenactments")
    held = tab.count(css(".record tbody tr"))
    expect line == "{front.join(" | ")} | {held} | {totals[0]} | {totals.get(4) else "—"}"
  }

  expect saved(tab) == text
}
