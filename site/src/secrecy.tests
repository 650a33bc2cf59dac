// Before publishing, the page tells only what the inquiry has heard or reenacted. So it has to look
// the same for a case as for a twin with other secrets, wherever the chair looks.
import random
import test_tabs { BrowserTab, css }
import ./game { Cases }
import ./inspection { Inspector }
import ./rules/changes { alone, together }
import ./rules/inquiry { Inquiry, Move }
import ./rules/questioning { all_questions, hearing }
import ./rules/verdict { Finding }
import ./save_helpers { open_moves }
import ./story/case { Case, CaseNumber, all_seats }
import ./story/generate { generate }
import ./story/report { label }
import ./story/twins { twin_of }
import ./views/steps { call, hear_everyone, pick, reenact }

with test_tabs
with Cases = WithTwins {}
with Inspector = Watching {}

// In these tests, case 5045 is the twin of case 45.
const twin_offset = 5000

type WithTwins {}

WithTwins is Cases {
  fn numbered(self, number: CaseNumber) -> Case {
    if number > twin_offset {
      twin_of(inquiry_into(number - twin_offset))
    } else {
      generate(number)
    }
  }
}

// What it's shown is read back from `Inspector.see.calls`.
type Watching {}

Watching is Inspector {
  fn is_watching(self) -> Bool { true }

  fn see(self, _markup: Str) {}
}

fn inquiry_into(number: CaseNumber) -> Inquiry { Inquiry(generate(number), moves_in(number)) }

fn moves_in(number: CaseNumber) -> List<Move> {
  match number {
    // It has a chain of three, and nothing has been asked.
    4 => []
    // P.C. Dobbs retracts. Miss Finch, who lied, stands firm, and so does Dr. Rao, who didn't.
    9 => hearing(9) + [Move.reenact([2]), :confront(4, [2]), :confront(1, [2]), :confront(6, [2])]
    // Desmond and Young Kevin both blame the piano. Kevin's excuse is false, and still unasked.
    42 => [:ask(7, :what), :ask(7, :why), :ask(0, :what), :ask(8, :what), :reenact([0])]
    // The tortoise knocks on Miss Finch, and before her Desmond, who hasn't been heard.
    45 => [
      :ask(6, :who_else),
      :ask(8, :who_else),
      :ask(5, :what),
      :ask(5, :why),
      :ask(0, :what),
      :reenact([0]),
    ]
    // The rest are numbered from 8 to 27, and each has that many questions asked. So they range
    // from barely begun to fully heard.
    else => random_moves(number, questions_asked: number)
  }
}

// It asks some questions. Then it holds a few reenactments, makes a few findings, and confronts a
// witness.
fn random_moves(number: CaseNumber, questions_asked: Int) -> List<Move> {
  var rng = random.new(number), inquiry = Inquiry(generate(number), []), moves = List<Move>()
  pairs = all_seats.flat_map(one => all_seats.map(other => together(one, other)))
  trials = pairs.map(changes => Move.reenact(changes))
  findings = all_seats.flat_map(seat => Finding.all.map(finding => Move.find(seat, finding)))
  challenges = all_seats.flat_map(seat => pairs.map(changes => Move.confront(seat, changes)))
  for (choices, count) in [
    (all_questions(), questions_asked),
    (trials, 3),
    (findings, 3),
    (challenges, 1),
  ] {
    for _ in 0..count {
      move = rng.choice(choices.filter(choice => inquiry.allows(choice))) else break
      inquiry.play(move)
      moves.push(move)
    }
  }

  moves
}

// The words on the screen, and all the markup, with every element, class, style and attribute.
fn look(tab: BrowserTab, number: CaseNumber) -> List<Text> {
  count = Inspector.see.calls.size
  tab.press("f9")
  [tab.screen(), without_table_ids(Inspector.see.calls[count].args.markup)].map(
    seen => seen.replace("ase={number}", "").replace("Case {number}", "")
  )
}

// Each data table gives itself a random id.
fn without_table_ids(markup: Str) -> Text {
  var plain: Text = markup
  for rest in markup.split_text(`id="table-top-`).list()[1..] {
    plain = plain.replace(rest.cut('"').0, "")
  }

  plain
}

// It compares a tag at a time, so that a failure shows the one that leaks.
fn expect_same(real: [Text], twin: [Text]) {
  for at, seen in real {
    if seen == twin[at] { continue }
    twins_tags = twin[at].split('<').list()
    for i, tag in seen.split('<').list() { expect tag == twins_tags[i] }
  }

  expect real == twin
}

fn look_at_film(tab: BrowserTab, number: CaseNumber) -> List<Text> {
  var seen = look(tab, number)
  for time in ["2500", "5500"] {
    tab.type("Position in the film", time)
    seen += look(tab, number)
  }

  tab.click("Skip to the end")
  seen + look(tab, number)
}

// Looks at every witness, card, film and finding, without hearing or reenacting anything new.
fn tour(number: CaseNumber, moves: List<Move>) -> List<Text> {
  // The markup has the browser's name in it, so the tours take turns in one.
  tab = open_moves(number, moves, browser: "tours")
  var seen = look(tab, number)
  if moves.is_empty() {
    seen += look_at_film(tab, number)
    tab.click("Open the inquiry")
  }

  tab.click("Rules")
  seen += look(tab, number)
  tab.click("Quite so")
  tab.click("Casebook")
  expect tab.count(css("dialog td", text: "Adjourned")) == if moves.is_empty() { 0 } else { 1 }
  seen += look(tab, number)
  tab.click("Close")

  tab.click("Witnesses")
  for name in tab.texts(css(".bench .name")) {
    tab.click(css(".bench .name", text: name))
    seen += look(tab, number)
    if not tab.is_visible("Confront {name}") { continue }
    tab.click("Confront {name}")
    seen += look(tab, number)
    for choice in tab.texts(css("dialog strong")) {
      tab.click(css("dialog strong", text: choice))
      seen += look(tab, number)
    }

    tab.click("Back out")
  }

  // Each card is selected alone, and with the one before it.
  tab.click("Reenactments")
  seen += look(tab, number)
  cards = tab.texts(css(".decision .who"))
  for at, name in cards {
    pick(tab, name)
    seen += look(tab, number)
    if at == 0 { continue }
    pick(tab, cards[at - 1])
    seen += look(tab, number)
  }

  films = tab.texts(css("tbody button"))
  expect films.size == moves.count(move => move is :reenact(_))
  for changed in films {
    tab.click(css("tbody button", text: changed))
    seen += look_at_film(tab, number)
  }

  tab.click("Findings")
  seen += look(tab, number)
  for finding in [Finding.no_difference, :in_pair, :alone] {
    for name in cards { tab.click("{name}: {label(finding)}") }
    seen += look(tab, number)
  }

  tab.click("Publish the report")
  seen += look(tab, number)
  tab.close()
  seen
}

test "the page looks the same for two cases that differ only in what hasn't come out" {
  set_time_limit(10m)
  number = each(4, 8, 9, 12, 16, 20, 24, 27, 42, 45)
  expect_same(tour(number, moves_in(number)), tour(number + twin_offset, moves_in(number)))
}

test "those who stand firm in case 9 are a liar and an honest witness, who swap in its twin" {
  sequels = [9, 9 + twin_offset].map(number => {
    all = Inquiry(Cases.numbered(number), moves_in(9)).sequels()
    [all[1], all[4], all[6]]
  })

  expect sequels == [[:stands(0), :retracted, :wronged], [:wronged, :retracted, :stands(1)]]
}

test "nothing but its words marks the reenactment that would catch a witness out" {
  tab = hear_everyone("/?case=42")
  for name in ["Miss Finch", "Big Sandra"] { reenact(tab, [name]) }
  call(tab, "Young Kevin")
  tab.click("Confront Young Kevin")
  expect tab.count(css("dialog input")) == 2 and tab.count(css("dialog input:checked")) == 0

  // Each choice's tags, without the words between them.
  choices = look(tab, 42)[1].split_text("<label").list()[1..].map(rest => {
    rest.cut_text("</label>").0.split('<').list().map(tag => tag.cut('>').0)
  })

  expect choices.size == 2 and choices[0] == choices[1]
}

type WithTwinOfHearing {}

WithTwinOfHearing is Cases {
  fn numbered(self, number: CaseNumber) -> Case {
    if number > twin_offset {
      twin_of(Inquiry(generate(45), hearing(45)))
    } else {
      generate(number)
    }
  }
}

test "hearing everyone doesn't show who mattered" with Cases = WithTwinOfHearing {} {
  set_time_limit(3m)
  culprits = [45, 45 + twin_offset].map(number => {
    all_seats.filter(seat => Cases.numbered(number).day.is_saved_by(alone(seat)))
  })

  expect hearing(45).size == 27 and culprits == [[0, 1, 3, 4, 5], [6]]
  expect_same(tour(45, hearing(45)), tour(45 + twin_offset, hearing(45)))
}

test "the cards stand in the same places for both" {
  set_time_limit(2m)
  number = each(4, 12, 42)
  places = [number, number + twin_offset].map(opened => {
    tab = open_moves(opened, moves_in(number), browser: "for case {opened}")
    tab.click(if moves_in(number).is_empty() { "Open the inquiry" } else { "Witnesses" })
    tab.bounding_boxes(css(".cell"))
  })

  expect places[0] == places[1]
}

test "the page is given the twin, and tells it apart once the findings are out" {
  real = open_moves(45, [:publish_report], browser: "real")
  twin = open_moves(45 + twin_offset, [:publish_report], browser: "twin")
  expect real.texts(css(".truth p")) != twin.texts(css(".truth p"))
  expect real.texts(css(".decision .who")) != twin.texts(css(".decision .who"))
}
