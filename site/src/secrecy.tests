// Before publishing, the page tells only what the inquiry has heard or reenacted. So it has to look
// the same for a case as for a twin with other secrets, wherever the chair looks.
import json
import random
import test_tabs { BrowserTab, css, open_blank_tab }
import ./game { Cases }
import ./rules/changes { together }
import ./rules/inquiry { Inquiry, Move, Question }
import ./rules/verdict { Finding }
import ./story/case { Case, CaseNumber, all_seats }
import ./story/generate { generate }
import ./story/twins { twin_of }
import ./views/steps { pick }

with test_tabs
with Cases = WithTwins {}

// In these tests, case 5045 is the twin of case 45.
const twin_offset = 5000

type WithTwins {}

WithTwins is Cases {
  fn numbered(self, number: CaseNumber) -> Case {
    if number > twin_offset {
      twin_of(inquiry_into(number - twin_offset))
    } else {
      generate(number)
    }
  }
}

fn inquiry_into(number: CaseNumber) -> Inquiry { Inquiry(generate(number), moves_in(number)) }

fn moves_in(number: CaseNumber) -> List<Move> {
  match number {
    // It has a chain of three, and nothing has been asked.
    4 => []
    // Desmond and Young Kevin both blame the piano. Kevin's excuse is false, and still unasked.
    42 => [:ask(7, :what), :ask(7, :why), :ask(0, :what), :ask(8, :what), :reenact([0])]
    // The tortoise knocks on Miss Finch, and before her Desmond, who hasn't been heard.
    45 => [
      :ask(6, :who_else),
      :ask(8, :who_else),
      :ask(5, :what),
      :ask(5, :why),
      :ask(0, :what),
      :reenact([0]),
    ]
    else => random_moves(number)
  }
}

// The higher the number, the more questions it asks. Then it holds a few reenactments, and makes a
// few findings.
fn random_moves(number: CaseNumber) -> List<Move> {
  var rng = random.new(number), inquiry = Inquiry(generate(number), []), moves = List<Move>()
  questions = all_seats.flat_map(seat => Question.all.map(question => Move.ask(seat, question)))
  trials = all_seats.flat_map(one => all_seats.map(other => Move.reenact(together(one, other))))
  findings = all_seats.flat_map(seat => Finding.all.map(finding => Move.find(seat, finding)))
  for (choices, count) in [(questions, number), (trials, 3), (findings, 3)] {
    for _ in 0..count {
      move = rng.choice(choices.filter(choice => inquiry.allows(choice))) else break
      inquiry.play(move)
      moves.push(move)
    }
  }

  moves
}

// The words on the screen, how much is drawn, and how it's marked.
fn look(tab: BrowserTab, number: CaseNumber) -> List<Text> {
  var seen: List<Text> = [tab.screen().replace("ase={number}", "").replace("Case {number}", "")]
  for marked in ["*", ".deep", ".real", ".imagined", ".saved", ".flattened", ".knocked_on"] {
    seen.push("{tab.count(css(marked))} of {marked}")
  }

  seen
}

fn open_saved(number: CaseNumber, moves: List<Move>) -> BrowserTab {
  tab = open_blank_tab(browser: "for case {number}")
  tab.store(:local, "hovercraft-inquiry", "\{\"moves\":[[{number},{json.encode(moves)}]]}")
  tab.visit("/?case={number}")
  tab
}

// Looks at every witness, card, film and finding, without making a move.
fn tour(number: CaseNumber, moves: List<Move>) -> List<Text> {
  tab = open_saved(number, moves)
  var seen = look(tab, number)
  if moves.is_empty() { tab.click("Open the inquiry") }

  tab.click("Witnesses")
  for name in tab.texts(css(".bench .name")) {
    tab.click(css(".bench .name", text: name))
    seen += look(tab, number)
  }

  tab.click("Reenactments")
  for name in tab.texts(css(".decision .who")) {
    pick(tab, name)
    seen += look(tab, number)
    pick(tab, name)
  }

  films = tab.texts(css("tbody button"))
  expect films.size == moves.count(move => move is :reenact(_))
  for changed in films {
    tab.click(css("tbody button", text: changed))
    seen += look(tab, number)
    tab.click("Skip to the end")
    seen += look(tab, number)
  }

  tab.click("Findings")
  seen += look(tab, number)
  tab.click("Publish the report")
  seen + look(tab, number)
}

test "the page looks the same for two cases that differ only in what hasn't come out" {
  set_time_limit(2m)
  number = each(4, 8, 12, 16, 20, 24, 27, 42, 45)
  (real, twin) = (tour(number, moves_in(number)), tour(number + twin_offset, moves_in(number)))
  for at, seen in real { expect seen == twin[at] }
  expect real.size == twin.size
}

test "the cards stand in the same places for both" {
  set_time_limit(2m)
  number = each(4, 12, 42)
  places = [number, number + twin_offset].map(opened => {
    tab = open_saved(opened, moves_in(number))
    tab.click(if moves_in(number).is_empty() { "Open the inquiry" } else { "Witnesses" })
    tab.bounding_boxes(css(".cell"))
  })

  expect places[0] == places[1]
}

test "the page is given the twin, and tells it apart once the findings are out" {
  (real, twin) = (open_saved(45, [:publish]), open_saved(45 + twin_offset, [:publish]))
  expect real.texts(css(".truth p")) != twin.texts(css(".truth p"))
  expect real.texts(css(".decision .who")) != twin.texts(css(".decision .who"))
}
