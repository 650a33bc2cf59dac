// What becomes of moves that couldn't be saved when they were made.
import random
import test_tabs { BrowserTab, css, open_blank_tab, open_tab, wait }
import ./rules/inquiry { Move }
import ./rules/questioning { hearing }
import ./rules/verdict { Finding }
import ./save_helpers { entry_of, save_key, save_of, saved }
import ./story/case { all_seats }
import ./story/generate { generate }
import ./story/report { label }
import ./views/steps {
  cases_listed, find, findings_shown, hear_everyone, open_inquiry, publish, says,
}

with test_tabs

const not_saved = "Your changes couldn't be saved on this device."

// In case 42, a finding on Big Sandra is saved and one on Desmond isn't. The storage is still full.
fn fail_one_save() -> BrowserTab {
  tab = hear_everyone("/?case=42")
  tab.click("Findings")
  find(tab, "Mattered alone", ["Big Sandra"])
  expect not says(tab, not_saved)
  tab.set_storage_full(true)
  find(tab, "Mattered alone", ["Desmond"])
  expect says(tab, not_saved)
  tab.click("Dismiss")
  expect not says(tab, not_saved)
  tab
}

test "every move that can't be saved says so, even after the notice was dismissed" {
  tab = fail_one_save()
  find(tab, "Mattered alone", ["Miss Finch"])
  expect says(tab, not_saved)
}

test "there's one notice however many moves fail, and it stays until they're saved or dropped" {
  tab = fail_one_save()
  find(tab, "Mattered alone", ["Miss Finch", "Dr. Rao"])
  wait(10m)
  expect tab.count("Dismiss") == 1 and says(tab, not_saved)
  tab.set_storage_full(false)
  find(if each(true, false) { tab } else { open_tab("/?case=42") }, "Mattered alone", ["Mr. Chen"])
  expect not says(tab, not_saved)
}

test "a move that finds another tab's in its case drops the unsaved ones, and is saved itself" {
  tab = fail_one_save()
  tab.set_storage_full(false)
  text = saved(tab).replace("}]]]}", `},{"find":[5,"in_pair"]}]]]}`)
  tab.store(:local, save_key, text, is_heard: false)
  find(tab, "Mattered alone", ["Miss Finch"])
  wait(10m)
  expect says(tab, "Your unsaved moves in case 42 were dropped")
  tab.reload()
  expect findings_shown(tab) == [
    "Big Sandra: Mattered alone",
    "Major Blythe: Mattered in a pair",
    "Miss Finch: Mattered alone",
  ]
}

test "once there's room, the next move saves all of a tab's moves, and keeps another tab's" {
  set_time_limit(2m)
  first = fail_one_save()
  find(first, "Mattered alone", ["Miss Finch"])
  first.click("Dismiss")
  first.set_storage_full(false)
  second = open_inquiry("/?case=7")
  second.click("What did you do that day?")
  publish(first)

  for _ in 0..2 {
    for tab in [first, second] {
      expect cases_listed(tab) == ["Case 42: Inquiry Into Inquiry Demanded", "Case 7: Adjourned"]
      expect not says(tab, not_saved) and not says(tab, "dropped")
      tab.reload()
    }
  }

  expect first.is_visible("The Dithering Bugle") and second.count(css(".answer")) == 1
  first.click("Findings")
  expect findings_shown(first)
    == ["Big Sandra: Mattered alone", "Desmond: Mattered alone", "Miss Finch: Mattered alone"]
}

test "another tab's saved moves in the same case stand, and the unsaved ones are dropped" {
  first = fail_one_save()
  first.set_storage_full(false)
  second = open_tab("/?case=42")
  find(second, "Made no difference", ["Major Blythe"])
  kept: List<Text> = ["Big Sandra: Mattered alone", "Major Blythe: Made no difference"]
  expect findings_shown(first) == kept
  expect says(first, "Your unsaved moves in case 42 were dropped") and not says(second, "dropped")

  find(first, "Mattered alone", ["Miss Finch"])
  for tab in [first, second] {
    tab.reload()
    expect findings_shown(tab) == kept + ["Miss Finch: Mattered alone"]
  }
}

test "unsaved moves are dropped if the save is cleared, and that notice outlasts the next move" {
  dropped =
    "Your unsaved moves in case 42 were dropped, as another tab has changed what's saved there."
  tab = open_inquiry("/?case=42")
  tab.click("What did you do that day?")
  tab.set_storage_full(true)
  tab.click("Why did you do that?")
  expect says(tab, not_saved)
  tab.set_storage_full(false)
  tab.store(:local, save_key, none)
  expect cases_listed(tab) == [] and says(tab, dropped) and not says(tab, not_saved)

  tab.click("Open the inquiry")
  tab.click("What did you do that day?")
  expect says(tab, dropped) and saved(tab) == `{"latest":42,"moves":[[42,[{"ask":[7,"what"]}]]]}`
}

const numbers = [7, 42]

// The moves in each of those two cases.
type Games = [List<Move>; 2]

fn text_of(games: Games) -> Text { save_of([0, 1].map(at => entry_of(numbers[at], games[at]))) }

fn finding_on(seat: Int, moves: [Move]) -> Finding {
  if moves.last_where(move => move is :find(named, _) and named == seat)
      is some(:find(_, finding)) {
    finding
  } else {
    :open
  }
}

data Player { tab: BrowserTab, open: Int, unsaved: Games = [[], []] }

type Step = move | move_again | open_other_case | fill_or_free | reload

// Each step waits for two pages, so this draws a few long sessions and not hundreds of short ones.
test "in two tabs, each move is saved, or its tab says that it isn't or that it was dropped" {
  set_time_limit(3m)
  var rng = random.new(each(1..=6)), is_full = false
  var kept: Games = [hearing(7) + [Move.find(0, :alone)], hearing(42) + [Move.find(0, :alone)]]
  open_blank_tab().store(:local, save_key, text_of(kept))
  var players = [0, 1].map(open => Player { tab: open_tab("/?case={numbers[open]}"), open })

  for _ in 0..40 {
    (mover, step) = (rng.below(2), Step.all[rng.below(Step.all.size)])
    (tab, open) = (players[mover].tab, players[mover].open)
    var notices: [Text; 2] = ["", ""]
    match step {
      :move | :move_again => {
        (seat, pressed) =
          (rng.below(9), rng.sample([Finding.no_difference, :in_pair, :alone], 1)[0])
        is_withdrawn = finding_on(seat, kept[open] + players[mover].unsaved[open]) == pressed
        tab.click("{generate(numbers[open]).name(seat)}: {label(pressed)}")
        players[mover].unsaved[open].push(:find(seat, if is_withdrawn { :open } else { pressed }))
        if is_full {
          notices[mover] = not_saved
        } else {
          var clashes = List<Text>()
          for at in 0..2 {
            if players[mover].unsaved[at].is_empty() { continue }
            kept[at] += replace(edit players[mover].unsaved[at], [])
            if not replace(edit players[1 - mover].unsaved[at], []).is_empty() {
              clashes.push("{numbers[at]}")
            }
          }

          notices[1 - mover] = match clashes {
            [] => ""
            [only] => "Your unsaved moves in case {only} were dropped"
            else => "Your unsaved moves in cases 7 and 42 were dropped"
          }
        }
      }
      :open_other_case => {
        players[mover].open = 1 - open
        tab.click("Casebook")
        tab.click("Case {numbers[1 - open]}")
      }
      :fill_or_free => {
        is_full = not is_full
        for player in players { player.tab.set_storage_full(is_full) }
      }
      :reload => {
        players[mover].unsaved = [[], []]
        tab.reload()
      }
    }

    // The number of the latest case comes first, and the model leaves that out.
    expect saved(tab).ends_with(text_of(kept)[1..])
    for at, player in players {
      case = generate(numbers[player.open])
      moves = kept[player.open] + player.unsaved[player.open]
      found = all_seats.filter(seat => finding_on(seat, moves) != :open)
      expect findings_shown(player.tab)
        == found.map(seat => "{case.name(seat)}: {label(finding_on(seat, moves))}").sorted()

      if not notices[at].is_empty() {
        expect says(player.tab, notices[at])
        player.tab.click("Dismiss")
      }

      expect not says(player.tab, not_saved) and not says(player.tab, "dropped")
    }
  }
}
