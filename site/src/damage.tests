// What the page makes of a save that it can't read in full.
import random
import test_tabs { BrowserTab, css, open_tab }
import ./salvage { unreadable_moves }
import ./save_helpers { open_save, save_key, save_of, saved, spare_key }
import ./views/steps { ask_everything, cases_listed, hear_everyone, open_inquiry, reenact }

with test_tabs

// Case 45 is published, and case 7 has a reenactment of three.
const damaged_save = `{"latest":45,"moves":[[45,[{"ask":[6,"what"]},"publish"]],`
  + `[7,["publish",{"reenact":[1,2,3]}]]]}`

const all_lost = "The saved games couldn't be read, so every case starts again."
const nameless = "A saved game was lost whose number couldn't be read."

fn notices(tab: BrowserTab) -> List<Text> { tab.texts(css(".losses")) }

test "only the case with an unreadable move starts again, and the page says so until a move" {
  tab = open_save(damaged_save, address: "/?case=45")
  expect tab.is_visible("The Dithering Bugle")
  expect notices(tab) == ["Case 7 was lost, as its saved moves couldn't be read. It starts again."]

  tab.visit("/?case=7")
  tab.click("Open the inquiry")
  expect notices(tab).size == 1 and saved(tab) == damaged_save
  tab.click("What did you do that day?")
  expect notices(tab).is_empty()

  tab.reload()
  expect tab.count(css(".answer")) == 1 and notices(tab).is_empty()
  tab.visit("/?case=45")
  expect tab.is_visible("The Dithering Bugle") and notices(tab).is_empty()
  expect tab.stored(:local, spare_key) == damaged_save
}

test "if the text can't be split into cases, they all start again, and the page says so" {
  text = each("marrow", "", "[]", `{"moves":7}`, `{"latest":7,"moves":[[45,["publish"]],[7,["pub`)
  tab = open_save(text)
  expect tab.is_visible("Case 45")
  expect notices(tab) == [all_lost]
  tab.click("Open the inquiry")
  tab.click("What did you do that day?")
  tab.reload()
  expect notices(tab).is_empty() and tab.stored(:local, spare_key) == text
}

test "a save with a seat or a pair that can't be loses just that case, and isn't erased" {
  bad = each(`{"reenact":[1,2,3]}`, `{"reenact":[7,6]}`, `{"reenact":[6,6]}`, `{"ask":[9,"what"]}`)
  save = `{"moves":[[45,[{"ask":[4,"what"]}]],[7,[` + bad + "]]]}"
  tab = open_save(save)
  expect tab.count(css(".answer")) == 1
  tab.visit("/?case=7")
  tab.click("Open the inquiry")
  ask_everything(tab)
  expect tab.stored(:local, spare_key) == save
}

test "a missing or sound save brings no notice" {
  expect notices(open_tab("/")).is_empty()
  expect notices(open_save(damaged_save.replace("1,2,3", "1,2"))).is_empty()
}

test "damage outside the moves spares the sound cases too" {
  lost_7 = "Case 7 was lost, as its saved moves couldn't be read. It starts again."
  (entries, notice) = each(
    (`[7,"marrow"]`, lost_7),
    (`[7]`, lost_7),
    (`[7,[],[]]`, lost_7),
    (`[7,[0]],[7,["publish"]],[7,[0]]`, lost_7),
    (`null`, nameless),
    (`["seven",[]]`, nameless),
    (
      `[812,[0]],[7,[0]]`,
      "Cases 7 and 812 were lost, as their saved moves couldn't be read. They start again.",
    ),
  )
  tab = open_save(`{"moves":[` + entries + `,[45,["publish"]]]}`)
  expect tab.is_visible("The Dithering Bugle") and notices(tab) == [notice]
}

test "a number that's there twice or can't be, or a missing list, is damage too" {
  set_time_limit(2m)
  (sound, damaged, notice, is_42_kept) = each(
    (
      "[45,[",
      "[42,[",
      "Case 42 was lost, as its saved moves couldn't be read. It starts again.",
      false,
    ),
    ("[45,[", "[-5,[", nameless, true),
    ("[45,[", "[10000,[", nameless, true),
    (`"moves"`, `"movez"`, all_lost, false),
  )
  first = hear_everyone("/?case=42")
  reenact(first, ["Big Sandra"])
  first.close()
  second = hear_everyone("/?case=45")
  text = saved(second).replace(sound, damaged)
  second.close()

  tab = open_save(text, address: "/?case=42")
  expect notices(tab) == [notice]
  if is_42_kept {
    expect cases_listed(tab) == ["Case 42: Adjourned"]
    expect tab.texts(css("tbody button")) == ["Big Sandra"]
    reenact(tab, ["Desmond"])
  } else {
    expect cases_listed(tab) == []
    tab.click("Open the inquiry")
    tab.click("What did you do that day?")
  }

  expect notices(tab).is_empty() and tab.stored(:local, spare_key) == text
}

test "one notice gives every lost case in order, and then the game with no number" {
  tab = open_save(`{"moves":[[812,[0]],[0,[]],[7,[]],[42,[0]],[7,[]],[45,[{"ask":[4,"what"]}]]]}`)
  expect tab.is_visible("Case 45")
  expect tab.texts(css("[role=tab][aria-selected=true]")) == ["Witnesses"]
  expect notices(tab) == [
    "Cases 7, 42 and 812 were lost, as their saved moves couldn't be read. They start again. {nameless}",
  ]

  tab.click("Why did you do that?")
  expect notices(tab).is_empty()
  expect saved(tab) == `{"latest":45,"moves":[[45,[{"ask":[4,"what"]},{"ask":[4,"why"]}]]]}`
}

test "a second damaged text is kept beside the first" {
  for text in ["marrow", "parsnip"] {
    tab = open_save(text)
    tab.click("Open the inquiry")
    tab.click("What did you do that day?")
    tab.close()
  }

  last = open_tab("/")
  expect last.stored(:local, spare_key) == "marrow"
  expect last.stored(:local, "{spare_key}.2") == "parsnip"
}

test "no case is lost if only the number of the latest can't be read" {
  tab = open_save(`{"latest":0,"moves":[[45,["publish"]]]}`)
  expect tab.is_visible("The Dithering Bugle") and notices(tab).is_empty()
}

test "a move in one tab ends the notice in both, and each keeps its case" {
  (first, second) = (open_save(damaged_save), open_tab("/?case=812"))
  expect notices(second).size == 1
  second.click("Open the inquiry")
  second.click("What did you do that day?")
  expect notices(first).is_empty() and first.is_visible("The Dithering Bugle")
}

test "an open page keeps its game if the save is damaged, and mends that at the next move" {
  tab = open_inquiry()
  tab.click("What did you do that day?")
  before = tab.screen()
  tab.store(:local, save_key, "marrow")
  expect tab.screen() == before
  tab.click("Why did you do that?")
  tab.reload()
  expect tab.count(css(".answer")) == 2
}

test "an open page keeps its own damaged case, and the sound ones that it hadn't seen" {
  tab = open_tab("/?case=7")
  tab.click("Open the inquiry")
  tab.click("What did you do that day?")
  tab.store(:local, save_key, damaged_save, is_heard: each(true, false))
  expect notices(tab).is_empty()
  tab.click("Why did you do that?")
  tab.reload()
  expect tab.count(css(".answer")) == 2
  tab.visit("/?case=45")
  expect tab.is_visible("The Dithering Bugle") and tab.stored(:local, spare_key) == damaged_save
}

test "an open page tells of damage that names no case, unless it had a sound save or a failed one" {
  (text, notice) = each((`{"movez":[]}`, all_lost), (`{"moves":[null]}`, nameless))
  (has_moved, has_failed, is_cleared, is_told) = each(
    (false, false, false, true),
    (true, false, false, false),
    (true, false, true, true),
    (true, true, true, false),
  )
  tab = open_inquiry()
  if has_moved { tab.click("What did you do that day?") }
  if has_failed {
    tab.set_storage_full(true)
    tab.click("Why did you do that?")
    tab.set_storage_full(false)
  }

  if is_cleared { tab.store(:local, save_key, none) }
  tab.store(:local, save_key, text)
  expect notices(tab).join("") == if is_told { notice } else { "" }
}

test "a damaged save starts again, and the game goes on when nothing can be saved" {
  tab = open_save(`{"moves":[[45,[{"reenact":[[1,2,3]]}]]]}`)
  tab.set_storage_full(true)
  tab.click("Open the inquiry")
  ask_everything(tab)
  expect tab.count(css(".answer")) == 3
}

test "a salvaged case goes on while nothing can be saved, and is saved once it can be" {
  text = `{"moves":[[45,[{"ask":[4,"what"]}]],[7,[0]]]}`
  tab = open_save(text)
  tab.set_storage_full(true)
  tab.click("Why did you do that?")
  tab.click("Who else had a hand in it?")
  expect tab.count(css(".answer")) == 3 and saved(tab) == text

  tab.set_storage_full(false)
  tab.click(css("#move-on"))
  tab.click("What did you do that day?")
  tab.reload()
  expect tab.count(css(".answer")) == 3 and tab.stored(:local, spare_key) == text
}

const sound_moves: List<Text> = [
  `"publish"`,
  `{"ask":[6,"what"]}`,
  `{"ask":[7,"who_else"]}`,
  `"publish_report"`,
  `{"reenact":[6]}`,
  `{"confront":[6,[6]]}`,
  `{"find":[6,"alone"]}`,
]

// Each case is a page to load, so this draws a few saves and not hundreds.
test "whatever happens to some cases, the others open and are saved as if those had never been" {
  set_time_limit(2m)
  seed = each(0..4)
  var rng = random.new(seed), numbers: List<Int> = [7, 42, 45, 812]
  rng.shuffle(edit numbers)
  damaged = rng.sample(numbers, 1 + rng.below(3))

  var entries = List<Text>(), sound_entries = List<Text>()
  for number in numbers {
    var moves = rng.sample(sound_moves, 3)
    if damaged.has(number) {
      moves.insert(rng.below(4), rng.sample(unreadable_moves, 1)[0])
    }

    entry = "[{number},[{moves.join(",")}]]"
    entries.push(entry)
    if not damaged.has(number) { sound_entries.push(entry) }
  }

  text = save_of(entries, latest: 812)
  tab = open_save(text)
  model = open_save(save_of(sound_entries, latest: 812), browser: "model")
  expect tab.is_visible("Case 812")
  for number in numbers {
    for each_tab in [tab, model] { each_tab.visit("/?case={number}") }
    expect tab.texts(css("main")) == model.texts(css("main"))
    expect tab.has_text(css(".losses"), "{number}") == damaged.has(number)
  }

  for each_tab in [tab, model] {
    each_tab.visit("/?case=1")
    each_tab.click("Open the inquiry")
    each_tab.click("What did you do that day?")
  }

  expect saved(tab) == saved(model)
  expect tab.stored(:local, spare_key) == text
}

// With so few numbers, two entries often have the same one.
table Label | text: Str {
  first     | "1"
  middle    | "42"
  last      | "9999"
  zero      | "0"
  negative  | "-5"
  beyond    | "10000"
  word      | `"42"`
}

table Contents | text: Str {
  published    | `["publish_report"]`
  adjourned    | `[{"ask":[0,"what"]}]`
  unreadable   | "[0]"
}

type Entries = List<(Label, Contents)> where it.size <= 5

test "each game in a save is either kept with its own moves, or said to be lost" (
  entries: Entries,
  has_list: Bool,
) {
  set_time_limit(2m)
  written = entries.map(((label, contents)) => "[{label.text},{contents.text}]")
  text = save_of(written, latest: 812).replace("moves", if has_list { "moves" } else { "movez" })
  tab = open_save(text)
  (said, shown) = (notices(tab).join(" "), cases_listed(tab))

  cases = [Label.first, :middle, :last]
  for label in cases {
    own = entries.filter(entry => entry.0 == label).map(entry => entry.1)
    lines = shown.filter(line => line.starts_with("Case {label.text}:"))
    is_kept = has_list and own is [:published] | [:adjourned]
    expect lines.size == if is_kept { 1 } else { 0 }
    expect lines.all(line => line.ends_with("Adjourned") == (own[0] == :adjourned))
    expect said.contains(" {label.text}") == (has_list and not is_kept and not own.is_empty())
  }

  expect said.contains(nameless) == (has_list and entries.any(entry => not cases.has(entry.0)))
  expect (said == all_lost) == not has_list

  tab.click("Open the inquiry")
  tab.click("What did you do that day?")
  expect notices(tab).is_empty()
  expect tab.stored(:local, spare_key) == if said.is_empty() { none } else { text }
}
