// What the page tests share for writing a save, opening the page on it, and reading it back.
import json
import test_tabs { BrowserTab, open_blank_tab }
import ./rules/inquiry { Move }

// These aren't taken from the game, since people's saves would be lost if it changed them.
pub const save_key = "hovercraft-inquiry"
pub const spare_key = "hovercraft-inquiry.unread"

// The game wrote this when it first came out.
pub const early_save = `{"latest":812,"moves":[[812,[`
  + `{"ask":[6,"what"]},{"ask":[6,"why"]},{"ask":[6,"who_else"]},`
  + `{"ask":[7,"what"]},{"ask":[7,"why"]},{"ask":[7,"who_else"]},`
  + `{"reenact":[6]},{"reenact":[6,7]},`
  + `{"find":[6,"in_pair"]},{"find":[7,"no_difference"]},{"find":[7,"alone"]},"publish"]]]}`

pub fn entry_of(number: Int, moves: List<Move>) -> Text { "[{number},{json.encode(moves)}]" }

pub fn save_of(entries: [Text], latest: Int? = none) -> Text {
  start = if latest is some(number) { `{"latest":` + "{number}," } else { "\{" }
  start + `"moves":[` + entries.join(",") + "]}"
}

// As the page would write it, if no other case had been played.
pub fn save_of_case(number: Int, moves: List<Move>) -> Text {
  save_of([entry_of(number, moves)], latest: number)
}

pub fn open_save(text: Str, address: Str = "/", browser: Str = "tab") -> BrowserTab {
  tab = open_blank_tab(browser: browser)
  tab.store(:local, save_key, text)
  tab.visit(address)
  tab
}

pub fn open_moves(number: Int, moves: List<Move>, browser: Str = "tab") -> BrowserTab {
  open_save(save_of_case(number, moves), address: "/?case={number}", browser: browser)
}

pub fn saved(tab: BrowserTab) -> Text {
  tab.stored(:local, save_key) else panic("nothing is saved")
}

// The save becomes this text while the tab is hidden, and it isn't told.
pub fn sleep_through(tab: BrowserTab, text: Str) {
  tab.hide()
  tab.store(:local, save_key, text, is_heard: false)
  tab.show()
}
