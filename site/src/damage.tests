// What the page makes of a save that it can't read in full.
import test_tabs { BrowserTab, css, open_blank_tab, open_tab }

with test_tabs

const save_key = "hovercraft-inquiry"
const spare_key = "hovercraft-inquiry.unread"

// Case 45 is published, and case 7 has a reenactment of three.
const damaged_save = `{"latest":45,"moves":[[45,[{"ask":[6,"what"]},"publish"]],`
  + `[7,["publish",{"reenact":[1,2,3]}]]]}`

fn open_save(text: Str, address: Str = "/") -> BrowserTab {
  tab = open_blank_tab()
  tab.store(:local, save_key, text)
  tab.visit(address)
  tab
}

fn notices(tab: BrowserTab) -> List<Text> { tab.texts(css(".losses")) }

test "only the case with an unreadable move starts again, and the page says so until a move" {
  tab = open_save(damaged_save, address: "/?case=45")
  expect tab.is_visible("The Dithering Bugle")
  expect notices(tab) == ["Case 7 was lost, as its saved moves couldn't be read. It starts again."]

  tab.visit("/?case=7")
  tab.click("Open the inquiry")
  expect notices(tab).size == 1 and tab.stored(:local, save_key) == damaged_save
  tab.click("What did you do that day?")
  expect notices(tab).is_empty()

  tab.reload()
  expect tab.count(css(".answer")) == 1 and notices(tab).is_empty()
  tab.visit("/?case=45")
  expect tab.is_visible("The Dithering Bugle") and notices(tab).is_empty()
  expect tab.stored(:local, spare_key) == damaged_save
}

test "if the text can't be split into cases, they all start again, and the page says so" {
  text = each("marrow", "", "[]", `{"moves":7}`, `{"latest":7,"moves":[[45,["publish"]],[7,["pub`)
  tab = open_save(text)
  expect tab.is_visible("Case 45")
  expect notices(tab) == ["The saved games couldn't be read, so every case starts again."]
  tab.click("Open the inquiry")
  tab.click("What did you do that day?")
  tab.reload()
  expect notices(tab).is_empty() and tab.stored(:local, spare_key) == text
}

test "a missing or sound save brings no notice" {
  expect notices(open_tab("/")).is_empty()
  expect notices(open_save(damaged_save.replace("1,2,3", "1,2"))).is_empty()
}
