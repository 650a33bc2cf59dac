// What excuses count for in the newsletter.
import test_tabs { BrowserTab, css, open_blank_tab }

with test_tabs

// The page saved these for a fair inquiry into case 42, before there were confrontations.
const early_moves = `{"latest":42,"moves":[[42,[`
  + `{"ask":[7,"what"]},{"ask":[7,"why"]},{"ask":[7,"who_else"]},`
  + `{"ask":[8,"what"]},{"ask":[8,"why"]},{"ask":[8,"who_else"]},`
  + `{"ask":[0,"what"]},{"ask":[0,"why"]},{"ask":[0,"who_else"]},`
  + `{"ask":[6,"what"]},{"ask":[6,"why"]},{"ask":[6,"who_else"]},`
  + `{"ask":[5,"what"]},{"ask":[5,"why"]},{"ask":[5,"who_else"]},`
  + `{"ask":[2,"what"]},{"ask":[2,"why"]},{"ask":[2,"who_else"]},`
  + `{"ask":[4,"what"]},{"ask":[4,"why"]},{"ask":[4,"who_else"]},`
  + `{"ask":[3,"what"]},{"ask":[3,"why"]},{"ask":[3,"who_else"]},`
  + `{"ask":[1,"what"]},{"ask":[1,"why"]},{"ask":[1,"who_else"]},`
  + `{"reenact":[0]},{"reenact":[1]},{"reenact":[2]},{"reenact":[3]},{"reenact":[6]},`
  + `{"reenact":[7]},{"reenact":[1,3]},{"reenact":[3,4]},`
  + `{"find":[0,"alone"]},{"find":[2,"alone"]},{"find":[6,"alone"]},{"find":[7,"alone"]},`
  + `{"find":[1,"in_pair"]},{"find":[3,"in_pair"]},{"find":[4,"in_pair"]},`
  + `{"find":[5,"no_difference"]},{"find":[8,"no_difference"]}`

fn open_early_save(is_published: Bool) -> BrowserTab {
  tab = open_blank_tab()
  tab.store(
    :local,
    "hovercraft-inquiry",
    early_moves + if is_published { `,"publish"]]]}` } else { "]]]}" },
  )
  tab.visit("/")
  tab
}

test "an inquiry that was published before there were confrontations keeps its newsletter" {
  tab = open_early_save(true)
  for _ in 0..2 {
    expect tab.texts(css(".splash h2")) == ["Justice for the Marrows"]
    expect tab.texts(css(".totals dd")) == ["9 of 9", "0", "4", "0"]
    expect tab.count(css(".grudge, .grudge-arrow")) == 0
      and not tab.has_text(css(".gazette"), "xcuse")

    // A move in another case writes the whole save again.
    tab.click("Chair next year's inquiry")
    tab.click("Open the inquiry")
    tab.click("Ask all remaining questions")
    tab.visit("/?case=42")
  }
}
