// The example in README.md, step by step. If either changes, so must the other.
import test_tabs { css }
import ./views/steps { call, confront, find, open_inquiry, publish, reenact, says }

test "the example in README.md runs as shown" with test_tabs {
  tab = open_inquiry("/?case=42")
  for name in ["Desmond", "Young Kevin", "Big Sandra"] {
    call(tab, name)
    tab.click("Ask all remaining questions")
    expect says(tab, "I'd spent the morning under Big Sandra's piano.") == (name != "Big Sandra")
  }

  tab.click("Reenactments")
  reenact(tab, ["Big Sandra"])
  expect tab.texts(css(".account p")) == [
    "Big Sandra leaves the piano where it is. So Desmond parks the van in the field. Young Kevin now has no excuse, and does the same thing anyway.",
    "The marrows are saved. That shows that Big Sandra mattered alone.",
  ]

  confront(tab, "Young Kevin", 1)
  expect says(tab, "All right, it was nothing to do with Big Sandra. Please don't tell my mum.")

  tab.click("Findings")
  find(tab, "Mattered alone", ["Big Sandra"])
  publish(tab)
  expect tab.is_visible("Big Sandra resigns") and tab.texts(css(".totals dd"))[0] == "1 of 9"
  expect tab.texts(css(".splash h2")) == ["Inquiry Into Inquiry Demanded"]
}
