// What an open page shows once moves that it had shown have gone from the save.
import test_tabs { css }
import ./views/steps { cases_listed, find, hear_everyone, open_inquiry, publish, reenact, says }

with test_tabs

const save_key = "hovercraft-inquiry"

test "a newsletter goes when its damaged case starts again in another tab" {
  first = hear_everyone("/?case=42")
  reenact(first, ["Big Sandra"])
  first.click("Findings")
  find(first, "Mattered alone", ["Big Sandra"])
  publish(first)
  text = first.stored(:local, save_key) else panic("nothing is saved")
  first.store(:local, save_key, text.replace("publish_report", "publish_repxrt"))
  secrets = ["The Dithering Bugle", "What really happened", "Big Sandra"]
  expect secrets.all(words => says(first, words))

  open_inquiry("/?case=42").click("What did you do that day?")
  expect first.texts(css("[role=tab][aria-selected=true]")) == ["Witnesses"]
  expect first.count(css(".answer")) == 1 and first.is_disabled("Aftermath")
  expect cases_listed(first) == ["Case 42: Adjourned"]
  for stage in ["Witnesses", "Reenactments", "Findings"] {
    first.click(stage)
    expect not secrets.any(words => says(first, words))
  }
}
