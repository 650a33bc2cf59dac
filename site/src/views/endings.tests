// What excuses count for in the newsletter.
import test_tabs { css }
import ../save_helpers { open_save }
import ./steps {
  confront, fair_inquiry, find, finish, hear_everyone, open_inquiry, publish, reenact,
}

with test_tabs

// The page saved these for a fair inquiry into case 42, before there were confrontations.
const early_moves = `{"latest":42,"moves":[[42,[`
  + `{"ask":[7,"what"]},{"ask":[7,"why"]},{"ask":[7,"who_else"]},`
  + `{"ask":[8,"what"]},{"ask":[8,"why"]},{"ask":[8,"who_else"]},`
  + `{"ask":[0,"what"]},{"ask":[0,"why"]},{"ask":[0,"who_else"]},`
  + `{"ask":[6,"what"]},{"ask":[6,"why"]},{"ask":[6,"who_else"]},`
  + `{"ask":[5,"what"]},{"ask":[5,"why"]},{"ask":[5,"who_else"]},`
  + `{"ask":[2,"what"]},{"ask":[2,"why"]},{"ask":[2,"who_else"]},`
  + `{"ask":[4,"what"]},{"ask":[4,"why"]},{"ask":[4,"who_else"]},`
  + `{"ask":[3,"what"]},{"ask":[3,"why"]},{"ask":[3,"who_else"]},`
  + `{"ask":[1,"what"]},{"ask":[1,"why"]},{"ask":[1,"who_else"]},`
  + `{"reenact":[0]},{"reenact":[1]},{"reenact":[2]},{"reenact":[3]},{"reenact":[6]},`
  + `{"reenact":[7]},{"reenact":[1,3]},{"reenact":[3,4]},`
  + `{"find":[0,"alone"]},{"find":[2,"alone"]},{"find":[6,"alone"]},{"find":[7,"alone"]},`
  + `{"find":[1,"in_pair"]},{"find":[3,"in_pair"]},{"find":[4,"in_pair"]},`
  + `{"find":[5,"no_difference"]},{"find":[8,"no_difference"]}`

test "an inquiry that was published before there were confrontations keeps its newsletter" {
  tab = open_save(early_moves + `,"publish"]]]}`)
  for _ in 0..2 {
    expect tab.texts(css(".splash h2")) == ["Justice for the Marrows"]
    expect tab.texts(css(".totals dd")) == ["9 of 9", "0", "4", "0"]
    expect tab.count(css(".grudge, .grudge-arrow")) == 0
      and not tab.has_text(css(".gazette"), "xcuse")

    // A move in another case writes the whole save again.
    tab.click("Chair next year's inquiry")
    tab.click("Open the inquiry")
    tab.click("Ask all remaining questions")
    tab.visit("/?case=42")
  }
}

const sandra_on_kevin = "Having been used as an excuse, Big Sandra can no longer see Young Kevin at the bar, even on quiet nights."

const kevin_stands = "Young Kevin's false excuse, which named Big Sandra, still stands."

test "a fair report has three endings, also if it was begun before there were confrontations" {
  set_time_limit(2m)
  ending: (List<Str>, Str, List<Str>, Str) = each(
    (
      ["Young Kevin"],
      "Justice for the Marrows",
      ["0", "1 of 1"],
      "Young Kevin retracted a false excuse, on being confronted.",
    ),
    ([], "Inquiry Mostly Right, Village Mostly Speaking", ["1", "0 of 1"], kevin_stands),
    (["Desmond", "Rev. Okafor"], "Report Divides Village", ["3", "0 of 1"], kevin_stands),
  )
  (confronted, headline, totals, kevins_sequel) = ending
  tab = if each(false, true) { open_save(early_moves + "]]]}") } else { fair_inquiry() }
  for name in confronted { confront(tab, name, 1) }
  finish(tab)
  tab.reload()
  expect tab.texts(css(".splash h2")) == [headline]
  expect tab.texts(css(".totals dd")) == ["9 of 9", "0", "4", totals[0], totals[1]]
  expect tab.texts(css(".story:last-child .sequel")) == [kevins_sequel]
  expect tab.texts(css(".grudge")).has(sandra_on_kevin) == (kevins_sequel == kevin_stands)
}

test "honest witnesses who were confronted resent the chair, and a liar's excuse stands" {
  tab = hear_everyone("/?case=42")
  reenact(tab, ["Big Sandra", "Young Kevin"])
  reenact(tab, ["Miss Finch"])
  reenact(tab, ["Big Sandra"])
  confront(tab, "Young Kevin", 1)
  confront(tab, "Desmond", 2)
  confront(tab, "Rev. Okafor", 2)
  finish(tab)
  expect tab.texts(css(".totals > :last-child > *")) == ["False excuses caught", "0 of 1"]
  expect tab.texts(css(".sequel")) == [
    "Rev. Okafor was wronged by the Chair, who challenged an excuse that was true.",
    "Desmond was wronged by the Chair, who challenged an excuse that was true.",
    kevin_stands,
  ]
  expect tab.texts(css(".story:has(.sequel) .grudge"))[..2] == [
    "Rev. Okafor is praying for the Chair, by name, aloud, every Sunday.",
    "Desmond has named a faulty gasket after the Chair.",
  ]

  // Her arrow runs from the top of the circle to the seat on its left.
  expect tab.texts(css(".story:first-child .grudge")) == [sandra_on_kevin]
  expect tab.attribute(css(".grudge-arrow:not(.at-chair)"), "transform")
    == "translate(50.0 12.0) rotate(160)"
}

test "a retraction is no evidence on appeal" {
  tab = hear_everyone("/?case=4")
  reenact(tab, ["P.C. Dobbs"])
  confront(tab, "Desmond", 1)
  tab.click("Findings")
  find(tab, "Mattered in a pair", ["Desmond"])
  publish(tab)
  expect tab.is_visible("Desmond gets off on appeal")
    and tab.texts(css(".totals dd"))[4] == "1 of 1"
}

test "someone who was lied about resents the first liar who hasn't retracted" {
  liars: List<Str> = ["Mr. Chen", "Dr. Rao"]
  caught = each(0..=2)
  tab = hear_everyone("/?case=11")
  reenact(tab, ["Big Sandra"])
  for name in liars[..caught] { confront(tab, name, 1) }
  tab.click("Findings")
  find(tab, "Made no difference", ["Big Sandra"])
  publish(tab)
  expect tab.texts(css(".totals dd"))[4] == "{caught} of 3"
  expect tab.texts(css(".story:first-child .grudge"))
    == liars[caught..min(caught + 1, 2)].map(name => sandra_on_kevin.replace("Young Kevin", name))
  expect tab.texts(css(".story:nth-child(3) :is(h3, .grudge)"))
    == ["P.C. Dobbs is left in doubt", "P.C. Dobbs has taken to measuring the Chair's hedge."]
}

test "a false excuse stands even if it was never heard, and some cases have none" {
  (number, totals) =
    each((42, "False excuses caught: 0 of 1"), (45, "False excuses: None to catch"))
  tab = open_inquiry("/?case={number}")
  finish(tab)
  expect tab.texts(css(".totals > :last-child > *")).join(": ") == totals
  expect tab.count(css(".sequel")) == if number == 42 { 1 } else { 0 }
}
