// Steps that the page tests share. Most of them play case 45, which goes like this:
// - Major Blythe's favor led to Young Kevin's nail, which made the motor run away.
// - Lady Agatha's tortoise led to Desmond's Labrador and Miss Finch's pegs. It took both to lose
//   the skirt.
// - Mrs. Pargeter's jam led Rev. Okafor to leave the gate, but the ring was open anyway.
// - Big Sandra and Mr. Chen each did enough to put the marrows outside.
// Those on confrontations mostly play case 42, in which Desmond and Young Kevin both give Big
// Sandra as their excuse. Kevin's is false, and Mrs. Pargeter's and Rev. Okafor's are true.
import test_tabs { BrowserTab, css, open_tab, role }

pub fn open_inquiry(address: Str = "/") -> BrowserTab {
  tab = open_tab(address)
  tab.click("Open the inquiry")
  tab
}

pub fn ask_everything(tab: BrowserTab) {
  tab.click("What did you do that day?")
  tab.click("Why did you do that?")
  tab.click("Who else had a hand in it?")
}

pub fn hear_everyone(address: Str = "/") -> BrowserTab {
  tab = open_inquiry(address)
  for _ in 0..9 {
    ask_everything(tab)
    tab.click(css("#move-on"))
  }

  tab
}

pub fn call(tab: BrowserTab, name: Str) {
  tab.click("Witnesses")
  tab.click(css(".bench .name", text: name))
}

// How the arrow for someone's excuse is drawn, which has to agree with what it says.
pub fn arrow(tab: BrowserTab, from: Str, to: Str) -> Text {
  for (look, class, words) in [
    ("dotted", "alleged", "is said to have led to"),
    ("solid", "real", "led to"),
    ("crossed", "imagined", "did not lead to"),
  ] {
    target = role(:img, "{from}'s request {words} {to}'s decision")
    if tab.is_visible(target) and tab.attribute(target, "class") == "arrow {class}" { return look }
  }

  "missing"
}

pub fn pick(tab: BrowserTab, name: Str) { tab.click(css(".decision .who", text: name)) }

pub fn reenact(tab: BrowserTab, names: [Str]) {
  for name in names { pick(tab, name) }
  tab.click("Reenact")
  tab.click("Skip to the end")
}

pub fn confront(tab: BrowserTab, name: Str, number: Int) {
  call(tab, name)
  tab.click("Confront {name}")
  tab.click(css("dialog strong", text: "Reenactment {number}"))
  tab.click("Put it to {name}")
}

pub fn find(tab: BrowserTab, finding: Str, names: [Str]) {
  for name in names { tab.click("{name}: {finding}") }
}

// The findings that are pressed, by name, each as "Desmond: Mattered alone".
pub fn findings_shown(tab: BrowserTab) -> List<Text> {
  names = tab.texts(css(".person:has([aria-pressed=true]) strong"))
  findings = tab.texts(css(".choices [aria-pressed=true]"))
  List.filled_by(names.size, at => "{names[at]}: {findings[at]}").sorted()
}

pub fn says(tab: BrowserTab, words: Str) -> Bool { tab.screen().contains(words) }

pub fn publish(tab: BrowserTab) {
  tab.click("Publish the report")
  tab.click("Publish")
}

pub fn finish(tab: BrowserTab) {
  tab.click("Findings")
  publish(tab)
}

pub fn case_shown(tab: BrowserTab) -> Text { tab.texts(css(".case-number")).join("") }

pub const no_cases = "There are no cases yet. Each one goes in here at your first move."

// The lines of the open casebook, each as "Case 45 | Adjourned | 0 | — | —".
pub fn lines_shown(tab: BrowserTab) -> List<Text> {
  tab.texts(css("dialog tbody td")).chunks(5).map(cells => cells.join(" | "))
}

// Opens the casebook, reads its lines, and closes it again.
pub fn read_casebook(tab: BrowserTab) -> List<Text> {
  tab.click("Casebook")
  shown = lines_shown(tab)
  expect shown.is_empty() == tab.is_visible(no_cases)
  tab.click("Close")
  shown
}

// Just the case and the headline of each line, as "Case 45: Adjourned".
pub fn cases_listed(tab: BrowserTab) -> List<Text> {
  read_casebook(tab)
    .map(line => line.replace(" Current", "").split_text(" | ").list()[..2].join(": "))
}

// Case 42, with a fair finding on everyone, and nobody confronted yet.
pub fn fair_inquiry() -> BrowserTab {
  tab = hear_everyone("/?case=42")
  for name in ["Big Sandra", "Dr. Rao", "Miss Finch", "Mr. Chen", "Rev. Okafor", "Desmond"] {
    reenact(tab, [name])
  }

  reenact(tab, ["Dr. Rao", "Mr. Chen"])
  reenact(tab, ["Mr. Chen", "Mrs. Pargeter"])
  tab.click("Findings")
  find(tab, "Mattered alone", ["Big Sandra", "Miss Finch", "Rev. Okafor", "Desmond"])
  find(tab, "Mattered in a pair", ["Dr. Rao", "Mr. Chen", "Mrs. Pargeter"])
  find(tab, "Made no difference", ["Major Blythe", "Young Kevin"])
  tab
}
