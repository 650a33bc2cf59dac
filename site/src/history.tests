// The browser's history has to lead back to the cases that it showed.
import random
import test_tabs { BrowserTab, css, open_tab }
import ./save_helpers { saved }
import ./views/steps { ask_everything, case_shown, open_inquiry, publish }

with test_tabs

test "a new case starts afresh, and the old one is kept" {
  tab = open_inquiry()
  ask_everything(tab)
  tab.click("New case")
  expect case_shown(tab) != "Case 45" and tab.is_visible("Open the inquiry")
  tab.click("Go back to it")
  expect case_shown(tab) == "Case 45" and tab.count(css(".answer")) == 3
}

test "the page comes back to the case that was last played" {
  tab = open_inquiry("/?case=7")
  tab.click("Findings")
  publish(tab)
  tab.visit("/")
  expect case_shown(tab) == "Case 7" and tab.is_visible("The Dithering Bugle")
  tab.click("Chair next year's inquiry")
  expect tab.is_visible("Open the inquiry")
  tab.back()
  expect case_shown(tab) == "Case 7"
}

test "playing another case in another tab leaves this one alone" {
  first = open_inquiry()
  ask_everything(open_inquiry("/?case=7"))
  expect case_shown(first) == "Case 45"
}

test "a reload keeps the tab's own case, whatever has been played in another" {
  first = open_inquiry()
  ask_everything(first)
  ask_everything(open_inquiry("/?case=7"))
  first.reload()
  expect case_shown(first) == "Case 45"
}

test "Back finds an adjourned case, even after a reload" {
  tab = open_inquiry()
  ask_everything(tab)
  tab.click("New case")
  tab.click("Open the inquiry")
  ask_everything(tab)
  tab.reload()
  tab.back()
  expect case_shown(tab) == "Case 45" and tab.count(css(".answer")) == 3
}

test "going back while the question is up publishes nothing" {
  tab = open_inquiry()
  ask_everything(tab)
  tab.click("New case")
  tab.click("Open the inquiry")
  tab.click("Findings")
  tab.click("Publish the report")
  tab.back()
  expect tab.count(css("dialog")) == 0
  expect case_shown(tab) == "Case 45" and tab.is_disabled("Aftermath")
}

test "nor does going back to an adjourned case by its toast" {
  tab = open_inquiry()
  ask_everything(tab)
  before = saved(tab)
  tab.click("New case")
  tab.click("Open the inquiry")
  tab.click("Findings")
  tab.click("Publish the report")
  tab.click("Go back to it")
  expect tab.count(css("dialog")) == 0
  expect case_shown(tab) == "Case 45" and saved(tab) == before
}

type Step = ask | new_case | visit_plain_address | reload | back | forward | play_elsewhere

// Makes a move in the open case, unless one has been made already.
fn ask(tab: BrowserTab) {
  if not tab.is_visible("Open the inquiry") { return }
  tab.click("Open the inquiry")
  tab.click("What did you do that day?")
}

// Each step may load a page, so this draws a few long sessions and not hundreds of short ones.
test "each place in a tab's history goes on showing the case that it first showed" {
  set_time_limit(2m)
  seed = each(1..=8)
  var rng = random.new(seed)
  tab = open_tab(if seed % 2 == 0 { "/" } else { "/?case=marrow" })
  var history: List<Text> = [case_shown(tab)], at = 0
  for i in 0..16 {
    step = Step.all[rng.below(Step.all.size)]
    match step {
      :ask => ask(tab)
      :new_case | :visit_plain_address => {
        if step == :new_case { tab.click("New case") } else { tab.visit("/?from={i}") }
        history = history[..=at] + [case_shown(tab)]
        at += 1
      }
      :reload => tab.reload()
      :back if at > 0 => {
        tab.back()
        at -= 1
      }
      :forward if at < history.size - 1 => {
        tab.forward()
        at += 1
      }
      :back | :forward => {}
      :play_elsewhere => {
        other = open_tab("/?case={100 + i}")
        ask(other)
        other.close()
      }
    }

    expect case_shown(tab) == history[at]
  }
}
