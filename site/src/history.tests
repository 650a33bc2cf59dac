// The browser's history has to lead back to the cases that it showed.
import random
import test_tabs { BrowserTab, open_tab }
import ./views/steps { case_shown }

with test_tabs

type Step = ask | new_case | visit_plain_address | reload | back | forward | play_elsewhere

// Makes a move in the open case, unless one has been made already.
fn ask(tab: BrowserTab) {
  if not tab.is_visible("Open the inquiry") { return }
  tab.click("Open the inquiry")
  tab.click("What did you do that day?")
}

// Each step may load a page, so this draws a few long sessions and not hundreds of short ones.
test "each place in a tab's history goes on showing the case that it first showed" {
  set_time_limit(2m)
  seed = each(1..=8)
  var rng = random.new(seed)
  tab = open_tab(if seed % 2 == 0 { "/" } else { "/?case=marrow" })
  var history: List<Text> = [case_shown(tab)], at = 0
  for i in 0..16 {
    step = Step.all[rng.below(Step.all.size)]
    match step {
      :ask => ask(tab)
      :new_case | :visit_plain_address => {
        if step == :new_case { tab.click("New case") } else { tab.visit("/?from={i}") }
        history = history[..=at] + [case_shown(tab)]
        at += 1
      }
      :reload => tab.reload()
      :back if at > 0 => {
        tab.back()
        at -= 1
      }
      :forward if at < history.size - 1 => {
        tab.forward()
        at += 1
      }
      :back | :forward => {}
      :play_elsewhere => {
        other = open_tab("/?case={100 + i}")
        ask(other)
        other.close()
      }
    }

    expect case_shown(tab) == history[at]
  }
}
