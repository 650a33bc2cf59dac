// Tells the chair of moves that didn't reach the save. None of these goes away on a timer, since
// its tab may be in the background.
import widgets/toasts
import ./prose { listed }

pub fn say_not_saved() { warn("Your changes couldn't be saved on this device.") }

pub fn say_not_made() {
  warn("The inquiry has changed in another tab, so that move wasn't made.")
}

pub fn say_not_published() {
  warn(
    "The inquiry has changed in another tab, so nothing was published here. Please look it over again."
  )
}

// This stays until it's dismissed, since a later move doesn't bring those moves back.
pub fn say_dropped(cases: [Int]) {
  noun = if cases.size == 1 { "case" } else { "cases" }
  numbers = listed(cases.sorted().map(number => "{number}"))
  toasts.show(
    "Your unsaved moves in {noun} {numbers} were dropped, as another tab has changed what's saved there.",
    kind: :warning,
    duration: 0s,
  )
}

pub fn clear() { warn.stop() }

// Each of these replaces the last. Only a toast that has a button can be taken down again.
action warn(text: Text) {
  restart if running

  _ = await toasts.show_with_button(text, "OK", kind: :error, duration: 0s)
}
