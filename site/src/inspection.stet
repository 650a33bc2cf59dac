// A page test can only ask for an attribute by its name, and a leak could have any name. So the
// page hands all its markup to secrecy.tests, whenever that presses a key.
import browser

pub port Inspector {
  is_watching() -> Bool
  see(markup: Str)
}

pub data NoInspector {}

pub NoInspector is Inspector {
  fn is_watching(self) -> Bool { false }

  fn see(self, _markup: Str) {}
}

task show_markup {
  if not Inspector.is_watching() { return }
  document.on_keyup(_ => Inspector.see(document.document_element.outer_html))
}
