// Saves and links hold only a case's number, so each number has to go on giving the case that it
// gave when the game came out. If a test here fails, undo the change to the generator or its lists.
// Don't record new fingerprints, unless all that changed is a name in the code that `describe`
// uses.
import codec
import sha256 { Sha256 }
import ../rules/changes { Seat }
import ../rules/day { Cause, Mishap }
import ./case { Case, Deed, case_count }
import ./generate { generate }

// Everything that's drawn for a case. It leaves out the wording, which is free to change.
fn describe(case: Case) -> List<Text> {
  var lines: List<Text> = ["case {case.number}, pilot {case.pilot}, scapegoat {case.scapegoat}"]
  for seat, person in case.people {
    links = [person.excuse, case.day.prompts[seat], person.sighting].map(describe_seat)
    lines.push(
      "{person.villager.name}: {describe_deed(person.deed)}, excuse {links[0]}, prompt {links[1]}, saw {links[2]}"
    )
  }

  for at, cause in case.day.causes { lines.push("{Mishap.all[at].name}: {describe_cause(cause)}") }
  lines
}

fn describe_seat(seat: Seat?) -> Text {
  if seat is some(number) { "{number}" } else { "-" }
}

fn describe_deed(deed: Deed) -> Text {
  match deed {
    :shortcut(shortcut) => "shortcut {shortcut.name}"
    :favor(shortcut) => "favor behind {shortcut.name}"
    :errand(errand) => "errand {errand.name}"
  }
}

fn describe_cause(cause: Cause) -> Text {
  match cause {
    :bad_luck => "bad luck"
    :one(only) => "{only}"
    :both(first, second) => "{first} and {second}"
    :either(first, second) => "{first} or {second}"
  }
}

fn fingerprint(first: Int, last: Int) -> Text {
  var hash = Sha256()
  for number in first..=last {
    for line in describe(generate(number)) { hash.add("{line}\n") }
  }

  codec.hex(hash.digest()[..8])
}

test fingerprint {
  1, 999           => "6c38c0c545f812c8"
  1000, 1999       => "b5b21c0d1db9c7cb"
  2000, 2999       => "9ca1e5bb1584e05b"
  3000, 3999       => "8dde881d7b28e4d0"
  4000, 4999       => "1509b0bff7f2272a"
  5000, 5999       => "0153e0309bb4f4df"
  6000, 6999       => "a6cb348d0c26a64c"
  7000, 7999       => "9cfc55c7bea8ce94"
  8000, 8999       => "19f916de64da3a21"
  9000, case_count => "56fb1259c302706b"
}

// When the fingerprints differ, this may show how.
test "the first case, in full" {
  expect describe(generate(45)) == [
    "case 45, pilot 4, scapegoat 6",
    "lady: errand tortoise, excuse -, prompt -, saw -",
    "major: favor behind nail_fuse, excuse -, prompt -, saw -",
    "postmistress: favor behind empty_post, excuse -, prompt -, saw -",
    "kevin: shortcut nail_fuse, excuse 1, prompt 1, saw 7",
    "desmond: shortcut passenger, excuse 0, prompt 0, saw 3",
    "librarian: shortcut clothes_pegs, excuse 0, prompt 0, saw -",
    "vicar: shortcut empty_post, excuse 2, prompt 2, saw 8",
    "landlady: shortcut borrowed_trestle, excuse -, prompt -, saw -",
    "beekeeper: shortcut dahlias, excuse -, prompt -, saw 5",
    "runaway_motor: 3",
    "lost_skirt: 4 and 5",
    "open_ring: bad luck",
    "marrows_outside: 8 or 7",
  ]
}
