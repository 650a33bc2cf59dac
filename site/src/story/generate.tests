import ../rules/record { true_part }
import ./case { case_count }

test "a number always gives the same case, and the next gives another" {
  number = each(1..=case_count)
  expect generate(number) == generate(number)
  expect generate(number).people != generate(number % 9999 + 1).people
}

test "nine different people made nine different decisions" {
  number = each(1..=case_count)
  case = generate(number)
  expect Set.of(case.people.map(person => person.villager)).size == 9
  expect Set.of(case.people.map(person => person.deed)).size == 9
  expect case.people[case.pilot].deed is :shortcut(shortcut) and shortcut.is_pilots
}

test "someone mattered alone, someone in a pair, and someone not at all" {
  number = each(1..=case_count)
  day = generate(number).day
  parts = all_seats.map(seat => true_part(day, seat))
  expect parts.has(some(:alone)) and parts.has(none)
  expect parts.count(part => part is some(:in_pair(_))) >= 2
}

test "every real link is one that a witness tells of" {
  number = each(1..=case_count)
  case = generate(number)
  for seat, person in case.people {
    expect case.day.prompts[seat] is none or case.day.prompts[seat] == person.excuse
    expect person.deed is :shortcut(_) or not case.obliged_by(seat).is_empty()
    for at, cause in case.day.causes {
      if cause.involves(seat) { expect person.deed.direct_mishap() == Mishap.all[at] }
    }
  }
}

test "nobody accuses themselves" {
  number = each(1..=case_count)
  case = generate(number)
  for seat, person in case.people { expect (person.sighting else case.scapegoat) != seat }
}

test "the village usually blames someone who made no difference, but not always" {
  wrong = List
    .filled_by(200, at => generate(at + 1))
    .count(case => true_part(case.day, case.scapegoat) is none)
  expect 140 < wrong < 180
}
