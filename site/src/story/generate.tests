import ../rules/changes { alone, together }
import ../rules/record { Record, true_part }

test "a number always gives the same case, and the next gives another" (number: CaseNumber) {
  expect generate(number) == generate(number)
  expect generate(number).people != generate(number % 9999 + 1).people
}

test "nine different people made nine different decisions" (number: CaseNumber) {
  case = generate(number)
  expect Set.of(case.people.map(person => person.villager)).size == 9
  expect Set.of(case.people.map(person => person.deed)).size == 9
  expect case.people[case.pilot].deed is :shortcut(shortcut) and shortcut.is_pilots
}

test "someone mattered alone, someone in a pair, and someone not at all" (number: CaseNumber) {
  day = generate(number).day
  parts = all_seats.map(seat => true_part(day, seat))
  expect parts.has(some(:alone)) and parts.has(none)
  expect parts.count(part => part is some(:in_pair(_))) >= 2
}

test "every real link is one that a witness tells of" (number: CaseNumber) {
  case = generate(number)
  for seat, person in case.people {
    expect case.day.prompts[seat] is none or case.day.prompts[seat] == person.excuse
    expect person.deed is :shortcut(_) or not case.obliged_by(seat).is_empty()
    for at, cause in case.day.causes {
      if cause.involves(seat) { expect person.deed.hazard() == Hazard.all[at] }
    }
  }
}

test "nobody accuses themselves" (number: CaseNumber) {
  case = generate(number)
  for seat, person in case.people { expect (person.sighting else case.scapegoat) != seat }
}

test "the village usually blames someone who made no difference, but not always" {
  wrong = List
    .filled_by(200, at => generate(at + 1))
    .count(case => true_part(case.day, case.scapegoat) is none)
  expect 140 < wrong < 180
}

// A chair who knows only what the witnesses say and what the reenactments show. First it tries each
// decision alone, apart from those that it has already seen knocked on to no effect. Then it tries
// pairs for any hazard that's still unexplained.
fn investigate(case: Case) -> Record {
  var record = Record(case.day)
  var stand_ins = Map<Seat, Seat>()
  for seat in all_seats {
    if stand_ins.has(seat) { continue }
    _ = record.add(alone(seat))
    replay = case.day.reenact(alone(seat))
    if replay.spares_marrows() { continue }
    for other in all_seats {
      if replay.fates[other] == :knocked_on { stand_ins[other] = seat }
    }
  }

  for hazard in Hazard.all { try_pairs(case, hazard, stand_ins, edit record) }
  record
}

fn try_pairs(case: Case, hazard: Hazard, stand_ins: Map<Seat, Seat>, edit record: Record) {
  suspects = case.suspects(hazard)
  if suspects.any(seat => record.evidence(seat) == some(:alone)) { return }

  for at, one in suspects {
    for other in suspects[at + 1..] {
      tried = together(stand_ins.get(one) else one, stand_ins.get(other) else other)
      _ = record.add(tried)
      if not case.day.is_saved_by(tried) { continue }

      // Each of those who were knocked on needs a reenactment of their own.
      for seat, asker in stand_ins {
        if tried.has(asker) { _ = record.add(together(seat, tried[0] + tried[1] - asker)) }
      }

      return
    }
  }
}

test "in every case, a careful chair can show who mattered in twelve reenactments" {
  set_time_limit(2m)
  for number in 1..=9999 {
    case = generate(number)
    record = investigate(case)
    for seat in all_seats {
      expect (number, record.evidence(seat) is none) == (number, true_part(case.day, seat) is none)
    }
  }
}
