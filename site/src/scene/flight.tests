fn last_frame(ending: Ending) -> Frame { Frame { ending, seconds: duration(ending) } }

fn incidents(ending: Ending) -> List<Incident> {
  Incident.all.filter(incident => last_frame(ending).is_past(incident))
}

test "every flight starts from the same place, with nothing yet broken" (ending: Ending) {
  first = Frame { ending, seconds: 0.0 }
  expect first.position() == start and first.skid().is_empty()
  expect not Incident.all.any(incident => first.is_past(incident))
  expect last_frame(ending).is_last() and not first.is_last()
}

test "each ending has its own incidents" {
  expect incidents(:gentle_lap) == [:sets_off] and incidents(:lap_of_honor) == [:sets_off]
  expect incidents(:belly_flop) == [:sets_off, :sheds_skirt]
  expect incidents(:bales) == [:sets_off, :sheds_skirt, :hits_bales]
  expect incidents(:marrows) == Incident.all.filter(incident => incident != :hits_bales)
}

test "the hovercraft stays in the ring unless it was left open" (ending: Ending, tenths: u8) {
  frame = Frame { ending, seconds: F64(tenths) / 10.0 }
  expect frame.position().x < 350.0 or ending is :pond | :marrows
}

test "moving the marrows doesn't alter the flight" (tenths: u8) {
  seconds = F64(tenths) / 10.0
  expect Frame { ending: :pond, seconds }.position()
    == Frame { ending: :marrows, seconds }.position()
}
