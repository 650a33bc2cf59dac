// The day and the records that the tests of the rules share.
import ./changes { Changes }
import ./day { Day }
import ./record { Record }

// A day with one of everything:
// - 0 prompted 1, who prompted 3, who made the motor run away.
// - 4 and 5 each did enough to lose the skirt, and 2 prompted 4.
// - It took both 6 and 7 to leave the ring open.
// - The marrows would have been outside anyway, so 8 made no difference.
pub fn sample_day() -> Day {
  Day {
    prompts: [none, 0, none, 1, 2, none, none, none, none],
    causes: [:one(3), :either(4, 5), :both(6, 7), :bad_luck],
  }
}

pub fn record_of(held: [Changes]) -> Record {
  var record = Record(sample_day())
  for changes in held { _ = record.add(changes) }
  record
}
