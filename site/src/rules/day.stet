// What led to what on the day of the show, and how the day goes when it's reenacted.
import ./changes { Changes, Seat, alone, seat_count }

// The four things that went wrong. It took all of them to flatten the marrows.
pub type Mishap = runaway_motor | lost_skirt | open_ring | marrows_outside

// Which decisions a mishap really came from, whatever the witnesses say.
pub type Cause = bad_luck | one(Seat) | both(Seat, Seat) | either(Seat, Seat)

// If a decision was only made because of an earlier one, `prompts` has that one's seat. `causes` is
// in the order of `Mishap.all`.
pub data Day { prompts: [Seat?; seat_count], causes: [Cause; 4] }
  where every seat in 0..seat_count {
    if prompts[seat] is some(earlier) { earlier < seat }
  }

// A decision is knocked on when it wasn't selected, but whatever prompted it no longer happens.
pub type Fate = as_on_the_day | changed | knocked_on

// One run through the day.
pub data Replay { fates: [Fate; seat_count], mishaps: [Bool; 4] }

// On the day itself, every corner was cut and everything went wrong.
pub const accident = Replay { fates: [:as_on_the_day; seat_count], mishaps: [true; 4] }

pub fn Replay.repeats(self, seat: Seat) -> Bool { @fates[seat] == :as_on_the_day }

pub fn Replay.has(self, mishap: Mishap) -> Bool { @mishaps[Int(mishap)] }

pub fn Replay.spares_marrows(self) -> Bool {
  claim result == any mishap: Mishap { not @has(mishap) }

  @mishaps.has(false)
}

pub fn Cause.involves(self, seat: Seat) -> Bool {
  match self {
    :bad_luck => false
    :one(only) => seat == only
    :both(first, second) | :either(first, second) => seat == first or seat == second
  }
}

fn Cause.is_met(self, fates: [Fate; seat_count]) -> Bool {
  match self {
    :bad_luck => true
    :one(only) => fates[only] == :as_on_the_day
    :both(first, second) => fates[first] == :as_on_the_day and fates[second] == :as_on_the_day
    :either(first, second) => fates[first] == :as_on_the_day or fates[second] == :as_on_the_day
  }
}

// Whether a decision is one of the changes, or comes from one by a chain of favors.
pub spec fn Day.is_downstream(self, seat: Seat, changes: Changes) -> Bool {
  decreases seat

  changes.has(seat) or (@prompts[seat] is some(earlier) and @is_downstream(earlier, changes))
}

// Whether the changes put a mishap right. It's the rule that `Cause.is_met` is checked against, so
// it mustn't call that.
pub spec fn Day.averts(self, mishap: Mishap, changes: Changes) -> Bool {
  match @causes[Int(mishap)] {
    :bad_luck => false
    :one(only) => @is_downstream(only, changes)
    // It took the two of them, so one could have prevented it.
    :both(one, other) => @is_downstream(one, changes) or @is_downstream(other, changes)
    // Each did enough, so neither could have prevented it alone.
    :either(one, other) => @is_downstream(one, changes) and @is_downstream(other, changes)
  }
}

pub fn Day.reenact(self, changes: Changes) -> Replay {
  // Unchanged, it's the accident, in which every decision was made and everything went wrong.
  claim if changes.is_empty() {
    result == accident
      and result.fates.all(fate => fate == :as_on_the_day)
      and result.mishaps.all(has_happened => has_happened)
  }

  // The selected decisions change, and so do their consequences, and no others.
  claim every seat: Seat { (result.fates[seat] == :changed) == changes.has(seat) }
  claim every seat: Seat {
    (result.fates[seat] == :as_on_the_day) == not @is_downstream(seat, changes)
  }

  // Just those mishaps go that the changes put right.
  claim every mishap: Mishap { result.has(mishap) == not @averts(mishap, changes) }

  // Nothing is put right unless a change led to it.
  claim every mishap: Mishap {
    result.has(mishap) or any seat: Seat {
      @causes[Int(mishap)].involves(seat) and @is_downstream(seat, changes)
    }
  }

  var replay = accident
  for seat in 0..seat_count {
    if changes.has(seat) {
      replay.fates[seat] = :changed
    } else if @prompts[seat] is some(earlier) and not replay.repeats(earlier) {
      replay.fates[seat] = :knocked_on
    }
  }

  for at, cause in @causes { replay.mishaps[at] = cause.is_met(replay.fates) }
  replay
}

pub fn Day.is_saved_by(self, changes: Changes) -> Bool {
  claim result == any mishap: Mishap { @averts(mishap, changes) }

  @reenact(changes).spares_marrows()
}

// A second change never undoes the good of the first. The clerk and the appeals rely on this: if a
// pair fails, then neither of its two mattered alone.
pub proof fn second_change_does_no_harm(day: Day, seat: Seat, changes: Changes) {
  require changes.has(seat)
  claim if day.is_saved_by(alone(seat)) { day.is_saved_by(changes) }

  prove every later: Seat {
    if day.is_downstream(later, alone(seat)) { day.is_downstream(later, changes) }
  } by {
    more_changes_reach_further(day, later, alone(seat), changes)
  }
}

proof fn more_changes_reach_further(day: Day, seat: Seat, fewer: Changes, more: Changes) {
  require every changed: Seat {
    if fewer.has(changed) { more.has(changed) }
  }

  claim if day.is_downstream(seat, fewer) { day.is_downstream(seat, more) }
  decreases seat

  if day.prompts[seat] is some(earlier) { more_changes_reach_further(day, earlier, fewer, more) }
}
