// The reenactments that the inquiry has held, what they show, and whose appeal would succeed.
import ./changes { Changes, Seat, alone, seat_count, together }
import ./day { Day, second_change_does_no_harm }

pub const most_reenactments = 12

// How a decision mattered. In a pair, the marrows are only saved if the partner's changes too.
pub type Part = alone | in_pair(partner: Seat)

// What shows that a decision mattered: its change saved the marrows alone, or did so with a partner
// who was also selected in `failure`, which flattened them.
pub type Evidence = alone | in_pair(partner: Seat, failure: Changes)

// Only the changes are kept. Their results come from the day, so they can't be misreported.
pub type Record { pub readonly day: Day, pub readonly held: List<Changes> = [] }
  claim @held.size <= 12

pub fn Record.new(day: Day) -> Record {
  claim result.day == day and result.held.is_empty()

  Record { day }
}

// The accident itself is always on the record, so an unchanged reenactment adds nothing to it.
pub fn Record.has(self, changes: Changes) -> Bool { changes.is_empty() or @held.has(changes) }

// Reenactments are numbered from 1, in the order in which they were held.
pub fn Record.number_of(self, changes: Changes) -> Int {
  claim @held.get(result - 1) == changes

  1 + (@held.find(changes) else panic("that reenactment isn't on the record"))
}

pub fn Record.remaining(self) -> Int { most_reenactments - @held.size }

// Returns false if it's new and there's no room for it. One that's repeated takes no room.
pub fn Record.add(edit self, changes: Changes) -> Bool {
  claim result == (old @has(changes) or old @held.size < most_reenactments)
  claim @day == old @day
  claim if result and not old @has(changes) {
    @held == old @held + [changes]
  } else {
    @held == old @held
  }

  if @has(changes) { return true }
  if @remaining() == 0 { return false }
  @held.push(changes)
  true
}

// What the record shows about a decision. A pair that saved the marrows isn't enough by itself,
// since the partner's change may have done all the work. The record has to rule that out.
pub fn Record.evidence(self, seat: Seat) -> Evidence? {
  claim (result == some(:alone)) == @saw_saved(alone(seat))
  claim if result is some(:in_pair(partner, failure)) {
    @saw_saved(together(seat, partner)) and @saw_flattened(failure) and failure.has(partner)
  }

  // However it was shown, the partner's change really isn't enough by itself.
  claim if result is some(:in_pair(partner, _)) { not @day.is_saved_by(alone(partner)) }

  // A failure alone is the plainer evidence, so a failed pair is only used if no partner has one.
  claim if result is some(:in_pair(_, failure)) and failure.size == 2 {
    not any other: Seat {
      @saw_saved(together(seat, other)) and @saw_flattened(alone(other))
    }
  }

  if @saw_saved(alone(seat)) { return :alone }
  for partner in 0..seat_count {
    if @saw_saved(together(seat, partner)) and @saw_flattened(alone(partner)) {
      return :in_pair(partner, alone(partner))
    }
  }

  for partner in 0..seat_count {
    if @saw_saved(together(seat, partner)) and @first_failure(partner) is some(failure) {
      proof second_change_does_no_harm(@day, partner, failure)
      return :in_pair(partner, failure)
    }
  }

  none
}

// Whether this decision was selected in a reenactment that flattened the marrows, alone or in a
// pair. Either way, changing it isn't enough by itself.
pub fn Record.saw_fail(self, seat: Seat) -> Bool { @first_failure(seat) is not none }

fn Record.first_failure(self, seat: Seat) -> Changes? {
  @held.first_where(changes => changes.has(seat) and not @day.is_saved_by(changes))
}

pub fn Record.saw_saved(self, changes: Changes) -> Bool {
  @held.has(changes) and @day.is_saved_by(changes)
}

fn Record.saw_flattened(self, changes: Changes) -> Bool {
  @held.has(changes) and not @day.is_saved_by(changes)
}

pub fn Record.allows_appeal(self, seat: Seat) -> Bool {
  // The appeal succeeds just when the reenactments don't show that the decision mattered.
  spec is_shown_alone = @held.has(alone(seat)) and @day.is_saved_by(alone(seat))
  spec is_shown_in_pair = any partner: Seat {
    @held.has(together(seat, partner))
      and @day.is_saved_by(together(seat, partner))
      and any failure in @held { failure.has(partner) and not @day.is_saved_by(failure) }
  }

  claim result == not (is_shown_alone or is_shown_in_pair)

  // Nobody loses an appeal if their decision made no difference, or was never reenacted.
  claim if true_part(@day, seat) is none { result }
  claim if not @held.any(changes => changes.has(seat)) { result }

  @evidence(seat) is none
}

// What the record would show if every reenactment could be held.
pub fn true_part(day: Day, seat: Seat) -> Part? {
  claim (result == some(:alone)) == day.is_saved_by(alone(seat))
  claim (result is none)
    == (not day.is_saved_by(alone(seat)) and every partner: Seat {
      day.is_saved_by(alone(partner)) or not day.is_saved_by(together(seat, partner))
    })

  // The newsletter names this partner, as the one whom the chair should have tried.
  claim if result is some(:in_pair(partner)) {
    day.is_saved_by(together(seat, partner)) and not day.is_saved_by(alone(partner))
  }

  if day.is_saved_by(alone(seat)) { return :alone }
  for partner in 0..seat_count {
    if day.is_saved_by(together(seat, partner)) and not day.is_saved_by(alone(partner)) {
      return :in_pair(partner)
    }
  }

  none
}
