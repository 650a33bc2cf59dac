// What it means to keep a secret. Every proof that something gives nothing away rests on this.
part of inquiry

// Two unpublished inquiries that have heard and seen the same. Their cases may differ in all else,
// so whatever comes out the same for every such two gives nothing away. This mustn't call `knows`
// or the `known_` functions, which it's there to check.
pub spec fn Inquiry.looks_like(self, other: Inquiry) -> Bool {
  are_both_sitting = not @is_published and not other.is_published
  have_same_moves = @summoned == other.summoned
    and @asked == other.asked
    and @record.held == other.record.held
    and @confronted == other.confronted
    and @findings == other.findings
  have_same_witnesses = every seat in @summoned {
    (person, twin) = (@case.people[seat], other.case.people[seat])
    person.villager == twin.villager
      and (not @asked.has((seat, :what)) or person.deed == twin.deed)
      and (not @asked.has((seat, :why)) or person.excuse == twin.excuse)
  }

  have_same_results = every changes in @record.held {
    (replay, twin) = (@case.day.reenact(changes), other.case.day.reenact(changes))
    replay.mishaps == twin.mishaps and every seat: Seat {
      not @asked.has((seat, :what)) or replay.fates[seat] == twin.fates[seat]
    }
  }

  // The same witnesses retracted, and told the same. It doesn't say which of the rest were honest.
  have_same_retractions = every seat: Seat {
    @has_retracted(seat) == other.has_retracted(seat)
      and if @has_retracted(seat) and @case.people[seat].deed.eventual_mishap() is some(mishap) {
        origin_of(@case.day.causes[Int(mishap)]) == origin_of(other.case.day.causes[Int(mishap)])
      }
  }

  are_both_sitting
    and have_same_moves
    and have_same_witnesses
    and have_same_results
    and have_same_retractions
}

// A failed confrontation tells the chair nothing new: it would have failed for the same reason in
// any inquiry that looked the same, and the two would still look the same afterward. In the
// generated cases, a named decision that hasn't come out always still happens (inquiry.tests).
pub proof fn failure_tells_nothing(one: Inquiry, other: Inquiry, seat: Seat, changes: Changes) {
  require one.looks_like(other) and one.allows(:confront(seat, changes))
  require one.known_excuse(seat) is some(named)
    and (one.has_confessed(named) or not other.case.day.is_downstream(named, changes))

  spec next = after(one, :confront(seat, changes))
  spec twin = after(other, :confront(seat, changes))
  claim if not next.has_retracted(seat) {
    next.response(seat) == twin.response(seat) and next.looks_like(twin)
  }
}

spec fn after(inquiry: Inquiry, move: Move) -> Inquiry {
  var next = copy inquiry
  next.play(move)
  next
}
