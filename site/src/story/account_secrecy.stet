// The proof that the clerk only tells of what the inquiry has heard or seen.
part of account

// The account of a reenactment on the record gives away nothing that hasn't come out.
pub proof fn account_keeps_secrets(one: Inquiry, other: Inquiry, changes: Changes) {
  require one.looks_like(other) and one.record.has(changes)
  claim differences(one, changes) == differences(other, changes)

  if changes.is_empty() { return }
  changed = changes.filter(seat => one.knows(seat, :what))
  fallen = one.fell_away(changes)
  cause = if changes.size == 1 { "So" } else { "Because of one change or the other," }
  fallen_agree(one, other, changes)
  lines_agree(one, other, changed, cause)
  lines_agree(one, other, fallen, cause)
  unexcused_agree(one, other, changed + fallen)
  lines_agree(one, other, left_without_excuse(one, changed + fallen), cause)
}

// Nor does the remark on it, so it never tells how a reenactment that wasn't held would have gone.
pub proof fn remark_keeps_secrets(one: Inquiry, other: Inquiry, changes: Changes) {
  require one.looks_like(other) and one.record.has(changes)
  claim remark(one.case, one.record, changes) == remark(other.case, other.record, changes)

  results_agree(one, other)
  prove every seat in changes { identical(one.case.name(seat), other.case.name(seat)) }
  match changes {
    [only] => remarks_on_failure_agree(one, other, only)
    [first, second] => {
      remarks_on_pair_agree(one, other, first, second)
      remarks_on_failed_pair_agree(one, other, first, second)
    }
    else => {}
  }
}

// Nor does the record's list of those whose decisions fell away.
pub proof fn record_keeps_secrets(one: Inquiry, other: Inquiry, changes: Changes) {
  require one.looks_like(other) and one.record.held.has(changes)
  claim fallen_names(one, changes) == fallen_names(other, changes)

  fallen_agree(one, other, changes)
  names_agree(one, other, one.fell_away(changes))
}

proof fn fallen_agree(one: Inquiry, other: Inquiry, changes: Changes) {
  require one.looks_like(other) and one.record.held.has(changes)
  claim identical(one.fell_away(changes), other.fell_away(changes))

  (replay, twin) = (one.case.day.reenact(changes), other.case.day.reenact(changes))
  filter_same(
    all_seats,
    seat => one.known_fate(replay, seat) == :knocked_on,
    seat => other.known_fate(twin, seat) == :knocked_on,
  )
}

proof fn unexcused_agree(one: Inquiry, other: Inquiry, gone: [Seat]) {
  require one.looks_like(other)
  claim identical(left_without_excuse(one, gone), left_without_excuse(other, gone))
  claim every seat in left_without_excuse(one, gone) { one.has_confessed(seat) }

  filter_same(
    all_seats,
    seat => not gone.has(seat) and one.known_excuse(seat) is some(named) and gone.has(named),
    seat => not gone.has(seat) and other.known_excuse(seat) is some(named) and gone.has(named),
  )
}

// Whatever is said of those who have owned up is the same in both.
proof fn lines_agree(one: Inquiry, other: Inquiry, seats: [Seat], cause: Str) {
  require one.looks_like(other) and every seat in seats { one.has_confessed(seat) }
  claim on_changes(one.case, seats) == on_changes(other.case, seats)
  claim on_fallen(one.case, seats, cause) == on_fallen(other.case, seats, cause)
  claim on_lost_excuses(one.case, seats) == on_lost_excuses(other.case, seats)
}

proof fn results_agree(one: Inquiry, other: Inquiry) {
  require one.looks_like(other)
  claim every changes: Changes {
    if one.record.has(changes) {
      one.case.day.is_saved_by(changes) == other.case.day.is_saved_by(changes)
    }
  }
}

proof fn remarks_on_failure_agree(one: Inquiry, other: Inquiry, seat: Seat) {
  require one.looks_like(other) and one.has_confessed(seat)
  claim remark_on_failure(one.case, one.record, seat)
    == remark_on_failure(other.case, other.record, seat)

  partners_agree(one, other, alone(seat))
  names_agree(one, other, partners_in_saving(one.record, alone(seat)))
}

proof fn remarks_on_failed_pair_agree(one: Inquiry, other: Inquiry, first: Seat, second: Seat) {
  require one.looks_like(other)
  claim remark_on_failed_pair(one.case, one.record, first, second)
    == remark_on_failed_pair(other.case, other.record, first, second)

  partners_agree(one, other, together(first, second))
  names_agree(one, other, partners_in_saving(one.record, together(first, second)))
}

proof fn partners_agree(one: Inquiry, other: Inquiry, seats: Changes) {
  require one.looks_like(other)

  spec partners = partners_in_saving(one.record, seats)
  claim identical(partners, partners_in_saving(other.record, seats))
  claim every partner in partners { one.has_confessed(partner) }

  results_agree(one, other)
  filter_same(
    all_seats,
    partner => seats.any(seat => one.record.saw_saved(together(seat, partner))),
    partner => seats.any(seat => other.record.saw_saved(together(seat, partner))),
  )
}

pub proof fn names_agree(one: Inquiry, other: Inquiry, seats: [Seat]) {
  require one.looks_like(other) and every seat in seats { one.has_confessed(seat) }
  claim identical(names_of(one.case, seats), names_of(other.case, seats))
}

proof fn remarks_on_pair_agree(one: Inquiry, other: Inquiry, first: Seat, second: Seat) {
  require one.looks_like(other) and one.has_confessed(first) and one.has_confessed(second)
  claim remark_on_pair(one.case, one.record, first, second)
    == remark_on_pair(other.case, other.record, first, second)

  results_agree(one, other)
  weights_agree(one, other, first, second)
  weights_agree(one, other, second, first)
}

proof fn weights_agree(one: Inquiry, other: Inquiry, seat: Seat, partner: Seat) {
  require one.looks_like(other) and one.has_confessed(seat) and one.has_confessed(partner)
  claim weight_against(one.case, one.record, seat, partner)
    == weight_against(other.case, other.record, seat, partner)

  results_agree(one, other)
  prove one.record.allows_appeal(seat) == other.record.allows_appeal(seat)
}
