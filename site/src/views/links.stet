// How each arrow on the board is drawn.
import ../rules/changes { Changes, Seat }
import ../rules/day { Mishap }
import ../rules/inquiry { Inquiry }

// A link is only somebody's word until it's been shown to be real, or not to be.
pub type Link = alleged | real | imagined

// The arrow into someone's card from the person whom their excuse named. `seen` has the
// reenactments that the record shows so far.
pub fn excuse_link(inquiry: Inquiry, seen: [Changes], seat: Seat) -> Link {
  // Until publishing, it's crossed just when they've retracted, and solid just when the record
  // shows their decision falling away.
  spec has_fallen = inquiry.has_confessed(seat) and any changes in seen {
    not changes.has(seat) and inquiry.case.day.is_downstream(seat, changes)
  }

  claim if not inquiry.is_published {
    (result == :imagined) == inquiry.has_retracted(seat)
      and (result == :real) == (has_fallen and not inquiry.has_retracted(seat))
  }

  if inquiry.is_published {
    return link_if(inquiry.case.day.prompts[seat] == inquiry.known_excuse(seat))
  }

  if inquiry.has_retracted(seat) { return :imagined }
  if seen.any(changes => inquiry.fell_away(changes).has(seat)) { :real } else { :alleged }
}

pub fn mishap_link(inquiry: Inquiry, seat: Seat, mishap: Mishap) -> Link {
  claim (result == :alleged) == not inquiry.is_published

  if not inquiry.is_published { return :alleged }
  link_if(inquiry.case.day.causes[Int(mishap)].involves(seat))
}

// Neither an arrow nor a mishap's card gives away anything that hasn't come out.
pub proof fn links_keep_secrets(
  one: Inquiry,
  other: Inquiry,
  seen: [Changes],
  seat: Seat,
  mishap: Mishap,
) {
  require one.looks_like(other) and every changes in seen { one.record.held.has(changes) }
  claim excuse_link(one, seen, seat) == excuse_link(other, seen, seat)
  claim one.known_origin(mishap) == other.known_origin(mishap)
}

fn link_if(is_real: Bool) -> Link {
  if is_real { :real } else { :imagined }
}
