// How each arrow on the board is drawn.
import ../rules/changes { Changes, Seat }
import ../rules/day { Hazard }
import ../rules/inquiry { Inquiry }

// A link is only somebody's word until it's been shown to be real, or not to be.
pub type Link = alleged | real | imagined

// The arrow into someone's card from the person whom their excuse named. `seen` has the
// reenactments that the record shows so far.
pub fn excuse_link(inquiry: Inquiry, seen: [Changes], seat: Seat) -> Link {
  if inquiry.is_published {
    return link_if(inquiry.case.day.prompts[seat] == inquiry.known_excuse(seat))
  }

  if inquiry.has_retracted(seat) { return :imagined }
  if seen.any(changes => inquiry.fell_away(changes).has(seat)) { :real } else { :alleged }
}

pub fn hazard_link(inquiry: Inquiry, seat: Seat, hazard: Hazard) -> Link {
  if not inquiry.is_published { return :alleged }
  link_if(inquiry.case.day.causes[Int(hazard)].involves(seat))
}

fn link_if(is_real: Bool) -> Link {
  if is_real { :real } else { :imagined }
}
