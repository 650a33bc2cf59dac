// Makes a twin of a case, which differs from it wherever an inquiry couldn't tell.
import ../rules/changes { Seat }
import ../rules/day { Cause, Day, Mishap }
import ../rules/excuses { origin_of }
import ../rules/inquiry { Inquiry }
import ./case { Case, Deed, all_seats }
import ./villagers { Villager }

// The shortcuts stay, since the film shows them. So does the favor of anyone who's been summoned,
// since that came up in an excuse.
pub fn twin_of(inquiry: Inquiry) -> Case {
  case = inquiry.case
  var twin = Case { ..case, day: other_day(inquiry) }
  strangers = Villager.all.filter(villager => {
    not inquiry.summoned.any(seat => case.people[seat].villager == villager)
  })

  for seat, person in case.people {
    edit other = twin.people[seat]
    if strangers.find(person.villager) is some(at) {
      other.villager = strangers[(at + 1) % strangers.size]
      if person.deed is not :shortcut(_) { other.deed = other_errand(person.deed) }
    }

    if not inquiry.has_asked(seat, :why) { other.excuse = flipped(person.excuse, seat) }
    if not inquiry.has_asked(seat, :who_else) { other.sighting = flipped(person.sighting, seat) }
  }

  // Until the scapegoat has spoken, nothing says which of the shortcuts was theirs.
  vacant = all_seats.first_where(seat => {
    case.people[seat].deed is :shortcut(_) and not inquiry.summoned.has(seat)
  })

  if vacant is some(seat)
      and case.scapegoat != case.pilot
      and not inquiry.has_spoken(case.scapegoat) {
    twin.people[case.scapegoat].villager = twin.people[seat].villager
    twin.people[seat].villager = case.people[case.scapegoat].villager
    twin.scapegoat = seat
  }

  twin
}

fn other_errand(deed: Deed) -> Deed {
  if deed == :errand(:piano) { :errand(:tortoise) } else { :errand(:piano) }
}

// Drops a link that's there, or makes one to the first seat.
fn flipped(link: Seat?, seat: Seat) -> Seat? {
  if link is none and seat > 0 { 0 } else { none }
}

// Each prompt and each cause is changed, if the reenactments on the record would still go the same,
// and what was told in a retraction would still be true.
fn other_day(inquiry: Inquiry) -> Day {
  real = inquiry.case.day
  var day = copy real
  for seat in all_seats {
    var prompts = copy day.prompts
    prompts[seat] = if prompts[seat] is none { inquiry.case.people[seat].excuse } else { none }
    if fits_record(inquiry, Day { ..day, prompts }) { day = Day { ..day, prompts } }
  }

  for at, mishap in Mishap.all {
    for cause in possible_causes(inquiry.case.suspects(mishap)) {
      if inquiry.known_origin(mishap) is some(told) and origin_of(cause) != told { continue }
      var causes = copy day.causes
      causes[at] = cause
      if cause != real.causes[at] and fits_record(inquiry, Day { ..day, causes }) {
        day = Day { ..day, causes }
        break
      }
    }
  }

  day
}

fn possible_causes(suspects: [Seat]) -> List<Cause> {
  var causes: List<Cause> = [:bad_luck]
  for at, one in suspects {
    causes.push(:one(one))
    for other in suspects[..at] { causes.extend([:both(other, one), :either(other, one)]) }
  }

  causes
}

fn fits_record(inquiry: Inquiry, day: Day) -> Bool {
  inquiry.record.held.all(changes => day.reenact(changes) == inquiry.case.day.reenact(changes))
}
