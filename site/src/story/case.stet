// One case for the inquiry: who did what, what each of them says, and what really led to what.
import ../rules/changes { Seat, seat_count }
import ../rules/day { Day, Mishap, Replay }
import ./favors { Errand, favor_behind }
import ./script { Script }
import ./shortcuts { Shortcut }
import ./villagers { Villager }

pub const case_count = 9999

pub type CaseNumber = Int where 1 <= it <= case_count

pub type Deed = shortcut(Shortcut) | favor(behind: Shortcut) | errand(Errand)

pub data Person {
  villager: Villager,
  deed: Deed,
  // Who they say put them up to it. The day's `prompts` say whether that's so.
  excuse: Seat?,
  // Whom they saw cutting a corner. Someone who saw nothing accuses the scapegoat.
  sighting: Seat?,
}

pub type People = List<Person> where it.size == seat_count

pub data Case {
  number: CaseNumber,
  people: People,
  day: Day,
  pilot: Seat,
  // The village has decided that it was this person's fault.
  scapegoat: Seat,
}

pub const all_seats: List<Seat> = List.filled_by(seat_count, seat => seat)

pub fn Deed.script(self) -> Script {
  match self {
    :shortcut(shortcut) => shortcut.script()
    :favor(shortcut) => favor_behind(shortcut)
    :errand(errand) => errand.script()
  }
}

// The mishap that a shortcut seems to have led to. A favor has none, as its arrow goes to a person.
pub fn Deed.direct_mishap(self) -> Mishap? {
  if self is :shortcut(shortcut) { shortcut.mishap } else { none }
}

// The mishap at the end of a decision's arrows, which for a favor is that of the shortcut that it
// led to. An errand has no excuse, so it's never asked this.
pub fn Deed.eventual_mishap(self) -> Mishap? {
  if self is :shortcut(shortcut) | :favor(shortcut) { shortcut.mishap } else { none }
}

pub fn Case.name(self, seat: Seat) -> Text { @people[seat].villager.called }

pub fn Case.script(self, seat: Seat) -> Script { @people[seat].deed.script() }

// Those who cut a corner that seems to have led to this mishap.
pub fn Case.suspects(self, mishap: Mishap) -> List<Seat> {
  all_seats.filter(seat => @people[seat].deed.direct_mishap() == mishap)
}

// Those who give this person as their excuse.
pub fn Case.obliged_by(self, asker: Seat) -> List<Seat> {
  all_seats.filter(seat => @people[seat].excuse == asker)
}

// The witnesses whom the inquiry knows of before it has asked anything.
pub fn Case.first_witnesses(self) -> List<Seat> {
  if @pilot == @scapegoat { [@pilot] } else { [@pilot, @scapegoat] }
}

// The corners that are cut in a replay.
pub fn Case.shortcuts_in(self, replay: Replay) -> List<Shortcut> {
  var taken = List<Shortcut>()
  for seat, person in @people {
    if person.deed is :shortcut(shortcut) and replay.repeats(seat) { taken.push(shortcut) }
  }

  taken
}
