// Makes up a case from its number. A number always gives the same case, so people can share one.
// fingerprints.tests fails if a change here alters any of them.
import random { Rng }
import ../rules/changes { Seat, seat_count }
import ../rules/day { Cause, Day, Mishap }
import ./case { Case, CaseNumber, Deed, Person, all_seats }
import ./favors { Errand }
import ./shortcuts { Shortcut }
import ./villagers { Villager }

// How one mishap came about, and how many people look responsible for it.
table Shape            | suspects: Int {
  luck                 | 1
  luck_with_two_decoys | 2
  one                  | 1
  one_with_decoy       | 2
  both                 | 2
  either               | 2
  either_with_decoy    | 3
}

// Every plot has a pair who only mattered together, and someone who made no difference. Its six or
// seven shortcuts leave the other seats for favors.
const plots: List<List<Shape>> = [
  [:either, :one_with_decoy, :one, :luck],
  [:either, :both, :one, :luck],
  [:either, :luck_with_two_decoys, :one, :one],
  [:either_with_decoy, :one, :one, :luck],
  [:either, :one_with_decoy, :one, :one],
  [:either, :both, :one_with_decoy, :luck],
  [:either, :one_with_decoy, :one_with_decoy, :one],
  [:either, :either, :one_with_decoy, :luck],
  [:either_with_decoy, :both, :one, :luck],
]

const chance_that_excuse_is_true = 0.7
const chance_that_village_is_wrong = 0.8

pub fn generate(number: CaseNumber) -> Case {
  var rng = random.new(number)
  var plot = copy plots[rng.below(plots.size)]
  rng.shuffle(edit plot)

  shortcuts = draw_shortcuts(edit rng, plot)
  var people = cast(edit rng, shortcuts)
  add_favors(edit rng, edit people, seat_count - shortcuts.size)

  day = draw_day(edit rng, plot, people)
  pilot = people.find_where(person => person.villager == :desmond) else panic("there's no pilot")
  scapegoat = draw_scapegoat(edit rng, people, day)
  var case = Case { number, people, day, pilot, scapegoat }
  add_sightings(edit rng, edit case)
  case
}

// Stet promises that `float`, `below`, `sample` and `shuffle` repeat from one release to the next.
// It doesn't promise that of `chance`, so only those four are used here.
fn happens(edit rng: Rng, chance: F64) -> Bool { rng.float() < chance }

// They're in the order of their mishaps, and just one is the pilot's.
fn draw_shortcuts(edit rng: Rng, plot: [Shape]) -> List<Shortcut> {
  var shortcuts = List<Shortcut>()
  for at, mishap in Mishap.all {
    choices = Shortcut.all.filter(shortcut => shortcut.mishap == mishap and not shortcut.is_pilots)
    shortcuts.append(rng.sample(choices, plot[at].suspects))
  }

  at = rng.below(shortcuts.size)
  mishap = shortcuts[at].mishap
  shortcuts[at] =
    Shortcut.all.filter(shortcut => shortcut.mishap == mishap and shortcut.is_pilots)[0]
  shortcuts
}

// The shortcuts take the last seats. Those before them are on errands, until `add_favors` has run.
fn cast(edit rng: Rng, shortcuts: [Shortcut]) -> List<Person> {
  errand = Errand.all[rng.below(Errand.all.size)]
  deeds = List.filled(seat_count - shortcuts.size, Deed.errand(errand))
    + shortcuts.map(shortcut => Deed.shortcut(shortcut))
  villagers = rng.sample(Villager.all.filter(villager => villager != :desmond), seat_count)

  var people = List<Person>()
  for seat, deed in deeds {
    is_pilot = deed is :shortcut(shortcut) and shortcut.is_pilots
    villager: Villager = if is_pilot { :desmond } else { villagers[seat] }
    people.push(Person { villager, deed, excuse: none, sighting: none })
  }

  people
}

// Only the first seat can keep its errand, so no chain is longer than three.
fn add_favors(edit rng: Rng, edit people: List<Person>, count: Int) {
  keeps_errand = count == 3 or happens(edit rng, 0.5)
  first = if keeps_errand { 1 } else { 0 }
  for at, obliged in rng.sample(all_seats[count..], count - first) {
    :shortcut(shortcut) = people[obliged].deed else panic("the last seats have the shortcuts")
    people[first + at].deed = :favor(shortcut)
    people[obliged].excuse = first + at
  }

  if keeps_errand {
    for obliged in draw_errand_runners(edit rng, people) { people[obliged].excuse = 0 }
  }
}

// An errand holds up two suspects for the same mishap, or else it's the excuse for a favor.
fn draw_errand_runners(edit rng: Rng, people: [Person]) -> List<Seat> {
  var choices: List<List<Seat>> = [[1]]
  for seat in 2..seat_count - 1 {
    (one, next) = (people[seat], people[seat + 1])
    are_free = one.excuse is none and next.excuse is none
    if are_free
        and one.deed.direct_mishap() is some(mishap)
        and next.deed.direct_mishap() == mishap {
      choices.push([seat, seat + 1])
    }
  }

  choices[rng.below(choices.size)]
}

fn draw_day(edit rng: Rng, plot: [Shape], people: [Person]) -> Day {
  var prompts: [Seat?; seat_count] = [none; seat_count]
  for seat, person in people {
    if happens(edit rng, chance_that_excuse_is_true) { prompts[seat] = person.excuse }
  }

  var causes = [Cause.bad_luck; 4]
  for at, mishap in Mishap.all {
    var suspects = all_seats.filter(seat => people[seat].deed.direct_mishap() == mishap)
    rng.shuffle(edit suspects)
    causes[at] = match plot[at] {
      :luck | :luck_with_two_decoys => :bad_luck
      :one | :one_with_decoy => :one(suspects[0])
      :both => :both(suspects[0], suspects[1])
      :either | :either_with_decoy => :either(suspects[0], suspects[1])
    }
  }

  Day { prompts, causes }
}

// The village is right now and then, so that the chair can't just assume the opposite.
fn draw_scapegoat(edit rng: Rng, people: [Person], day: Day) -> Seat {
  is_wrong = happens(edit rng, chance_that_village_is_wrong)
  choices = all_seats.filter(seat => {
    is_cause = day.causes.any(cause => cause.involves(seat))
    people[seat].deed is :shortcut(_) and is_cause != is_wrong
  })

  choices[rng.below(choices.size)]
}

// Each of the first witnesses begins a trail of sightings, and between them those reach everyone
// who cut a corner.
fn add_sightings(edit rng: Rng, edit case: Case) {
  first = case.first_witnesses()
  var others =
    all_seats.filter(seat => case.people[seat].deed is :shortcut(_) and not first.has(seat))
  rng.shuffle(edit others)

  witnesses = first + others
  for at, seen in others { case.people[witnesses[at]].sighting = seen }
}
