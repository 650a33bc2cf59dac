// What has come out so far, in answers, reenactments and confrontations.
part of inquiry

pub fn Inquiry.has_asked(self, seat: Seat, question: Question) -> Bool {
  @asked.has((seat, question))
}

pub fn Inquiry.has_confessed(self, seat: Seat) -> Bool { @has_asked(seat, :what) }

pub fn Inquiry.has_spoken(self, seat: Seat) -> Bool { @asked.any(asking => asking.0 == seat) }

// Publishing brings the whole story out, whatever the inquiry had heard.
pub fn Inquiry.knows(self, seat: Seat, question: Question) -> Bool {
  @is_published or @has_asked(seat, question)
}

pub fn Inquiry.questions_left(self, seat: Seat) -> List<Question> {
  Question.all.filter(question => not @knows(seat, question))
}

// The witnesses who have said that it was the scapegoat's fault.
pub fn Inquiry.accusers(self) -> List<Seat> {
  @summoned.filter(seat => @has_asked(seat, :who_else) and @case.people[seat].sighting is none)
}

// Who someone says put them up to it, once they've been asked.
pub fn Inquiry.known_excuse(self, seat: Seat) -> Seat? {
  if @knows(seat, :why) { @case.people[seat].excuse } else { none }
}

// What becomes of a decision in a replay, once that decision has come out.
pub fn Inquiry.known_fate(self, replay: Replay, seat: Seat) -> Fate? {
  if @knows(seat, :what) { replay.fates[seat] } else { none }
}

// Whose decisions fell away in a reenactment, among those that have come out.
pub fn Inquiry.fell_away(self, changes: Changes) -> List<Seat> {
  claim every seat: Seat {
    result.has(seat)
      == ((@is_published or @asked.has((seat, :what)))
        and not changes.has(seat)
        and @case.day.is_downstream(seat, changes))
  }

  replay = @case.day.reenact(changes)
  all_seats.filter(seat => @known_fate(replay, seat) == :knocked_on)
}

// It still takes a reenactment to confront them with.
pub fn Inquiry.is_open_to_confrontation(self, seat: Seat) -> Bool {
  not @is_published and @known_excuse(seat) is not none and @confronted[seat] is none
}

// How a witness took it, if they've been confronted.
pub fn Inquiry.response(self, seat: Seat) -> Response? {
  claim (result is none) == (@confronted[seat] is none)
  claim if @confronted[seat] is some(changes) and @case.people[seat].excuse is some(named) {
    result == respond(@case.day, seat, named, changes)
  }

  respond(@case.day, seat, try @case.people[seat].excuse, try @confronted[seat])
}

pub fn Inquiry.has_retracted(self, seat: Seat) -> Bool {
  // A witness retracts just when the reenactment that was put to them catches them out.
  claim result
    == (@confronted[seat] is some(changes)
      and @case.people[seat].excuse is some(named)
      and @case.day.is_downstream(named, changes)
      and not @case.day.is_downstream(seat, changes))

  // So nobody with a true excuse ever does.
  claim if @case.day.prompts[seat] == @case.people[seat].excuse { not result }

  @response(seat) == :retracts
}

// How a mishap came about, once someone whose arrows end at it has retracted.
pub fn Inquiry.known_origin(self, mishap: Mishap) -> Origin? {
  claim (result is not none) == any seat: Seat {
    @has_retracted(seat) and @case.people[seat].deed.eventual_mishap() == mishap
  }

  // It's always true.
  spec cause = @case.day.causes[Int(mishap)]
  claim match result {
    none => true
    some(:bad_luck) => cause is :bad_luck
    some(:one) => cause is :one(_)
    some(:both) => cause is :both(_, _)
    some(:either) => cause is :either(_, _)
  }

  is_told = all_seats.any(
    seat => @has_retracted(seat) and @case.people[seat].deed.eventual_mishap() == mishap
  )
  if is_told { origin_of(@case.day.causes[Int(mishap)]) } else { none }
}
