// An inquiry from its first question to its published findings.
import json { Json }
import ../story/case { Case, all_seats }
import ./changes { Changes, Seat, seat_count }
import ./day { Fate, Mishap, Replay }
import ./excuses { Origin, Response, Sequel, origin_of, respond }
import ./record { Record }
import ./verdict { Finding, Findings }

pub type Question = what | why | who_else
pub Question is Json

// Everything that the chair can do. A saved game is a list of these.
pub type Move =
  | ask(Seat, Question)
  | reenact(Changes)
  | confront(Seat, Changes)
  | find(Seat, Finding)
  | publish_report
  // Only a save from before there were confrontations has this, and so keeps its newsletter.
  | publish_by_old_rules

pub Move is Json { publish_by_old_rules as "publish" }

pub type Inquiry {
  pub readonly case: Case,
  pub readonly record: Record,
  // The witnesses who can be questioned, in the order in which their names came up.
  pub readonly summoned: List<Seat>,
  pub readonly asked: List<(Seat, Question)> = [],
  // The reenactment that was put to each witness, if one was.
  pub readonly confronted: [Changes?; seat_count] = [none; seat_count],
  pub readonly findings: Findings = [:open; seat_count],
  pub readonly is_published: Bool = false,
  // It was published before there were confrontations, so excuses count for nothing.
  pub readonly is_by_old_rules: Bool = false,
}
  claim @record.day == @case.day
  claim @is_published or not @is_by_old_rules
  // Only those who were summoned have answered, and nobody has said why before saying what.
  claim every asking in @asked {
    @summoned.has(asking.0) and (asking.1 != :why or @asked.has((asking.0, :what)))
  }
  // Whoever was named in an excuse stays in the inquiry, even if it's retracted.
  claim every seat: Seat {
    if @asked.has((seat, :why)) and @case.people[seat].excuse is some(named) {
      @summoned.has(named)
    }
  }
  // No decision is reenacted or judged before it has come out.
  claim every changes in @record.held {
    every seat in changes { @asked.has((seat, :what)) }
  }
  claim every seat: Seat { @findings[seat] == :open or @asked.has((seat, :what)) }
  // Nobody is confronted until their excuse has named someone, and only with what's on the record.
  claim every seat: Seat {
    if @confronted[seat] is some(changes) {
      @asked.has((seat, :why))
        and @case.people[seat].excuse is not none
        and @record.held.has(changes)
    }
  }

// A move that isn't allowed is skipped, so a saved game that was edited can't get round the rules.
pub fn Inquiry.new(case: Case, moves: [Move]) -> Inquiry {
  claim result.case == case
  claim result.is_published == (moves.has(:publish_report) or moves.has(:publish_by_old_rules))
  claim if not moves.has(:publish_report) { result.is_by_old_rules == result.is_published }
  claim if not moves.has(:publish_by_old_rules) { not result.is_by_old_rules }

  // Nothing is heard, held or found that the chair didn't ask for.
  claim every asking in result.asked { moves.has(:ask(asking.0, asking.1)) }
  claim every changes in result.record.held { moves.has(:reenact(changes)) }
  claim every seat: Seat {
    result.findings[seat] == :open or moves.has(:find(seat, result.findings[seat]))
  }

  claim every seat: Seat {
    if result.confronted[seat] is some(changes) { moves.has(:confront(seat, changes)) }
  }

  var inquiry = Inquiry { case, record: Record(case.day), summoned: case.first_witnesses() }
  for move in moves { inquiry.play(move) }
  inquiry
}

pub fn Inquiry.has_asked(self, seat: Seat, question: Question) -> Bool {
  @asked.has((seat, question))
}

pub fn Inquiry.has_confessed(self, seat: Seat) -> Bool { @has_asked(seat, :what) }

pub fn Inquiry.has_spoken(self, seat: Seat) -> Bool { @asked.any(asking => asking.0 == seat) }

// Publishing brings the whole story out, whatever the inquiry had heard.
pub fn Inquiry.knows(self, seat: Seat, question: Question) -> Bool {
  @is_published or @has_asked(seat, question)
}

// Who someone says put them up to it, once they've been asked.
pub fn Inquiry.known_excuse(self, seat: Seat) -> Seat? {
  if @knows(seat, :why) { @case.people[seat].excuse } else { none }
}

// What becomes of a decision in a replay, once that decision has come out.
pub fn Inquiry.known_fate(self, replay: Replay, seat: Seat) -> Fate? {
  if @knows(seat, :what) { replay.fates[seat] } else { none }
}

// Whose decisions fell away in a reenactment, among those that have come out.
pub fn Inquiry.fell_away(self, changes: Changes) -> List<Seat> {
  claim every seat: Seat {
    result.has(seat)
      == ((@is_published or @asked.has((seat, :what)))
        and not changes.has(seat)
        and @case.day.is_downstream(seat, changes))
  }

  replay = @case.day.reenact(changes)
  all_seats.filter(seat => @known_fate(replay, seat) == :knocked_on)
}

// It still takes a reenactment to confront them with.
pub fn Inquiry.is_open_to_confrontation(self, seat: Seat) -> Bool {
  not @is_published and @known_excuse(seat) is not none and @confronted[seat] is none
}

// How a witness took it, if they've been confronted.
pub fn Inquiry.response(self, seat: Seat) -> Response? {
  claim (result is none) == (@confronted[seat] is none)
  claim if @confronted[seat] is some(changes) and @case.people[seat].excuse is some(named) {
    result == respond(@case.day, seat, named, changes)
  }

  respond(@case.day, seat, try @case.people[seat].excuse, try @confronted[seat])
}

pub fn Inquiry.has_retracted(self, seat: Seat) -> Bool {
  // A witness retracts just when the reenactment that was put to them catches them out.
  claim result
    == (@confronted[seat] is some(changes)
      and @case.people[seat].excuse is some(named)
      and @case.day.is_downstream(named, changes)
      and not @case.day.is_downstream(seat, changes))

  // So nobody with a true excuse ever does.
  claim if @case.day.prompts[seat] == @case.people[seat].excuse { not result }

  @response(seat) == :retracts
}

// How a mishap came about, once someone whose arrows end at it has retracted.
pub fn Inquiry.known_origin(self, mishap: Mishap) -> Origin? {
  claim (result is not none) == any seat: Seat {
    @has_retracted(seat) and @case.people[seat].deed.eventual_mishap() == mishap
  }

  // It's always true.
  spec cause = @case.day.causes[Int(mishap)]
  claim match result {
    none => true
    some(:bad_luck) => cause is :bad_luck
    some(:one) => cause is :one(_)
    some(:both) => cause is :both(_, _)
    some(:either) => cause is :either(_, _)
  }

  is_told = all_seats.any(
    seat => @has_retracted(seat) and @case.people[seat].deed.eventual_mishap() == mishap
  )
  if is_told { origin_of(@case.day.causes[Int(mishap)]) } else { none }
}

// What became of each excuse, by seat. This is for the newsletter, as it tells which were false.
pub fn Inquiry.sequels(self) -> List<Sequel> {
  claim result.size == seat_count
  claim every seat: Seat {
    spec excuse = @case.people[seat].excuse
    spec is_true = excuse is not none and @case.day.prompts[seat] == excuse
    spec is_false = excuse is not none and not is_true
    match result[seat] {
      :retracted => not @is_by_old_rules and is_false and @has_retracted(seat)
      // It stands whether or not it was heard.
      :stands(named) =>
        not @is_by_old_rules and is_false and not @has_retracted(seat) and excuse == named
      :wronged => not @is_by_old_rules and is_true and @confronted[seat] is not none
      :unremarkable => @is_by_old_rules or excuse is none or (is_true and @confronted[seat] is none)
    }
  }

  List.filled_by(seat_count, seat => @sequel(seat))
}

fn Inquiry.sequel(self, seat: Seat) -> Sequel {
  if @is_by_old_rules { return :unremarkable }
  named = @case.people[seat].excuse else return :unremarkable
  if @has_retracted(seat) { return :retracted }
  if @case.day.prompts[seat] != named { return :stands(named) }
  if @confronted[seat] is none { :unremarkable } else { :wronged }
}

// Two unpublished inquiries that have heard and seen the same. Their cases may differ in all else,
// so whatever comes out the same for every such two gives nothing away. This mustn't call `knows`
// or the functions above, which it's there to check.
pub spec fn Inquiry.looks_like(self, other: Inquiry) -> Bool {
  are_both_sitting = not @is_published and not other.is_published
  have_same_moves = @summoned == other.summoned
    and @asked == other.asked
    and @record.held == other.record.held
    and @confronted == other.confronted
    and @findings == other.findings
  have_same_witnesses = every seat in @summoned {
    (person, twin) = (@case.people[seat], other.case.people[seat])
    person.villager == twin.villager
      and (not @asked.has((seat, :what)) or person.deed == twin.deed)
      and (not @asked.has((seat, :why)) or person.excuse == twin.excuse)
  }

  have_same_results = every changes in @record.held {
    (replay, twin) = (@case.day.reenact(changes), other.case.day.reenact(changes))
    replay.mishaps == twin.mishaps and every seat: Seat {
      not @asked.has((seat, :what)) or replay.fates[seat] == twin.fates[seat]
    }
  }

  // The same witnesses retracted, and told the same. It doesn't say which of the rest were honest.
  have_same_retractions = every seat: Seat {
    @has_retracted(seat) == other.has_retracted(seat)
      and if @has_retracted(seat) and @case.people[seat].deed.eventual_mishap() is some(mishap) {
        origin_of(@case.day.causes[Int(mishap)]) == origin_of(other.case.day.causes[Int(mishap)])
      }
  }

  are_both_sitting
    and have_same_moves
    and have_same_witnesses
    and have_same_results
    and have_same_retractions
}

// A failed confrontation tells the chair nothing new: it would have failed for the same reason in
// any inquiry that looked the same, and the two would still look the same afterward. In the
// generated cases, a named decision that hasn't come out always still happens (inquiry.tests).
pub proof fn failure_tells_nothing(one: Inquiry, other: Inquiry, seat: Seat, changes: Changes) {
  require one.looks_like(other) and one.allows(:confront(seat, changes))
  require one.known_excuse(seat) is some(named)
    and (one.has_confessed(named) or not other.case.day.is_downstream(named, changes))

  spec next = after(one, :confront(seat, changes))
  spec twin = after(other, :confront(seat, changes))
  claim if not next.has_retracted(seat) {
    next.response(seat) == twin.response(seat) and next.looks_like(twin)
  }
}

spec fn after(inquiry: Inquiry, move: Move) -> Inquiry {
  var next = copy inquiry
  next.play(move)
  next
}

pub fn Inquiry.questions_left(self, seat: Seat) -> List<Question> {
  Question.all.filter(question => not @knows(seat, question))
}

// Whether the move is allowed, and would change anything.
pub fn Inquiry.allows(self, move: Move) -> Bool {
  if @is_published { return false }
  match move {
    :ask(seat, question) => {
      is_in_turn = question != :why or @has_confessed(seat)
      @summoned.has(seat) and is_in_turn and not @has_asked(seat, question)
    }
    :reenact(changes) => {
      is_known = changes.all(seat => @has_confessed(seat))
      is_known and not @record.has(changes) and @record.remaining() > 0
    }
    :confront(seat, changes) => @is_open_to_confrontation(seat) and @record.held.has(changes)
    :find(seat, finding) => @has_confessed(seat) and @findings[seat] != finding
    :publish_report | :publish_by_old_rules => true
  }
}

pub fn Inquiry.play(edit self, move: Move) {
  // Once the findings are out, nothing can alter them or the evidence that they're judged by.
  claim if old @is_published { identical(self, old self) }

  // The page offers and saves just the moves that do something. None alters the case or the day.
  claim old @allows(move) == (self != old self)
  claim @case == old @case and @record.day == old @record.day

  spec is_sitting = not old @is_published
  claim @is_published == (not is_sitting or move is :publish_report | :publish_by_old_rules)
  claim if is_sitting { @is_by_old_rules == (move == :publish_by_old_rules) }

  // A new reenactment of decisions that have come out goes on the record, if it has fewer than
  // twelve. Nothing else alters the record.
  claim if is_sitting
      and move is :reenact(changes)
      and changes.size > 0
      and not (old @record.held).has(changes)
      and old @record.held.size < 12
      and changes.all(seat => (old @asked).has((seat, :what))) {
    @record.held == old @record.held + [changes]
  } else {
    @record.held == old @record.held
  }

  // A finding on someone who has owned up is entered against them. Nothing else alters theirs.
  claim every seat: Seat {
    if is_sitting
        and move is :find(named, finding)
        and named == seat
        and (old @asked).has((seat, :what)) {
      @findings[seat] == finding
    } else {
      @findings[seat] == old @findings[seat]
    }
  }

  // A witness whose excuse has named someone is confronted once, with any reenactment on the
  // record.
  claim every seat: Seat {
    if is_sitting
        and move is :confront(witness, changes)
        and witness == seat
        and (old @asked).has((seat, :why))
        and @case.people[seat].excuse is not none
        and (old @confronted)[seat] is none
        and (old @record.held).has(changes) {
      @confronted[seat] == changes
    } else {
      @confronted[seat] == (old @confronted)[seat]
    }
  }

  // A witness who's been summoned answers each question once, and says what before why. No other
  // answer is heard, and none is forgotten.
  claim if is_sitting
      and move is :ask(seat, question)
      and (old @summoned).has(seat)
      and not (old @asked).has((seat, question))
      and (question != :why or (old @asked).has((seat, :what))) {
    @asked == old @asked + [(seat, question)]
  } else {
    @asked == old @asked
  }

  // Until the findings are out, it takes a new answer that names someone to summon them.
  claim if not @is_published {
    every seat: Seat {
      spec is_named = move is :ask(witness, question)
        and @asked != old @asked
        and named_by(@case, witness, question) == seat
      @summoned.has(seat) == ((old @summoned).has(seat) or is_named)
    }
  }

  if not @allows(move) { return }
  match move {
    :ask(seat, question) => {
      @asked.push((seat, question))
      if named_by(@case, seat, question) is some(named) and not @summoned.has(named) {
        @summoned.push(named)
      }
    }
    :reenact(changes) => _ = @record.add(changes)
    :confront(seat, changes) => @confronted[seat] = changes
    :find(seat, finding) => @findings[seat] = finding
    :publish_report | :publish_by_old_rules => {
      @is_published = true
      @is_by_old_rules = move == :publish_by_old_rules
      @summoned = @summoned + all_seats.filter(seat => not @summoned.has(seat))
    }
  }
}

// The person whose name comes up in an answer.
pub fn named_by(case: Case, seat: Seat, question: Question) -> Seat? {
  match question {
    :what => none
    :why => case.people[seat].excuse
    :who_else => case.people[seat].sighting else case.scapegoat
  }
}

// The witnesses who have said that it was the scapegoat's fault.
pub fn Inquiry.accusers(self) -> List<Seat> {
  @summoned.filter(seat => @has_asked(seat, :who_else) and @case.people[seat].sighting is none)
}
