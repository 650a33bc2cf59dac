// An inquiry from its first question to its published findings.
import json { Json }
import ../story/case { Case, all_seats }
import ./changes { Changes, Seat, seat_count }
import ./record { Record }
import ./verdict { Finding, Findings }

pub type Question = what | why | who_else
pub Question is Json

// Everything that the chair can do. A saved game is a list of these.
pub type Move = ask(Seat, Question) | reenact(Changes) | find(Seat, Finding) | publish
pub Move is Json

pub type Inquiry {
  pub readonly case: Case,
  pub readonly record: Record,
  // The witnesses who can be questioned, in the order in which their names came up.
  pub readonly summoned: List<Seat>,
  pub readonly asked: List<(Seat, Question)> = [],
  pub readonly findings: Findings = [:open; seat_count],
  pub readonly is_published: Bool = false,
}
  claim @record.day == @case.day

// A move that isn't allowed is skipped, so a saved game that was edited can't get round the rules.
pub fn Inquiry.new(case: Case, moves: [Move]) -> Inquiry {
  var inquiry = Inquiry { case, record: Record(case.day), summoned: case.first_witnesses() }
  for move in moves { inquiry.play(move) }
  inquiry
}

pub fn Inquiry.has_asked(self, seat: Seat, question: Question) -> Bool {
  @asked.has((seat, question))
}

pub fn Inquiry.has_confessed(self, seat: Seat) -> Bool { @has_asked(seat, :what) }

// Publishing brings the whole story out, whatever the inquiry had heard.
pub fn Inquiry.knows(self, seat: Seat, question: Question) -> Bool {
  @is_published or @has_asked(seat, question)
}

pub fn Inquiry.questions_left(self, seat: Seat) -> List<Question> {
  Question.all.filter(question => not @knows(seat, question))
}

// Whether the move is allowed, and would change anything.
pub fn Inquiry.allows(self, move: Move) -> Bool {
  if @is_published { return false }
  match move {
    :ask(seat, question) => {
      is_in_turn = question != :why or @has_confessed(seat)
      @summoned.has(seat) and is_in_turn and not @has_asked(seat, question)
    }
    :reenact(changes) => {
      is_known = changes.all(seat => @has_confessed(seat))
      is_known and not @record.has(changes) and @record.remaining() > 0
    }
    :find(seat, finding) => @has_confessed(seat) and @findings[seat] != finding
    :publish => true
  }
}

pub fn Inquiry.play(edit self, move: Move) {
  // Once the findings are out, nothing can alter them or the evidence that they're judged by.
  claim if old @is_published { identical(self, old self) }

  // Only a reenactment adds to the record, and nothing alters the day.
  claim @record.day == old @record.day
  claim @record.held == old @record.held
    or (move is :reenact(changes) and @record.held == old @record.held + [changes])

  if not @allows(move) { return }
  match move {
    :ask(seat, question) => {
      @asked.push((seat, question))
      if named_by(@case, seat, question) is some(named) and not @summoned.has(named) {
        @summoned.push(named)
      }
    }
    :reenact(changes) => _ = @record.add(changes)
    :find(seat, finding) => @findings[seat] = finding
    :publish => {
      @is_published = true
      @summoned = @summoned + all_seats.filter(seat => not @summoned.has(seat))
    }
  }
}

// The person whose name comes up in an answer.
pub fn named_by(case: Case, seat: Seat, question: Question) -> Seat? {
  match question {
    :what => none
    :why => case.people[seat].excuse
    :who_else => case.people[seat].sighting else case.scapegoat
  }
}

// The witnesses who have said that it was the scapegoat's fault.
pub fn Inquiry.accusers(self) -> List<Seat> {
  @summoned.filter(seat => @has_asked(seat, :who_else) and @case.people[seat].sighting is none)
}
