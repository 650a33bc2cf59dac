// An inquiry and its moves, from the first question to the published findings.
import json { Json }
import ../story/case { Case, all_seats }
import ./changes { Changes, Seat, seat_count }
import ./day { Fate, Mishap, Replay }
import ./excuses { Origin, Response, Sequel, origin_of, respond }
import ./record { Record }
import ./verdict { Finding, Findings }

// These have what has come out, what became of each excuse, and what it means to keep a secret.
part inquiry_knowledge, inquiry_sequels, inquiry_secrecy

pub type Question = what | why | who_else
pub Question is Json

// Everything that the chair can do. A saved game is a list of these.
pub type Move =
  | ask(Seat, Question)
  | reenact(Changes)
  | confront(Seat, Changes)
  | find(Seat, Finding)
  | publish_report
  // Only a save from before there were confrontations has this, and so keeps its newsletter.
  | publish_by_old_rules

pub Move is Json { publish_by_old_rules as "publish" }

pub type Inquiry {
  pub readonly case: Case,
  pub readonly record: Record,
  // The witnesses who can be questioned, in the order in which their names came up.
  pub readonly summoned: List<Seat>,
  pub readonly asked: List<(Seat, Question)> = [],
  // The reenactment that was put to each witness, if one was.
  pub readonly confronted: [Changes?; seat_count] = [none; seat_count],
  pub readonly findings: Findings = [:open; seat_count],
  pub readonly is_published: Bool = false,
  // It was published before there were confrontations, so excuses count for nothing.
  pub readonly is_by_old_rules: Bool = false,
}
  claim @record.day == @case.day
  claim @is_published or not @is_by_old_rules
  // Only those who were summoned have answered, and nobody has said why before saying what.
  claim every asking in @asked {
    @summoned.has(asking.0) and (asking.1 != :why or @asked.has((asking.0, :what)))
  }
  // Whoever was named in an excuse stays in the inquiry, even if it's retracted.
  claim every seat: Seat {
    if @asked.has((seat, :why)) and @case.people[seat].excuse is some(named) {
      @summoned.has(named)
    }
  }
  // No decision is reenacted or judged before it has come out.
  claim every changes in @record.held {
    every seat in changes { @asked.has((seat, :what)) }
  }
  claim every seat: Seat { @findings[seat] == :open or @asked.has((seat, :what)) }
  // Nobody is confronted until their excuse has named someone, and only with what's on the record.
  claim every seat: Seat {
    if @confronted[seat] is some(changes) {
      @asked.has((seat, :why))
        and @case.people[seat].excuse is not none
        and @record.held.has(changes)
    }
  }

// A move that isn't allowed is skipped, so a saved game that was edited can't get round the rules.
pub fn Inquiry.new(case: Case, moves: [Move]) -> Inquiry {
  claim result.case == case
  claim result.is_published == (moves.has(:publish_report) or moves.has(:publish_by_old_rules))
  claim if not moves.has(:publish_report) { result.is_by_old_rules == result.is_published }
  claim if not moves.has(:publish_by_old_rules) { not result.is_by_old_rules }

  // Nothing is heard, held or found that the chair didn't ask for.
  claim every asking in result.asked { moves.has(:ask(asking.0, asking.1)) }
  claim every changes in result.record.held { moves.has(:reenact(changes)) }
  claim every seat: Seat {
    result.findings[seat] == :open or moves.has(:find(seat, result.findings[seat]))
  }

  claim every seat: Seat {
    if result.confronted[seat] is some(changes) { moves.has(:confront(seat, changes)) }
  }

  var inquiry = Inquiry { case, record: Record(case.day), summoned: case.first_witnesses() }
  for move in moves { inquiry.play(move) }
  inquiry
}

// Whether the move is allowed, and would change anything.
pub fn Inquiry.allows(self, move: Move) -> Bool {
  if @is_published { return false }
  match move {
    :ask(seat, question) => {
      is_in_turn = question != :why or @has_confessed(seat)
      @summoned.has(seat) and is_in_turn and not @has_asked(seat, question)
    }
    :reenact(changes) => {
      is_known = changes.all(seat => @has_confessed(seat))
      is_known and not @record.has(changes) and @record.remaining() > 0
    }
    :confront(seat, changes) => @is_open_to_confrontation(seat) and @record.held.has(changes)
    :find(seat, finding) => @has_confessed(seat) and @findings[seat] != finding
    :publish_report | :publish_by_old_rules => true
  }
}

pub fn Inquiry.play(edit self, move: Move) {
  // Once the findings are out, nothing can alter them or the evidence that they're judged by.
  claim if old @is_published { identical(self, old self) }

  // The page offers and saves just the moves that do something. None alters the case or the day.
  claim old @allows(move) == (self != old self)
  claim @case == old @case and @record.day == old @record.day

  spec is_sitting = not old @is_published
  claim @is_published == (not is_sitting or move is :publish_report | :publish_by_old_rules)
  claim if is_sitting { @is_by_old_rules == (move == :publish_by_old_rules) }

  // A new reenactment of decisions that have come out goes on the record, if it has fewer than
  // twelve. Nothing else alters the record.
  claim if is_sitting
      and move is :reenact(changes)
      and changes.size > 0
      and not (old @record.held).has(changes)
      and old @record.held.size < 12
      and changes.all(seat => (old @asked).has((seat, :what))) {
    @record.held == old @record.held + [changes]
  } else {
    @record.held == old @record.held
  }

  // A finding on someone who has owned up is entered against them. Nothing else alters theirs.
  claim every seat: Seat {
    if is_sitting
        and move is :find(named, finding)
        and named == seat
        and (old @asked).has((seat, :what)) {
      @findings[seat] == finding
    } else {
      @findings[seat] == old @findings[seat]
    }
  }

  // A witness whose excuse has named someone is confronted once, with any reenactment on the
  // record.
  claim every seat: Seat {
    if is_sitting
        and move is :confront(witness, changes)
        and witness == seat
        and (old @asked).has((seat, :why))
        and @case.people[seat].excuse is not none
        and (old @confronted)[seat] is none
        and (old @record.held).has(changes) {
      @confronted[seat] == changes
    } else {
      @confronted[seat] == (old @confronted)[seat]
    }
  }

  // A witness who's been summoned answers each question once, and says what before why. No other
  // answer is heard, and none is forgotten.
  claim if is_sitting
      and move is :ask(seat, question)
      and (old @summoned).has(seat)
      and not (old @asked).has((seat, question))
      and (question != :why or (old @asked).has((seat, :what))) {
    @asked == old @asked + [(seat, question)]
  } else {
    @asked == old @asked
  }

  // Until the findings are out, it takes a new answer that names someone to summon them.
  claim if not @is_published {
    every seat: Seat {
      spec is_named = move is :ask(witness, question)
        and @asked != old @asked
        and named_by(@case, witness, question) == seat
      @summoned.has(seat) == ((old @summoned).has(seat) or is_named)
    }
  }

  if not @allows(move) { return }
  match move {
    :ask(seat, question) => {
      @asked.push((seat, question))
      if named_by(@case, seat, question) is some(named) and not @summoned.has(named) {
        @summoned.push(named)
      }
    }
    :reenact(changes) => _ = @record.add(changes)
    :confront(seat, changes) => @confronted[seat] = changes
    :find(seat, finding) => @findings[seat] = finding
    :publish_report | :publish_by_old_rules => {
      @is_published = true
      @is_by_old_rules = move == :publish_by_old_rules
      @summoned = @summoned + all_seats.filter(seat => not @summoned.has(seat))
    }
  }
}

// The person whose name comes up in an answer.
pub fn named_by(case: Case, seat: Seat, question: Question) -> Seat? {
  match question {
    :what => none
    :why => case.people[seat].excuse
    :who_else => case.people[seat].sighting else case.scapegoat
  }
}
