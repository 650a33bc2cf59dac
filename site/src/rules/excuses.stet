// What happens when a witness's excuse is set against a reenactment.
import ./changes { Changes, Seat }
import ./day { Cause, Day }

// Why a reenactment doesn't catch a witness out.
pub type Reason = own_changed | own_fell_away | named_still_happened

pub type Response = retracts | stands_firm(Reason)

// `named` is the person whom the witness gave as their excuse.
pub fn respond(day: Day, witness: Seat, named: Seat, changes: Changes) -> Response {
  // They retract just when the named person's decision was changed or fell away, and theirs still
  // happened.
  spec is_own_gone = day.is_downstream(witness, changes)
  claim (result == :retracts) == (day.is_downstream(named, changes) and not is_own_gone)

  // Nobody is ever made to take back a true excuse.
  claim if day.prompts[witness] == named { result != :retracts }

  // Otherwise it's the first reason that applies.
  claim (result == :stands_firm(:own_changed)) == changes.has(witness)
  claim (result == :stands_firm(:own_fell_away)) == (is_own_gone and not changes.has(witness))

  replay = day.reenact(changes)
  match replay.fates[witness] {
    :changed => :stands_firm(:own_changed)
    :knocked_on => :stands_firm(:own_fell_away)
    :as_on_the_day if replay.repeats(named) => :stands_firm(:named_still_happened)
    :as_on_the_day => :retracts
  }
}

// How a mishap came about, with nobody named. Whoever retracts tells this, to make amends.
pub type Origin = bad_luck | one | both | either

pub fn origin_of(cause: Cause) -> Origin {
  match cause {
    :bad_luck => :bad_luck
    :one(_) => :one
    :both(_, _) => :both
    :either(_, _) => :either
  }
}

// What became of someone's excuse. A true one that was left alone has nothing to report.
pub type Sequel = unremarkable | retracted | stands(named: Seat) | wronged
