// Whatever is reenacted, the clerk and the newsletter agree with the standing orders. These tests
// go by the results alone, and don't use the code that weighs them.
import ../rules/changes { Changes, Seat, together }
import ../rules/inquiry { Inquiry }
import ../rules/questioning { fully_heard }
import ./account { remark }
import ./case { CaseNumber, all_seats }
import ./gazette { stories }
import ./generate { generate }

data Trial { number: Int, changes: Changes, is_saved: Bool }

fn inquiry_after(number: CaseNumber, pairs: [(Seat, Seat)]) -> Inquiry {
  var inquiry = fully_heard(generate(number))
  for (one, other) in pairs { inquiry.play(:reenact(together(one, other))) }
  inquiry
}

fn trials_in(inquiry: Inquiry) -> List<Trial> {
  held = inquiry.record.held
  List.filled_by(held.size, at => Trial {
    number: at + 1,
    changes: held[at],
    is_saved: inquiry.case.day.is_saved_by(held[at]),
  })
}

// The numbers of each reenactment, or each two, that show that someone mattered.
fn proofs_against(trials: [Trial], seat: Seat) -> List<List<Int>> {
  var proofs = List<List<Int>>()
  for success in trials.filter(trial => trial.is_saved and trial.changes.has(seat)) {
    if success.changes.first_where(other => other != seat) is some(partner) {
      for failure in trials.filter(trial => not trial.is_saved and trial.changes.has(partner)) {
        proofs.push([success.number, failure.number].sorted())
      }
    } else {
      proofs.push([success.number])
    }
  }

  proofs
}

// Whether a remark says that this person mattered. A new wording needs a line here.
fn says_mattered(words: Str, name: Str) -> Bool {
  ["shows that ", "enough alone, so "].any(lead => {
    words.split_text(lead).list()[1..].any(rest => rest.cut_text(" mattered").0.contains(name))
  })
}

test "the clerk names everyone whom a reenactment counts against, and nobody who could appeal" (
  number: CaseNumber,
  pairs: [(Seat, Seat); 12],
) {
  for count in 1..=pairs.size {
    inquiry = inquiry_after(number, pairs[..count])
    trials = trials_in(inquiry)
    for trial in trials {
      words = remark(inquiry.case, inquiry.record, trial.changes)
      for seat in all_seats {
        (name, proofs) = (inquiry.case.name(seat), proofs_against(trials, seat))
        if proofs.is_empty() { expect not says_mattered(words, name) }
        if proofs.any(numbers => numbers.has(trial.number)) {
          expect says_mattered(words, name)
          expect not words.contains("against {name}") and not words.contains("against neither")
        }
      }
    }
  }
}

test "an appeal is lost just when reenactments show that someone mattered, and it cites them" (
  number: CaseNumber,
  pairs: [(Seat, Seat); 12],
) {
  var inquiry = inquiry_after(number, pairs)
  for seat in all_seats { inquiry.play(:find(seat, :in_pair)) }
  for story in stories(inquiry) {
    proofs = proofs_against(trials_in(inquiry), story.seat)
    cited = story.text.cut('.').0.words().list().filter_map(word => word.to_int())
    expect story.outcome.wins_appeal() == proofs.is_empty()
    expect if proofs.is_empty() { cited.is_empty() } else { proofs.has(cited) }
  }
}
