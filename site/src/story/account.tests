import ../rules/inquiry { Move }
import ../rules/questioning { hearing }
import ./case { CaseNumber }
import ./generate { generate }

// Case 45 is set out in views/steps.tests. The remark is on the last reenactment.
fn remark_after(held: [Changes]) -> Text {
  case = generate(45)
  var record = Record(case.day)
  for changes in held { _ = record.add(changes) }
  remark(case, record, held[held.size - 1])
}

test "the clerk says what one change shows" {
  expect remark_after([[3]]) == "That shows that Young Kevin mattered alone."
  expect remark_after([[7]]) == "Either Big Sandra made no difference, or only mattered in a pair."
  expect remark_after([[7, 8], [7]]).ends_with("that shows that Mr. Chen mattered.")
}

test "the clerk says what a pair shows, and what's still missing" {
  expect remark_after([[6, 7]]).starts_with("Even changing both isn't enough")
  expect remark_after([[7, 8]]).starts_with("But which change did it?")
  expect remark_after([[7], [8], [7, 8]]).ends_with("Big Sandra and Mr. Chen mattered as a pair.")
  expect remark_after([[7], [7, 8]])
    == "It won't count against Big Sandra until changing Mr. Chen fails, alone or in another pair. The record shows that Mr. Chen mattered."
  expect remark_after([[3], [3, 6]])
    == "The record shows that Young Kevin mattered. This shows nothing against Rev. Okafor, as changing Young Kevin was enough."
}

test "the clerk says whom a failed pair shows to have mattered" {
  failure = "Even changing both isn't enough, so neither of them mattered alone."
  expect remark_after([[3, 4], [6, 7]]) == failure
  expect remark_after([[3, 6], [3, 7], [7, 8], [6, 7]])
    == "{failure} Beside the pair that worked, that shows that Young Kevin and Mr. Chen mattered."
  expect remark_after([[6, 8], [7, 8]])
    == "The record shows that Big Sandra mattered. It won't count against Mr. Chen until changing Big Sandra fails, alone or in another pair."
  expect remark_after([[6, 8], [2, 7], [7, 8]])
    .ends_with("Big Sandra and Mr. Chen mattered as a pair.")
}

test "if a pair fails, then so does each of its two" (number: u8, one: Seat, other: Seat) {
  day = generate(Int(number) + 1).day
  expect day.is_saved_by(together(one, other)) or not day.is_saved_by(alone(one))
}

test "the account leaves out those who haven't been heard" {
  moves: List<Move> = [:ask(4, :what), :ask(4, :why), :ask(0, :what)]
  expect differences(Inquiry(generate(45), moves), [0]) == [
    "Lady Agatha looks in the airing cupboard, and finds the tortoise.",
    "So Desmond flies without the Labrador.",
  ]
}

test "the account doesn't hint that someone who hasn't been heard was knocked on" {
  // Miss Finch is reached by way of Rev. Okafor and Mr. Chen, and Desmond is never asked.
  moves: List<Move> = [
    :ask(6, :who_else), :ask(8, :who_else), :ask(5, :what), :ask(5, :why), :ask(0, :what),
  ]
  expect differences(Inquiry(generate(45), moves), [0]) == [
    "Lady Agatha looks in the airing cupboard, and finds the tortoise.",
    "So Miss Finch bolts the skirt on properly.",
  ]
  expect differences(Inquiry(generate(45), moves + [Move.ask(4, :what)]), [0])[1..]
    == ["So Desmond flies without the Labrador.", "And Miss Finch bolts the skirt on properly."]
}

test "a false excuse is exposed" {
  expect differences(Inquiry(generate(2), [:publish_report]), [1]) == [
    "Mr. Chen concedes the croquet.",
    "P.C. Dobbs now has no excuse, and does the same thing anyway.",
  ]
}

test "an excuse that nobody has asked about isn't exposed" {
  // In case 42, Desmond and Young Kevin both blame Big Sandra's piano, but Kevin's excuse is false.
  moves: List<Move> = [:ask(7, :what), :ask(7, :why), :ask(0, :what), :ask(8, :what)]
  expect differences(Inquiry(generate(42), moves), [0]).size == 2
  expect differences(Inquiry(generate(42), moves + [Move.ask(8, :why)]), [0])[2..]
    == ["Young Kevin now has no excuse, and does the same thing anyway."]
}

fn account_of(number: CaseNumber, changes: Changes) -> Text {
  differences(Inquiry(generate(number), hearing(number)), changes).join(" ")
}

test "a decision that fell away is told straight after the change that it came from" {
  expect account_of(6, [0])
    == "Miss Finch keeps the cork in the parsnip wine. So Mrs. Pargeter leaves the bales where they are. Young Kevin now has no excuse, and does the same thing anyway."
  expect account_of(45, [0])
    == "Lady Agatha looks in the airing cupboard, and finds the tortoise. So Desmond flies without the Labrador. And Miss Finch bolts the skirt on properly."
}

test "with two changes, the clerk doesn't say which one a decision came from" {
  expect account_of(42, [1, 5])
    == "Dr. Rao lets the mayor be bored. Major Blythe pulls up the croquet hoops. Because of one change or the other, Mrs. Pargeter leaves it at two vacuum cleaners."
  expect account_of(42, [0, 1])
    == "Big Sandra leaves the piano where it is. Dr. Rao lets the mayor be bored. Because of one change or the other, Mrs. Pargeter leaves it at two vacuum cleaners. And Desmond parks the van in the field. Young Kevin now has no excuse, and does the same thing anyway."
}

// Whether a decision is one of these, or really came from one by a chain of favors.
fn comes_from(case: Case, seat: Seat, causes: [Seat]) -> Bool {
  causes.has(seat) or (case.day.prompts[seat] is some(asker) and comes_from(case, asker, causes))
}

// Reads an account as a player would. "So" blames the sentence before it, "And" shares that one's
// cause, and "one change or the other" blames the two before it. It returns whom each is about.
fn read_causes(case: Case, account: [Text]) -> List<Seat> {
  var told = List<Seat>(), blamed = List<Seat>()
  for sentence in account {
    seat = all_seats.first_where(seat => {
      (name, instead) = (case.name(seat), case.script(seat).instead)
      sentence.ends_with("{name} {instead}.") or sentence.starts_with("{name} now has no excuse")
    }) else panic("it's about nobody: {sentence}")

    if sentence.starts_with("So ") {
      expect told.size == 1
      blamed = copy told
    } else if sentence.starts_with("Because of one change or the other, ") {
      expect told.size == 2
      blamed = copy told
    } else if not sentence.starts_with("And ") {
      blamed = []
    }

    expect blamed.is_empty() == sentence.starts_with(case.name(seat))
    expect blamed.is_empty() or comes_from(case, seat, blamed)
    told.push(seat)
  }

  told
}

test "every account gives true causes, and tells of changes, then falls, then lost excuses" (
  number: CaseNumber,
  unasked: u8,
) {
  (case, questions) = (generate(number), hearing(number))
  inquiry = Inquiry(case, questions[..questions.size - Int(unasked) % questions.size])
  heard = all_seats.filter(seat => inquiry.has_confessed(seat))
  for one in heard {
    for other in heard.filter(seat => seat >= one) {
      changes = together(one, other)
      gone = heard.filter(seat => comes_from(case, seat, changes))
      fallen = gone.filter(seat => not changes.has(seat))
      unexcused = heard.filter(seat => {
        not gone.has(seat) and inquiry.known_excuse(seat) is some(named) and gone.has(named)
      })

      expect read_causes(case, differences(inquiry, changes)) == changes[..] + fallen + unexcused
    }
  }
}
