// A careful chair plays every case from its first question to its published findings.
import ../rules/changes { Changes, Seat, alone, together }
import ../rules/day { Mishap }
import ../rules/inquiry { Inquiry, Question }
import ../rules/verdict { Finding }
import ./case { all_seats, case_count }
import ./desk { Desk }
import ./gazette { growers_grudge, score, stories }
import ./generate { generate }

// It can't use `fully_heard`, which would hand this chair the whole case.
fn hear_everyone(edit desk: Desk) {
  var heard = 0
  while desk.bench().get(heard) is some(seat) {
    for question in Question.all { desk.play(:ask(seat, question)) }
    heard += 1
  }
}

// First it tries each decision alone, apart from those that it has already seen knocked on to no
// effect. Then it tries pairs for any mishap that's still unexplained.
fn investigate(edit desk: Desk) {
  var stand_ins = Map<Seat, Seat>()
  for seat in all_seats {
    if stand_ins.has(seat) { continue }
    replay = desk.watch(alone(seat))
    if replay.spares_marrows() { continue }
    for other in all_seats {
      if replay.fates[other] == :knocked_on { stand_ins[other] = seat }
    }
  }

  for mishap in Mishap.all { try_pairs(edit desk, mishap, stand_ins) }
}

fn try_pairs(edit desk: Desk, mishap: Mishap, stand_ins: Map<Seat, Seat>) {
  suspects = desk.suspects(mishap)
  if suspects.any(seat => saved(desk, alone(seat)) == true) { return }

  for at, one in suspects {
    for other in suspects[at + 1..] {
      tried = together(stand_ins.get(one) else one, stand_ins.get(other) else other)
      if not desk.watch(tried).spares_marrows() { continue }

      // Each of those who were knocked on needs a reenactment of their own.
      for seat, asker in stand_ins {
        if tried.has(asker) { _ = desk.watch(together(seat, tried[0] + tried[1] - asker)) }
      }

      return
    }
  }
}

// It holds no reenactment for this, and goes by those that it has seen.
fn catch_liars(edit desk: Desk) {
  for seat in all_seats {
    named = desk.excuse(seat) else continue
    telling = desk.record().first_where(changes => {
      desk.seen(changes) is some(replay) and replay.repeats(seat) and not replay.repeats(named)
    })

    if telling is some(changes) { desk.play(:confront(seat, changes)) }
  }
}

// It's none for a reenactment that wasn't held.
fn saved(desk: Desk, changes: Changes) -> Bool? {
  desk.seen(changes).map(replay => replay.spares_marrows())
}

// The chair goes by the standing orders, and doesn't use the code that judges the findings.
fn conclusion(desk: Desk, seat: Seat) -> Finding {
  if saved(desk, alone(seat)) == true { return :alone }
  has_partner = all_seats.any(partner => {
    saved(desk, together(seat, partner)) == true and saved(desk, alone(partner)) == false
  })

  if has_partner { :in_pair } else { :no_difference }
}

test "in every case, a careful chair hears all nine, catches each liar and is honored, within the limit" {
  set_time_limit(2m)
  for number in 1..=case_count {
    case = generate(number)
    var desk = Desk(case)
    hear_everyone(edit desk)
    expect (number, desk.bench().sorted()) == (number, all_seats)

    investigate(edit desk)
    catch_liars(edit desk)
    for seat in all_seats { desk.play(:find(seat, conclusion(desk, seat))) }
    desk.play(:publish_report)

    inquiry = Inquiry(case, desk.saved_moves())
    news = stories(inquiry)
    expect (number, news.filter(story => not story.outcome.is_fair)) == (number, [])
    expect news.all(story => story.grudge is none) and growers_grudge(news) is none
    expect score(inquiry).standing == :honored
  }
}
