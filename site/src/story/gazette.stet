// What the parish newsletter prints once the findings are out.
import ../prose { listed }
import ../rules/changes { Seat, alone, seat_count, together }
import ../rules/day { Mishap }
import ../rules/excuses { Sequel }
import ../rules/inquiry { Inquiry }
import ../rules/record { true_part }
import ../rules/verdict { Outcome, Standing, Target, grudge, outcome, outcomes, standing }
import ./case { Case, all_seats }
import ./mishaps { bad_luck }
import ./villagers { naming }

pub data Story { seat: Seat, outcome: Outcome, text: Text, sequel: Sequel, grudge: Target? }

pub fn stories(inquiry: Inquiry) -> List<Story> {
  // There's a story on each person, which goes by their own finding and the inquiry's own record.
  claim result.size == 9
  claim every seat: Seat {
    result[seat].seat == seat
      and result[seat].outcome == outcome(inquiry.record, seat, inquiry.findings[seat])
      and result[seat].sequel == inquiry.sequels()[seat]
      and result[seat].grudge == grudge(
        inquiry.case.day,
        outcomes(inquiry.record, inquiry.findings),
        inquiry.sequels(),
        seat,
      )
  }

  (all, sequels) = (outcomes(inquiry.record, inquiry.findings), inquiry.sequels())
  all_seats.map(seat => Story {
    seat,
    outcome: all[seat],
    text: story_text(inquiry, seat, all[seat]),
    sequel: sequels[seat],
    grudge: grudge(inquiry.case.day, all, sequels, seat),
  })
}

pub data Catch { caught: Size, total: Size }

// How the chair did, as both the newsletter and the casebook print it. By the old rules, excuses
// count for nothing, so there's no figure for them.
pub data Score { standing: Standing, fair: Size, excuses: Catch? }

pub fn score(inquiry: Inquiry) -> Score {
  claim (result.excuses is none) == inquiry.is_by_old_rules

  // It sums up the newsletter's own stories.
  claim if stories(inquiry) returns news {
    result.standing == standing(news.map(story => story.outcome), news.map(story => story.sequel))
      and result.fair == news.count(story => story.outcome.is_fair)
      and if result.excuses is some(excuses) {
        excuses.caught == news.count(story => story.sequel == :retracted)
          and excuses.total == news.count(story => story.sequel is :retracted | :stands(_))
      }
  }

  (all, sequels) = (outcomes(inquiry.record, inquiry.findings), inquiry.sequels())
  excuses = Catch {
    caught: sequels.count(sequel => sequel == :retracted),
    total: sequels.count(sequel => sequel is :retracted | :stands(_)),
  }

  Score {
    standing: standing(all, sequels),
    fair: all.count(each => each.is_fair),
    excuses: if inquiry.is_by_old_rules { none } else { excuses },
  }
}

pub fn Score.fair_text(self) -> Text { "{@fair} of {seat_count}" }

pub fn Catch.text(self) -> Text {
  if @total == 0 { "None to catch" } else { "{@caught} of {@total}" }
}

pub table headline(standing: Standing) -> Str {
  :honored   => "Justice for the Marrows"
  :thanked   => "Inquiry Mostly Right, Village Mostly Speaking"
  :tolerated => "Report Divides Village"
  :ousted    => "Inquiry Into Inquiry Demanded"
}

pub table lead(standing: Standing) -> Str {
  :honored   => "Everybody got what they deserved, which has never happened here before. Mr. Gribble is to name next year's marrow after the Chair."
  :thanked   => "A vote of thanks to the Chair was carried, with some coughing. Mr. Gribble has been seen looking at seed catalogs again."
  :tolerated => "The Chair stays on, as nobody else would do it. There are now two lines at the post office, and they don't mix."
  :ousted    => "The Chair has resigned, to spend more time indoors with the curtains drawn. Mr. Gribble has taken up fishing."
}

pub table caption(outcome: Outcome) -> Str {
  :vindicated           => "is cleared"
  :apologizes           => "apologizes"
  :resigns              => "resigns"
  :left_in_doubt        => "is left in doubt"
  :gets_away            => "gets away with it"
  :wins_appeal_innocent => "wins an appeal"
  :wins_appeal_guilty   => "gets off on appeal"
  :let_off_lightly      => "is let off lightly"
  :forced_out           => "is forced out"
}

fn story_text(inquiry: Inquiry, seat: Seat, outcome: Outcome) -> Text {
  case = inquiry.case
  villager = case.people[seat].villager
  (name, post, apology) = (villager.called, villager.post, villager.voice().apology)
  match outcome {
    :vindicated if seat == case.scapegoat =>
      "{name} made no difference after all. {contrition(inquiry)}"
    :vindicated => "{name} made no difference, and has had the report framed."
    :apologizes => "{dismissal(inquiry, seat)} {name} {apology}."
    :resigns => "{dismissal(inquiry, seat)} {name} has stepped down as {post}, and {apology}."
    :left_in_doubt =>
      "{name} made no difference, but the report doesn't say so, and the shop still goes quiet."
    :gets_away => "{name} mattered, but wasn't blamed, and carries on as {post}, humming."
    :wins_appeal_innocent => "No reenactment showed that {name} mattered, and none could have. The Chair has had to apologize."
    :wins_appeal_guilty =>
      "{name} did matter, but the record failed to show it. {what_was_missing(case, seat)}"
    :let_off_lightly => "{dismissal(inquiry, seat)} {name} mattered alone, but was only asked to apologize, and {apology}."
    :forced_out => "{dismissal(inquiry, seat)} But {name} only mattered in a pair, and didn't deserve to lose the post of {post}."
  }
}

fn contrition(inquiry: Inquiry) -> Text {
  accusers = inquiry.accusers().map(seat => inquiry.case.name(seat))
  "An apology and a sponge cake have arrived from {if accusers.is_empty() { "the village" } else { listed(accusers) }}."
}

// Cites the reenactments that defeated an appeal.
fn dismissal(inquiry: Inquiry, seat: Seat) -> Text {
  match inquiry.record.evidence(seat) else panic("the appeal should have succeeded") {
    :alone => "The appeal failed on reenactment {inquiry.record.number_of(alone(seat))}."
    :in_pair(partner, failure) => {
      numbers = [failure, together(seat, partner)]
        .map(changes => inquiry.record.number_of(changes))
        .sorted()
      "The appeal failed on reenactments {numbers[0]} and {numbers[1]}."
    }
  }
}

fn what_was_missing(case: Case, seat: Seat) -> Text {
  if true_part(case.day, seat) is some(:in_pair(partner)) {
    other = case.name(partner)
    "A reenactment together with {other} would have done, beside one where changing {other} failed, alone or in another pair."
  } else {
    "A reenactment of that one decision, alone, would have done."
  }
}

pub fn sequel_text(case: Case, story: Story) -> Text? {
  name = case.name(story.seat)
  match story.sequel {
    :unremarkable => none
    :retracted => "{name} retracted a false excuse, on being confronted."
    :stands(named) => "{name}'s false excuse, which named {case.name(named)}, still stands."
    :wronged => "{name} was wronged by the Chair, who challenged an excuse that was true."
  }
}

pub fn grudge_text(case: Case, seat: Seat, target: Target) -> Text {
  (name, line) = (case.name(seat), case.people[seat].villager.voice().grudge)
  match target {
    :chair => "{name} {naming(line, "the Chair")}."
    :accomplice(other) => "Left to take the blame, {name} {naming(line, case.name(other))}."
    :liar(other) => "Having been used as an excuse, {name} {naming(line, case.name(other))}."
  }
}

// Mr. Gribble has a grudge of his own, if anyone who mattered went unpunished.
pub fn growers_grudge(news: [Story]) -> Text? {
  escaped = news.count(story => story.outcome.escapes())
  if escaped == 0 { return none }
  "Mr. Gribble is sure that {escaped.with_noun("culprit", "culprits")} went free, and has moved his compost heap up against the Chair's fence."
}

// What a mishap really came from.
pub fn explanation(case: Case, mishap: Mishap) -> Text {
  match case.day.causes[Int(mishap)] {
    :bad_luck => "That would have happened anyway. {bad_luck(mishap)}"
    :one(seat) => "That was because {case.name(seat)} {case.script(seat).did}."
    :both(one, other) => "Either {case.name(one)} or {case.name(other)} could have prevented it without the other, so each of them mattered alone."
    :either(one, other) => "{case.name(one)} and {case.name(other)} each did enough, so neither could have prevented it alone."
  }
}
