// An inquiry that was published before there were confrontations keeps exactly the newsletter that
// it had. The fingerprints were taken from that version, so don't record new ones.
import codec
import json
import random
import sha256 { Sha256 }
import ../rules/changes { alone, together }
import ../rules/inquiry { Inquiry, Move }
import ../rules/questioning { fully_heard }
import ../rules/record { true_part }
import ../rules/verdict { Finding, fair_finding }
import ./case { CaseNumber, all_seats, case_count }
import ./gazette { caption, growers_grudge, grudge_text, headline, lead, score, stories }
import ./generate { generate }

// A chair who gets most things right, so that every standing comes up.
fn published_long_ago(number: CaseNumber) -> Inquiry {
  case = generate(number)
  var rng = random.new(number), inquiry = fully_heard(case)
  for seat in all_seats {
    part = true_part(case.day, seat)
    if part is not none { inquiry.play(:reenact(alone(seat))) }
    if part is some(:in_pair(partner)) { inquiry.play(:reenact(together(seat, partner))) }
    is_careless = rng.below(4) == 0
    inquiry.play(
      :find(
        seat,
        if is_careless { Finding.all[rng.below(4)] } else { fair_finding(case.day, seat) },
      )
    )
  }

  inquiry.play(json.try_decode<Move>(`"publish"`) else panic("an old save has to be readable"))
  inquiry
}

fn newsletter(inquiry: Inquiry) -> List<Text> {
  news = stories(inquiry)
  chair = score(inquiry).standing
  var lines: List<Text> = [headline(chair), lead(chair), growers_grudge(news) else ""]
  for story in news {
    lines.push("{caption(story.outcome)}: {story.text}")
    if story.grudge is some(target) { lines.push(grudge_text(inquiry.case, story.seat, target)) }
  }

  lines
}

fn fingerprint(first: Int, last: Int) -> Text {
  var hash = Sha256()
  for number in first..=last {
    for line in newsletter(published_long_ago(number)) { hash.add("{line}\n") }
  }

  codec.hex(hash.digest()[..8])
}

test fingerprint {
  1, 2499          => "a5074b1736d8f3fa"
  2500, 4999       => "47849ea03f7ed1fa"
  5000, 7499       => "4fd2b37e49643d95"
  7500, case_count => "4236cd37f041601a"
}

test "the first forty of these inquiries have every headline" {
  expect Set.of(List.filled_by(40, at => newsletter(published_long_ago(at + 1))[0])).size == 4
}
