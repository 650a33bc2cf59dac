// The wording of the chair's report, which follows from the findings.
import ../rules/changes { Seat }
import ../rules/inquiry { Inquiry }
import ../rules/verdict { Finding }
import ./account { names_agree, names_of }
import ./case { all_seats }

pub table label(finding: Finding) -> Str {
  :open          => "No finding"
  :no_difference => "Made no difference"
  :in_pair       => "Mattered in a pair"
  :alone         => "Mattered alone"
}

pub fn paragraphs(inquiry: Inquiry) -> List<Text> {
  heard = all_seats.count(seat => inquiry.has_spoken(seat)).with_noun("witness", "witnesses")
  held = inquiry.record.held.size.with_noun("reenactment", "reenactments")
  opening =
    "The inquiry has heard {heard}, held {held}, and been shown what is left of the marrows."
  [opening]
    + retractions(inquiry)
    + [Finding.alone, :in_pair, :no_difference, :open].filter_map(
      finding => paragraph(inquiry, finding)
    )
}

fn retractions(inquiry: Inquiry) -> List<Text> {
  seats = all_seats.filter(seat => inquiry.has_retracted(seat))
  if seats.is_empty() { return [] }
  excuses = if seats.size == 1 { "a false excuse" } else { "their false excuses" }
  ["On being confronted, {names_of(inquiry.case, seats)} retracted {excuses}."]
}

fn paragraph(inquiry: Inquiry, finding: Finding) -> Text? {
  seats = found_so(inquiry, finding)
  if seats.is_empty() { return none }

  names = names_of(inquiry.case, seats)
  match finding {
    :alone => "{deeds(inquiry, seats)} But for {if seats.size == 1 { "this" } else { "any one of these acts" }}, the marrows would be with us today. {names} should resign."
    :in_pair => "{deeds(inquiry, seats)} To save the marrows, another would have had to act differently too. {names} should apologize."
    :no_difference => "The marrows would have been flattened whatever {names} had done, and the village is asked to stop going on about it."
    :open => "On {names}, the inquiry has yet to make up its mind."
  }
}

fn found_so(inquiry: Inquiry, finding: Finding) -> List<Seat> {
  all_seats.filter(seat => inquiry.has_confessed(seat) and inquiry.findings[seat] == finding)
}

fn deeds(inquiry: Inquiry, seats: [Seat]) -> Text {
  seats.map(seat => "{inquiry.case.name(seat)} {inquiry.case.script(seat).did}.").join(" ")
}

// The draft of the report gives away nothing that hasn't come out.
pub proof fn report_keeps_secrets(one: Inquiry, other: Inquiry) {
  require one.looks_like(other)
  claim paragraphs(one) == paragraphs(other)

  count_same(all_seats, seat => one.has_spoken(seat), seat => other.has_spoken(seat))
  retractions_agree(one, other)
  prove every finding: Finding {
    identical(paragraph(one, finding), paragraph(other, finding))
  } by {
    paragraph_agrees(one, other, finding)
  }
}

proof fn retractions_agree(one: Inquiry, other: Inquiry) {
  require one.looks_like(other)
  claim identical(retractions(one), retractions(other))

  filter_same(all_seats, seat => one.has_retracted(seat), seat => other.has_retracted(seat))
  names_agree(one, other, all_seats.filter(seat => one.has_retracted(seat)))
}

proof fn paragraph_agrees(one: Inquiry, other: Inquiry, finding: Finding) {
  require one.looks_like(other)
  claim identical(paragraph(one, finding), paragraph(other, finding))

  seats = found_so(one, finding)
  names_agree(one, other, seats)
  deeds_agree(one, other, seats)
}

proof fn deeds_agree(one: Inquiry, other: Inquiry, seats: [Seat]) {
  require one.looks_like(other) and every seat in seats { one.has_confessed(seat) }
  claim identical(deeds(one, seats), deeds(other, seats))

  map_same(
    seats,
    seat => "{one.case.name(seat)} {one.case.script(seat).did}.",
    seat => "{other.case.name(seat)} {other.case.script(seat).did}.",
  )
}
