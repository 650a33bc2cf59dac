// What became of each excuse. This is for the newsletter, as it tells which were false.
part of inquiry

// They're in the order of the seats.
pub fn Inquiry.sequels(self) -> List<Sequel> {
  claim result.size == seat_count
  claim every seat: Seat {
    spec excuse = @case.people[seat].excuse
    spec is_true = excuse is not none and @case.day.prompts[seat] == excuse
    spec is_false = excuse is not none and not is_true
    match result[seat] {
      :retracted => not @is_by_old_rules and is_false and @has_retracted(seat)
      // It stands whether or not it was heard.
      :stands(named) =>
        not @is_by_old_rules and is_false and not @has_retracted(seat) and excuse == named
      :wronged => not @is_by_old_rules and is_true and @confronted[seat] is not none
      :unremarkable => @is_by_old_rules or excuse is none or (is_true and @confronted[seat] is none)
    }
  }

  List.filled_by(seat_count, seat => @sequel(seat))
}

fn Inquiry.sequel(self, seat: Seat) -> Sequel {
  if @is_by_old_rules { return :unremarkable }
  named = @case.people[seat].excuse else return :unremarkable
  if @has_retracted(seat) { return :retracted }
  if @case.day.prompts[seat] != named { return :stands(named) }
  if @confronted[seat] is none { :unremarkable } else { :wronged }
}
