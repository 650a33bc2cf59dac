import ../rules/questioning { fully_heard }
import ./case { all_seats, case_count }
import ./generate { generate }

test "in every case, a liar who retracts gives their reason, and makes true amends that name nobody" {
  case = generate(each(1..=case_count))
  var inquiry = fully_heard(case)
  for seat in all_seats.filter(seat => case.day.prompts[seat] is none) {
    named = case.people[seat].excuse else continue
    inquiry.play(:reenact([named]))
    inquiry.play(:confront(seat, [named]))
    replies = showdown(inquiry, seat)?.replies else panic("nothing was said")
    expect replies[0].contains(case.name(named)) and replies[0].ends_with(case.script(seat).reason)

    mishap = case.people[seat].deed.eventual_mishap() else panic("the arrows lead nowhere")
    truth = match case.day.causes[Int(mishap)] {
      :bad_luck => "by bad luck"
      :one(_) => "because of one decision"
      :both(_, _) => "because of two decisions that were both needed"
      :either(_, _) => "because of two decisions that each did enough"
    }

    expect replies[1].ends_with("{happened(mishap)} {truth}.")
    expect not all_seats.any(anyone => replies[1].contains(case.name(anyone)))
  }
}
