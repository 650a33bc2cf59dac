import ./samples { record_of, sample_day }

test "someone who mattered wins an appeal until a reenactment shows it" {
  expect record_of([]).allows_appeal(3)
  expect record_of([[3]]).evidence(3) == some(:alone)
  expect not record_of([[3]]).allows_appeal(3)
}

test "a reenactment is no evidence against those whom it only knocked on" {
  expect record_of([[0]]).allows_appeal(1) and record_of([[0]]).allows_appeal(3)
}

test "a pair counts against someone only once the partner has failed" {
  expect record_of([[4, 5]]).allows_appeal(4) and record_of([[4, 5]]).allows_appeal(5)
  expect record_of([[4, 5], [4]]).allows_appeal(4)
  expect record_of([[4, 5], [4]]).evidence(5) == some(:in_pair(4, [4]))
  expect record_of([[5], [4, 5], [4]]).evidence(4) == some(:in_pair(5, [5]))
  expect record_of([[4, 5], [4, 8]]).allows_appeal(4)
  expect record_of([[4, 5], [4, 8], [2, 4]]).evidence(5) == some(:in_pair(4, [4, 8]))
}

test "any partner who failed alone comes before one who only failed in a pair" {
  expect record_of([[2, 8], [2, 5], [4, 5], [4]]).evidence(5) == some(:in_pair(4, [4]))
  expect record_of([[4], [4, 5], [2, 5], [2]]).evidence(5) == some(:in_pair(2, [2]))
}

test "a bystander can't be framed by a pairing with a real culprit" {
  expect record_of([[3, 8], [3], [8]]).allows_appeal(8)
  expect record_of([[3, 8], [4, 8]]).allows_appeal(8)
}

test "the truth about the sample day" {
  parts = List.filled_by(seat_count, seat => true_part(sample_day(), seat))
  expect parts[..4] == [some(:alone), some(:alone), some(:in_pair(5)), some(:alone)]
  expect parts[4..] == [some(:in_pair(5)), some(:in_pair(2)), some(:alone), some(:alone), none]
}

test "there's room for twelve, and repeats and the unchanged day are free" {
  var record = record_of([[], [0], [0], [0, 1], [0, 2], [0, 3]])
  expect record.remaining() == 8
  for seat in 1..seat_count { expect record.add([seat]) }
  expect record.remaining() == 0
  expect not record.add([4, 5])
  expect record.add([0, 2]) and record.add([]) and record.held.size == 12
}
