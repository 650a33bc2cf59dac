import ./samples { sample_day }

test "an unchanged reenactment flattens the marrows" {
  expect sample_day().reenact([]) == accident
  expect not accident.spares_marrows()
}

test "a change runs down a chain of favors, and never up it" {
  replay = sample_day().reenact([1])
  expect replay.fates[..4] == [:as_on_the_day, :changed, :as_on_the_day, :knocked_on]
  expect replay.fates[4..].all(fate => fate == :as_on_the_day)
  expect replay.mishaps == [false, true, true, true]
  expect sample_day().reenact([0]).fates[3] == :knocked_on
}

test "where either of two decisions was enough, both have to change" {
  day = sample_day()
  expect not day.is_saved_by([4]) and not day.is_saved_by([5])
  expect day.reenact([4, 5]).mishaps == [true, false, true, true]
  expect day.is_saved_by([2, 5]) and not day.is_saved_by([2, 4])
}

test "where it took two decisions, changing either is enough" {
  expect sample_day().reenact([6]).mishaps == [true, true, false, true]
  expect sample_day().reenact([7]).mishaps == [true, true, false, true]
}

test "a decision that nothing came of changes only itself" {
  replay = sample_day().reenact([8])
  expect replay.mishaps == accident.mishaps
  expect replay.fates.count(fate => fate != :as_on_the_day) == 1
}
