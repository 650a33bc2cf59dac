import ./samples { sample_day }

test "a false excuse is caught out when the named decision is changed or falls away" {
  expect respond(sample_day(), 8, 1, [1]) == :retracts
  expect respond(sample_day(), 8, 1, [0]) == :retracts
  expect respond(sample_day(), 8, 1, [1, 7]) == :retracts
}

test "otherwise it's the first reason that applies" {
  expect respond(sample_day(), 8, 1, [1, 8]) == :stands_firm(:own_changed)
  expect respond(sample_day(), 8, 1, [8]) == :stands_firm(:own_changed)
  expect respond(sample_day(), 3, 1, [1, 3]) == :stands_firm(:own_changed)
  expect respond(sample_day(), 3, 1, [0]) == :stands_firm(:own_fell_away)
  expect respond(sample_day(), 4, 1, [2]) == :stands_firm(:own_fell_away)
  expect respond(sample_day(), 8, 1, [3]) == :stands_firm(:named_still_happened)
}

test "a mishap's origin is its kind of cause" {
  expect sample_day().causes.map(origin_of) == [:one, :either, :both, :bad_luck]
}
