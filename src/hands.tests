// Says which of one gate's breaks are hands. Each is given as its tick and duration.
fn hands_among(given: [(Int, Int)], gate: Int = 0) -> List<Bool> {
  all = given.map(((tick, duration)) => Break { gate, tick, duration })
  timeline = Timeline(all)
  all.map(found => is_hand(found, timeline))
}

test "a break by itself is a hand only if it's too brief for any body" {
  expect hands_among([(0, 119)]) == [true]
  expect hands_among([(0, 120)]) == [false]
}

test "slow hands before and after a body are hands" {
  expect hands_among([(0, 250), (900, 900), (2400, 300)]) == [true, false, true]
}

test "a sprinter out of a walker's reach is a body" {
  expect hands_among([(0, 2000), (6000, 300)]) == [false, true]
  expect hands_among([(0, 2000), (6001, 300)]) == [false, false]
}

test "two sprinters close together are both bodies" {
  expect hands_among([(0, 280), (500, 350)]) == [false, false]
}

test "a starter beside someone who stands in the beam is a body" {
  expect hands_among([(0, 4095), (4500, 900)]) == [false, false]
}

test "past the first gate, a hand can be as slow as a standing start" {
  expect hands_among([(0, 4095), (4500, 900)], gate: 1) == [false, true]
}
