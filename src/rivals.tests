import ./samples { hit, in_time_order, sprint, thirty_metres, walk_back, without_gate }
import ./track { sprint_speeds }

fn contested_in(given: [Break]) -> List<Bool> {
  sorted = sorting.sort(in_time_order(given), thirty_metres(), sprint_speeds)
  contested(sorted, thirty_metres(), sprint_speeds)
}

test "sprinters are contested only if they're close enough to mix up" {
  expect contested_in(sprint(0) + sprint(400) + sprint(3000)) == [true, true, false]
}

test "a second body at any gate is a rival, and a hand isn't" {
  passed = sprint(1000)[each(0..4)]
  at = passed.tick / 10 + each(-200, 200)
  expect contested_in(sprint(1000) + [hit(passed.gate, at, passed.duration / 10)]) == [true]
  expect contested_in(sprint(1000) + [hit(passed.gate, at, 8)]) == [false]
}

test "a run that took the start of the one behind is contested, and so is that one" {
  expect contested_in(without_gate(sprint(0), 0) + sprint(800)) == [true, true]
}

test "a walker at the start line is a rival only if the two breaks are alike" {
  walk = walk_back(0)
  expect contested_in(walk + sprint(24_600)) == [false]
  slow_start = without_gate(sprint(24_600), 0) + [hit(0, 24_600, 180)]
  expect contested_in(walk + slow_start) == [true]
}

test "a stray that doesn't fit a run is a rival if it makes another run with one of its breaks" {
  missed = without_gate(sprint(5000), 1)

  // Both are too early to follow the start, and only the first is near enough to the rest.
  expect contested_in(missed + [hit(1, 5500, 35)]) == [true]
  expect contested_in(missed + [hit(1, 2000, 35)]) == [false]

  // These are too late to follow the break at 20 m, and only the first could follow the start.
  expect contested_in(sprint(0) + [hit(3, 10_000, 60)]) == [true]
  expect contested_in(sprint(0) + [hit(3, 10_001, 60)]) == [false]
}
