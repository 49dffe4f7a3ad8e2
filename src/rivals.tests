import ./samples { hit, in_time_order, sprint, track_of, walk_back, without_gate }
import ./track { sprint_speeds }

fn contested_in(given: [Break], positions: Str = "0,10,20,30") -> List<Bool> {
  sorted = sorting.sort(in_time_order(given), track_of(positions), sprint_speeds)
  contested(sorted, track_of(positions), sprint_speeds)
}

test "sprinters are contested only if they're close enough to mix up" {
  expect contested_in(sprint(0) + sprint(400) + sprint(3000)) == [true, true, false]
}

test "a second body at any gate is a rival, and a hand isn't" {
  passed = sprint(1000)[each(0..4)]
  at = passed.tick / 10 + each(-200, 200)
  expect contested_in(sprint(1000) + [hit(passed.gate, at, passed.duration / 10)]) == [true]
  expect contested_in(sprint(1000) + [hit(passed.gate, at, 8)]) == [false]
}

test "a run that took the start of the one behind is contested, and so is that one" {
  expect contested_in(without_gate(sprint(0), 0) + sprint(800)) == [true, true]
}

test "a slow walker at the start line is a rival only if the two breaks are alike" {
  walk = walk_back(0)
  expect contested_in(walk + sprint(24_601)) == [false]
  slow_start = without_gate(sprint(24_601), 0) + [hit(0, 24_601, 180)]
  expect contested_in(walk + slow_start) == [true]
}

test "a run is contested if one of its breaks is within arm's reach of a longer one" {
  expect contested_in(walk_back(0) + sprint(each(23_510, 24_600))) == [true]
  expect contested_in(walk_back(0) + sprint(each(23_509, 24_601))) == [false]

  // The sprinter overlaps a stroller's hand, which makes it look as deep as a body.
  given: List<Break> = [
    hit(1, 0, 301),
    hit(0, 11_043, 125),
    hit(0, 11_309, 301),
    hit(1, 12_425, 41),
  ]
  expect contested_in(given, "30,40") == [true]

  // At the finish, that makes a brisk walker's hand over half as long as their body.
  brisk: List<Break> = [hit(0, 0, 26), hit(1, 891, 100), hit(1, 1097, 63), hit(0, 5901, 100)]
  expect contested_in(brisk, "30,40") == [true]
}

test "a stray that doesn't fit a run is a rival if it makes another run with one of its breaks" {
  missed = without_gate(sprint(5000), 1)

  // Both are too early to follow the start, and only the first is near enough to the rest.
  expect contested_in(missed + [hit(1, 5500, 35)]) == [true]
  expect contested_in(missed + [hit(1, 2000, 35)]) == [false]

  // These are too late to follow the break at 20 m, and only the first could follow the start.
  expect contested_in(sprint(0) + [hit(3, 10_000, 60)]) == [true]
  expect contested_in(sprint(0) + [hit(3, 10_001, 60)]) == [false]
}

test "a sprinter who is taken for a bystander's hand is a rival, on either side of them" {
  passed = sprint(1000)[each(1..4)]
  bystander = hit(passed.gate, passed.tick / 10 + each(-150, 150), 70)
  expect contested_in(sprint(1000) + [bystander]) == [true]

  flying: List<Break> = [hit(0, 1000, 35), hit(1, 2200, 33)]
  expect contested_in(flying + [hit(0, each(800, 1200), 100)], "30,40") == [true]
}

test "a sprinter's own slow hand is no rival" {
  expect contested_in(sprint(1000) + [hit(0, each(800, 1250), 25)]) == [false]
  expect contested_in(sprint(1000) + [hit(1, each(2800, 2920), 14)]) == [false]
}

test "a hand at the start line is a rival if it's too far off to be the starter's" {
  slow_start = without_gate(sprint(1000), 0) + [hit(0, 1000, 150)]
  expect contested_in(slow_start + [hit(0, each(749, 1251), 25)]) == [true]
}

test "a hand at a missed gate is a rival if it could be a body in another run" {
  // A walker passes 10 m at 16 s, too soon after this start for a hand there to fit the same run.
  given = walk_back(0) + without_gate(sprint(15_800), 1)
  expect contested_in(given + [hit(1, 16_400, 35)]) == [true]
  expect contested_in(given + [hit(1, 16_400, 15)]) == [false]
}

test "a hand that only fills a run's blank is no rival" {
  expect contested_in(walk_back(0) + sprint(14_500)) == [false]
}

test "a hand at the start line is a rival if the run is too quick for a standing start" {
  start: List<Break> = [hit(0, 900, 30), hit(0, 1000, 100)]
  expect contested_in(start + [hit(1, 2199, 30)], "0,10") == [true]
  expect contested_in(start + [hit(1, 2200, 30)], "0,10") == [false]
}

test "a sprinter's start that was given to a walk is a rival of the bystander's that replaced it" {
  // The walker steps aside after 10 m, and would have reached the line just as the sprinter leaves.
  walk = List.filled_by(3, passed => hit(3 - passed, 5000 * passed, 120))
  expect contested_in(walk + sprint(15_000) + [hit(0, 14_400, 300)]) == [true]
}

test "a walk's break is a rival if it's brief enough for a standing start" {
  (lasting, is_rival) = each((150, true), (151, false))
  walk = List.filled_by(4, passed => hit(3 - passed, 5000 * passed, lasting))
  expect contested_in(walk + sprint(15_600)) == [is_rival]
}

test "on two gates, a start is kept but contested if it would make a walk with a stray" {
  slow_start: List<Break> = [hit(0, 8000, 180), hit(1, 9850, 35)]
  expect contested_in(slow_start + [hit(1, 0, 200)], "0,10") == [true]
  expect contested_in(slow_start + [hit(1, 0, 300)], "0,10") == [false]
}

test "a bystander's hand is a rival if it's over half as long as the run's own break" {
  given: List<Break> = [hit(0, 1000, 90), hit(1, 2850, 28), hit(1, 3300, 200)]
  expect contested_in(given + [hit(1, 3100, 15)], "0,10") == [true]
  expect contested_in(given + [hit(1, 3100, 14)], "0,10") == [false]
}
