import ./samples { hit, in_time_order, sprint, thirty_metres, walk_back, without_gate }
import ./track { sprint_speeds }

fn sprints_in(given: [Break]) -> List<List<Break>> {
  Trails.find(in_time_order(given), Motion.sprint(thirty_metres(), sprint_speeds)).all
}

test "two sprinters on the track at once are kept apart" {
  gap = each(500, 1000, 2000, 3000)
  expect sprints_in(sprint(0) + sprint(gap)) == [sprint(0), sprint(gap)]
}

test "a sprinter who misses a gate doesn't take the next one's break" {
  missed = without_gate(sprint(0), each(0..4))
  expect sprints_in(missed + sprint(3000)) == [sprint(3000), missed]
}

test "an earlier stray doesn't steal the end of a run" {
  expect sprints_in(sprint(1000) + [hit(1, 900, 40)]) == [sprint(1000)]
}

test "a walker and a sprinter who cross have a trail each" {
  given = in_time_order(walk_back(0) + sprint(13_000))
  expect sprints_in(given) == [sprint(13_000)]
  expect Trails.find(given, Motion.walk_back(thirty_metres())).all == [walk_back(0)]
}
