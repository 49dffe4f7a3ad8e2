import ./samples { hit, in_time_order, sprint, thirty_metres, walk_back, without_gate }
import ./track { sprint_speeds }

fn sorted(given: [Break]) -> Sorting { sort(in_time_order(given), thirty_metres(), sprint_speeds) }

test "an empty session has nothing to sort" {
  expect sorted([]) == Sorting { runs: [], walks: [], discards: [] }
}

test "hands, a walk back and a stray are each discarded for their own reason" {
  extras: List<Break> = [hit(0, 920, 22), hit(3, 5170, 7), hit(2, 9000, 150)]
  sorting = sorted(sprint(1000) + extras + walk_back(20_000))
  expect sorting.runs == [Run(sprint(1000))]
  expect sorting.discards.map(discard => discard.event) == extras + walk_back(20_000)
  expect sorting.discards.map(discard => discard.reason)
    == [:hand, :hand, :stray, :walking_back, :walking_back, :walking_back, :walking_back]
}

test "a walker doesn't fill the gate that a sprinter missed" {
  gate = each(0..4)

  // The sprinter passes that gate just as the walker does.
  start = 8000 * (3 - gate) - sprint(0)[gate].tick / 10
  missed = without_gate(sprint(10_000 + start), gate)
  sorting = sorted(missed + walk_back(10_000))
  expect sorting.runs == [Run(missed)] and sorting.walks == [walk_back(10_000)]
}

test "sprinters at steady intervals aren't taken for one walker" {
  given = List.filled_by(6, turn => sprint(9000 * turn))
  expect sorted(given.join([])).runs.map(run => run.breaks) == given
}

test "a run whose start was missed keeps its place in the order" {
  missed = copy sprint(0)[2..]
  expect sorted(missed + sprint(3000)).runs == [Run(missed), Run(sprint(3000))]
}
