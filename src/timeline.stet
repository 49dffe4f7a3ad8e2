// Finds the breaks at one gate in a span of time.
import ./breaks { Break, Gate, max_gates }

pub type Timeline { by_gate: List<List<Break>> }

pub spec fn Timeline.has(self, wanted: Break) -> Bool {
  any at_gate in @by_gate { at_gate.has(wanted) }
}

// The breaks have to be in order of time, as a dump's are.
pub fn Timeline.new(given: [Break]) -> Timeline {
  claim every found: Break {
    if result.has(found) { given.has(found) }
  }

  Timeline { by_gate: List.filled_by(max_gates, gate => given.filter(found => found.gate == gate)) }
}

// Returns the gate's breaks that began from `earliest` to `latest`, including both.
pub fn Timeline.between(self, gate: Gate, earliest: Int, latest: Int) -> [Break] {
  claim every found in result { @has(found) }

  start = @by_gate[gate].partition_point(found => found.tick < earliest)
  later = @by_gate[gate][start..]
  later[..later.partition_point(found => found.tick <= latest)]
}

test "a span includes both its ends, and no other gate" {
  given = [(0, 9), (0, 10), (1, 15), (0, 20), (0, 21)].map(((gate, tick)) => Break {
    gate,
    tick,
    duration: 1,
  })

  timeline = Timeline(given)
  expect timeline.between(0, 10, 20) == [given[1], given[3]]
  expect timeline.between(0, 20, 10).is_empty()
}
