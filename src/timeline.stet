// Finds the breaks at one gate in a span of time.
import ./breaks { Break, Gate, max_gates }
import ./search

pub type Timeline { by_gate: List<List<Break>> }

pub spec fn Timeline.has(self, wanted: Break) -> Bool {
  any at_gate in @by_gate { at_gate.has(wanted) }
}

// Only then can a search be sure to miss nothing.
pub spec fn Timeline.is_ordered(self) -> Bool {
  every gate, at_gate in @by_gate {
    breaks.are_in_time_order(at_gate) and every found in at_gate { found.gate == gate }
  }
}

// The breaks have to be in order of time, as a dump's are.
pub fn Timeline.new(given: [Break]) -> Timeline {
  claim every found: Break {
    if result.has(found) { given.has(found) }
  }

  claim every found in given { result.has(found) }
  claim if breaks.are_in_time_order(given) { result.is_ordered() }

  Timeline { by_gate: List.filled_by(max_gates, gate => given.filter(found => found.gate == gate)) }
}

// Returns the gate's breaks that began from `earliest` to `latest`, including both.
pub fn Timeline.between(self, gate: Gate, earliest: Int, latest: Int) -> [Break] {
  claim every found in result { @has(found) }
  claim every found: Break {
    if @is_ordered() and @has(found) and found.gate == gate and earliest <= found.tick <= latest {
      result.has(found)
    }
  }

  search.between(@by_gate[gate], earliest, latest, found => found.tick)
}

test "a span includes both its ends, and no other gate" {
  given = [(0, 9), (0, 10), (1, 15), (0, 20), (0, 21)].map(((gate, tick)) => Break {
    gate,
    tick,
    duration: 1,
  })

  timeline = Timeline(given)
  expect timeline.between(0, 10, 20) == [given[1], given[3]]
  expect timeline.between(0, 20, 10).is_empty()
}
