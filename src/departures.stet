// Says when each run left, and whether the other runs make its turn uncertain.
import graph { UnionFind }
import ./breaks { Break, Gate, Tick, max_gates, ticks_per_second }
import ./hands { longest_swing }
import ./runs { Run }
import ./search
import ./track { Track }

// `tick` is when a run passed the first gate. Runs that may be one athlete's are a group, and
// `first_in_group` is the position of the one that began first. A run is swapped if it and another
// are listed out of order for the first gate that they share.
pub data Departure { tick: Int, first_in_group: Size? = none, is_swapped: Bool = false }

// The limits are written out, and not taken from the code that they check.
pub spec fn may_be_one(run: Run, other: Run, track: Track) -> Bool {
  could_be_parts(run, other, track) or pass_together(run, other)
}

spec fn could_be_parts(run: Run, other: Run, track: Track) -> Bool {
  (run.first().tick - other.first().tick).abs() <= 100 * track.centimetres(0, track.finish())
    and every own in run.breaks {
      every theirs in other.breaks { own.gate != theirs.gate }
    }
}

spec fn pass_together(run: Run, other: Run) -> Bool {
  any own in run.breaks {
    any theirs in other.breaks {
      own.gate == theirs.gate and (own.tick - theirs.tick).abs() <= 2500
    }
  }
}

// Returns an item for each run, in the order that they're listed. The claims say that no swap and
// no possible pair is missed, though the searches below compare only runs that are close in time.
pub fn of_runs(found: [Run], track: Track) -> List<Departure> {
  claim result.size == found.size
  claim every i, run in found {
    if run.first().gate == 0 { result[i].tick == run.first().tick }
  }

  claim every i, later in found {
    every j in 0..i {
      (if later.led(found[j]) { result[i].is_swapped and result[j].is_swapped })
        and if may_be_one(later, found[j], track) { result[i].first_in_group is not none }
    }
  }

  (firsts, is_swapped) = (find_groups(found, track), find_swapped(found))
  List.filled_by(found.size, index => Departure {
    tick: found[index].departure(track),
    first_in_group: firsts[index],
    is_swapped: is_swapped[index],
  })
}

// When a run broke some beam. `run` is its position in the running order.
type Passing { run: Size, tick: Tick }

// Returns a passing for each run that has a chosen break, in order of time.
fn passings_of(found: [Run], choose: pure fn(Run) -> Break?) -> List<Passing> {
  claim is_in_time_order(result)
  claim every passing in result { passing.run < found.size }
  claim every index, run in found {
    if choose(run) is some(event) { result.has(Passing { run: index, tick: event.tick }) }
  }

  chosen = List.filled_by(found.size, run => {
    choose(found[run]).map(event => Passing { run, tick: event.tick })
  })

  chosen.filter_map(passing => passing).sorted_by(passing => passing.tick)
}

spec fn is_in_time_order(passings: [Passing]) -> Bool {
  every i, later in passings {
    every j in 0..i { passings[j].tick <= later.tick }
  }
}

fn between(passings: [Passing], earliest: Int, latest: Int) -> [Passing] {
  proved require is_in_time_order(passings)
  claim every passing in passings {
    if earliest <= passing.tick <= latest { result.has(passing) }
  }

  search.between(passings, earliest, latest, passing => passing.tick)
}

// The runs' passings, arranged for the two searches below. `by_gates` has when each run began,
// under the gates that it passed, and `at_gate` has every passing of each gate.
type Index { by_gates: Map<List<Gate>, List<Passing>>, at_gate: List<List<Passing>> }

spec fn Index.is_ordered(self) -> Bool {
  @at_gate.size == max_gates
    and (every passings in @at_gate { is_in_time_order(passings) })
    and every _, others in @by_gates { is_in_time_order(others) }
}

spec fn Index.has_beginnings(self, found: [Run]) -> Bool {
  every j, run in found {
    @by_gates.get(run.gates()) is some(others)
      and others.has(Passing { run: j, tick: run.first().tick })
  }
}

spec fn Index.has_passings(self, found: [Run]) -> Bool {
  every j, run in found {
    every own in run.breaks { @at_gate[own.gate].has(Passing { run: j, tick: own.tick }) }
  }
}

fn Index.new(found: [Run]) -> Index {
  claim result.is_ordered()
  claim result.has_beginnings(found)
  claim result.has_passings(found)

  beginnings = passings_of(found, run => run.first())
  by_gates = beginnings.group_by(began => found[began.run].gates())
  prove every j, run in found {
    by_gates.get(run.gates()) is some(others)
      and others.has(Passing { run: j, tick: run.first().tick })
  }

  at_gate = List.filled_by(max_gates, gate => passings_of(found, run => run.at(gate)))
  Index { by_gates, at_gate }
}

// Groups the runs that may be one athlete's, directly or through others. Returns the first to begin
// in each run's group, or none for a run that's in no group.
fn find_groups(found: [Run], track: Track) -> List<Size?> {
  claim result.size == found.size
  claim every i, run in found {
    every j in 0..i {
      if may_be_one(run, found[j], track) { result[i] is not none }
    }
  }

  link(found, Index(found), track).first_in_each_group(found)
}

// `groups` has the runs' positions, and `is_linked` says of each whether it's joined to another.
type Links { groups: UnionFind, is_linked: List<Bool> }

fn link(found: [Run], index: Index, track: Track) -> Links {
  proved require index.is_ordered() and index.has_beginnings(found) and index.has_passings(found)
  claim result.is_linked.size == found.size
  claim every i, run in found {
    every j in 0..i {
      if may_be_one(run, found[j], track) { result.is_linked[i] }
    }
  }

  var groups = UnionFind.new(), is_linked = List<Bool>()
  for i, run in found {
    invariant is_linked.size == i

    others = other_parts(run, index.by_gates, track) + alongside(i, run, index.at_gate)
    prove every j in 0..i {
      if could_be_parts(run, found[j], track) { not others.is_empty() }
    }

    prove every j in 0..i {
      if pass_together(run, found[j]) { not others.is_empty() }
    }

    for other in others { _ = groups.union(i, other) }
    is_linked.push(not others.is_empty())
  }

  Links { groups, is_linked }
}

// Of two that began on the same tick, the one that's listed first counts as first.
fn Links.first_in_each_group(self, found: [Run]) -> List<Size?> {
  labels = @groups.labels(found.size)
  var firsts = Map<Size, Size>()
  for i, run in found {
    edit first = firsts.get_or_insert(labels[i], i)
    if run.first().tick < found[first].first().tick { first = i }
  }

  List.filled_by(found.size, run => if @is_linked[run] { firsts[labels[run]] } else { none })
}

// An athlete who slows sharply is sorted into two runs, which have no gate in common. Those begin
// within the time that the track takes at 1 m/s, even after a fall.
//
// Of the runs with the same gates, this returns just the nearest on each side. If every run is
// linked to those, it's linked to the further ones through them.
fn other_parts(run: Run, by_gates: Map<List<Gate>, List<Passing>>, track: Track) -> List<Size> {
  proved require every _, others in by_gates { is_in_time_order(others) }
  claim every gates, others in by_gates {
    every other in others {
      if (every own in run.breaks { not gates.has(own.gate) })
          and (other.tick - run.first().tick).abs() <= 100 * track.centimetres(0, track.finish()) {
        not result.is_empty()
      }
    }
  }

  (began, span) = (run.first().tick, track.centimetres(0, track.finish()) * ticks_per_second / 100)
  var parts = List<Size>()
  for gates, others in by_gates {
    if run.breaks.any(event => gates.has(event.gate)) { continue }
    if between(others, began - span, began - 1).last() is some(other) { parts.push(other.run) }
    if between(others, began, began + span).first() is some(other) { parts.push(other.run) }
  }

  parts
}

// A swinging hand can make a run of its own, beside the body's.
fn alongside(position: Size, run: Run, at_gate: [List<Passing>]) -> List<Size> {
  proved require at_gate.size == max_gates
    and every passings in at_gate { is_in_time_order(passings) }
  claim every own in run.breaks {
    every other in at_gate[own.gate] {
      if other.run != position and (other.tick - own.tick).abs() <= 2500 { not result.is_empty() }
    }
  }

  var others = List<Size>()
  for own in run.breaks {
    for other in between(at_gate[own.gate], own.tick - longest_swing, own.tick + longest_swing) {
      if other.run != position { others.push(other.run) }
    }
  }

  others
}

spec fn marks_swaps(found: [Run], count: Int, is_swapped: [Bool]) -> Bool {
  every i in 0..count {
    every j in 0..i {
      if found[i].led(found[j]) { is_swapped[i] and is_swapped[j] }
    }
  }
}

// Says of each run whether it and another are listed out of order for the first gate that they
// share. That can happen if either's departure is an estimate.
fn find_swapped(found: [Run]) -> List<Bool> {
  claim result.size == found.size
  claim marks_swaps(found, found.size, result)

  // Looking back from a run, there's no need to go past a point before which all had finished.
  var finished_by = List<Int>(), is_swapped = List.filled(found.size, false)
  for i, later in found {
    invariant finished_by.size == i and is_swapped.size == found.size
    invariant every j, tick in finished_by {
      every k in 0..j + 1 { found[k].last().tick <= tick }
    }

    invariant marks_swaps(found, i, is_swapped)

    for j in reverse 0..i {
      invariant is_swapped.size == found.size and marks_swaps(found, i, is_swapped)
      invariant every k in j..i {
        if later.led(found[k]) { is_swapped[i] and is_swapped[k] }
      }

      if finished_by[j] <= later.first().tick { break }
      if later.is_ahead_of(found[j]) {
        is_swapped[i] = true
        is_swapped[j] = true
      }
    }

    finished_by.push(max(finished_by.last() else 0, later.last().tick))
  }

  is_swapped
}
