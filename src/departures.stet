// Says when each run left, and whether the other runs make its turn uncertain.
import graph { UnionFind }
import ./breaks { Gate, Tick, ticks_per_second }
import ./naming { Departure }
import ./runs { Run }
import ./track { Track }

// The limits are written out, and not taken from the code that they check.
pub spec fn may_be_one(run: Run, other: Run, track: Track) -> Bool {
  could_be_parts(run, other, track) or pass_together(run, other)
}

spec fn could_be_parts(run: Run, other: Run, track: Track) -> Bool {
  (run.first().tick - other.first().tick).abs() <= 100 * track.centimetres(0, track.finish())
    and every own in run.breaks {
      every theirs in other.breaks { own.gate != theirs.gate }
    }
}

spec fn pass_together(run: Run, other: Run) -> Bool {
  any own in run.breaks {
    any theirs in other.breaks {
      own.gate == theirs.gate and (own.tick - theirs.tick).abs() <= 2500
    }
  }
}

// The runs have to be in running order.
pub fn of_runs(found: [Run], track: Track) -> List<Departure> {
  (groups, is_swapped) = (find_groups(found, track), find_swapped(found))
  List.filled_by(found.size, index => Departure {
    tick: found[index].departure(track),
    group: groups[index],
    is_swapped: is_swapped[index],
  })
}

// A run's position in the running order, and the tick of its first break.
type Beginning { run: Size, tick: Tick }

// Groups the runs that may be one athlete's, directly or through others. Returns the first to begin
// in each run's group, or none for a run that's in no group.
fn find_groups(found: [Run], track: Track) -> List<Size?> {
  beginnings = List
    .filled_by(found.size, run => Beginning { run, tick: found[run].first().tick })
    .sorted_by(began => began.tick)
  by_gates = beginnings.group_by(began => found[began.run].gates())
  var linked = UnionFind.new(), is_linked = List<Bool>()
  for index, run in found {
    others = other_parts(run, by_gates, track)
    for other in others { _ = linked.union(index, other) }
    is_linked.push(not others.is_empty())
  }

  labels = linked.labels(found.size)
  members = beginnings.group_by(began => labels[began.run])
  List.filled_by(found.size, index => {
    if is_linked[index] { members[labels[index]][0].run } else { none }
  })
}

// An athlete who slows sharply is sorted into two runs, which have no gate in common. Those begin
// within the time that the track takes at 1 m/s, even after a fall.
//
// Of the runs with the same gates, this returns just the nearest on each side. If every run is
// linked to those, it's linked to the further ones through them.
fn other_parts(run: Run, by_gates: Map<List<Gate>, List<Beginning>>, track: Track) -> List<Size> {
  span = track.centimetres(0, track.finish()) * ticks_per_second / 100
  var parts = List<Size>()
  for gates, others in by_gates {
    if run.breaks.any(event => gates.has(event.gate)) { continue }
    next = others.partition_point(other => other.tick < run.first().tick)
    for other in others[max(next - 1, 0)..min(next + 1, others.size)] {
      if (other.tick - run.first().tick).abs() <= span { parts.push(other.run) }
    }
  }

  parts
}

// Says of each run whether it and another are listed out of order for the first gate that they
// share. That can happen if either's departure is an estimate.
fn find_swapped(found: [Run]) -> List<Bool> {
  // Looking back from a run, there's no need to go past a point before which all had finished.
  var finished_by = List<Int>(), is_swapped = List.filled(found.size, false)
  for i, later in found {
    for j in reverse 0..i {
      if finished_by[j] <= later.first().tick { break }
      if later.is_ahead_of(found[j]) {
        is_swapped[i] = true
        is_swapped[j] = true
      }
    }

    finished_by.push(max(finished_by.last() else 0, later.last().tick))
  }

  is_swapped
}
