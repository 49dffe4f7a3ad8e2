// Says when each run left, and whether the other runs make its turn uncertain.
import ./breaks { ticks_per_second }
import ./naming { Departure }
import ./runs { Run }
import ./track { Track }

// The runs have to be in running order.
pub fn of_runs(found: [Run], track: Track) -> List<Departure> {
  is_swapped = find_swapped(found)

  // An athlete who slows sharply is sorted into two runs, which have no gate in common. Those begin
  // within the time that the track takes at 1 m/s, even after a fall.
  span = track.centimetres(0, track.finish()) * ticks_per_second / 100
  by_gates = found.sorted_by(run => run.first().tick).group_by(run => run.gates())
  List.filled_by(found.size, index => {
    run = found[index]
    may_be_part = by_gates.any((gates, others) => {
      next = others.partition_point(other => other.first().tick < run.first().tick - span)
      not run.breaks.any(event => gates.has(event.gate))
        and others.get(next) is some(other)
        and other.first().tick <= run.first().tick + span
    })

    Departure {
      tick: run.departure(track),
      is_separate: not may_be_part,
      is_swapped: is_swapped[index],
    }
  })
}

// Says of each run whether it and another are listed out of order for the first gate that they
// share. That can happen if either's departure is an estimate.
fn find_swapped(found: [Run]) -> List<Bool> {
  // Looking back from a run, there's no need to go past a point before which all had finished.
  var finished_by = List<Int>(), is_swapped = List.filled(found.size, false)
  for i, later in found {
    for j in reverse 0..i {
      if finished_by[j] <= later.first().tick { break }
      if later.is_ahead_of(found[j]) {
        is_swapped[i] = true
        is_swapped[j] = true
      }
    }

    finished_by.push(max(finished_by.last() else 0, later.last().tick))
  }

  is_swapped
}
