// Finds the runs that could have been matched another way.
import ./breaks { Break }
import ./motion { Motion }
import ./runs { Run }
import ./sorting { Sorting }
import ./timeline { Timeline }
import ./track { Speeds, Track }

// Each holds a position in one of a Sorting's lists.
type Owner = run(Size) | walk(Size)

fn owners_in(sorted: Sorting) -> Map<Break, Owner> {
  var owners = Map<Break, Owner>()
  for index, run in sorted.runs {
    for event in run.breaks { owners[event] = :run(index) }
  }

  for index, walk in sorted.walks {
    for event in walk { owners[event] = :walk(index) }
  }

  owners
}

fn bodies_in(sorted: Sorting) -> Timeline {
  discarded = sorted.discards.filter(discard => discard.reason is not :hand)
  bodies = sorted.runs.flat_map(run => run.breaks) + discarded.map(discard => discard.event)
  Timeline(bodies.sorted_by(event => event.tick))
}

// Returns the other breaks that could replace one of the run's own, or fill one of its blanks.
fn rivals_of(run: Run, bodies: Timeline, sprinting: Motion) -> List<Break> {
  var rivals = List<Break>()
  for gate in 0..sprinting.track.positions.size {
    neighbour = run.breaks.last_where(event => event.gate < gate)
      else run.breaks.first_where(event => event.gate > gate)
      else panic("a run passes two gates")
    for other in sprinting.within_reach(bodies, neighbour, gate) {
      if not run.breaks.has(other) and sprinting.could_use(run.breaks, other) { rivals.push(other) }
    }
  }

  rivals
}

// Says of each run whether it has a rival, or holds a break that's another run's rival. A walker's
// break only counts if the walker could have made the run's break in exchange.
pub fn contested(sorted: Sorting, track: Track, speeds: Speeds) -> List<Bool> {
  (sprinting, walking) = (Motion.sprint(track, speeds), Motion.walk_back(track))
  (owners, bodies) = (owners_in(sorted), bodies_in(sorted))
  var is_contested = List.filled(sorted.runs.size, false)
  for index, run in sorted.runs {
    for rival in rivals_of(run, bodies, sprinting) {
      owner = owners.get(rival)
      if owner is some(:walk(walk)) {
        own = run.breaks.first_where(event => event.gate == rival.gate) else continue
        if not walking.could_use(sorted.walks[walk], own) { continue }
      }

      is_contested[index] = true
      if owner is some(:run(other)) { is_contested[other] = true }
    }
  }

  is_contested
}
