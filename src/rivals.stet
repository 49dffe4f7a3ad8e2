// Finds the runs that could have been matched another way.
import ./breaks { Break }
import ./hands
import ./motion { Motion }
import ./rulings { Rulings }
import ./runs { Run }
import ./sorting { Discard, Reason, Sorting }
import ./timeline { Timeline }
import ./track { Metres, Speeds, Track, sprint_speeds }

// From this far past the start line, a sprinter is no longer slow through the beam.
const run_up: Metres = 5

// 0.4 s. A standing start takes at least this much longer than top speed would.
const least_start_cost = 4000

// 150 ms, which is a body of 30 cm at the 2 m/s of someone who has just set off.
const longest_start = 1500

// A number is a position in one of a Sorting's lists. A stray break has no owner.
type Owner = run(Size) | walk(Size) | hand

fn owners_in(sorted: Sorting) -> Map<Break, Owner> {
  var owners = Map<Break, Owner>()
  for index, run in sorted.runs {
    for event in run.breaks { owners[event] = :run(index) }
  }

  for index, walk in sorted.walks {
    for event in walk { owners[event] = :walk(index) }
  }

  for discard in sorted.discards {
    if discard.reason is :hand { owners[discard.event] = :hand }
  }

  owners
}

// This includes the longer hands, since a sprinter who passes beside a walker is taken for one.
fn bodies_in(sorted: Sorting) -> Timeline {
  discarded = sorted.discards.filter(discard => {
    discard.reason is not :dropped and hands.could_be_body(discard.event)
  })

  bodies = sorted.runs.flat_map(run => run.breaks) + discarded.map(discard => discard.event)
  Timeline(bodies.sorted_by(event => event.tick))
}

// Returns the other breaks that the run could have begun with, or gone on to. What the run did
// next isn't held against one of those, since two runs can swap endings where one overtakes.
fn rivals_of(run: Run, bodies: Timeline, sprinting: Motion) -> List<Break> {
  var rivals = List<Break>()
  for gate in 0..sprinting.track.positions.size {
    so_far = run.breaks.filter(event => event.gate < gate)
    fitting = if so_far.last() is some(last) {
      sprinting.within_reach(bodies, last, gate)
        .filter(other => sprinting.can_follow(so_far, other))
    } else {
      next = run.breaks.first_where(event => event.gate > gate) else panic("a run passes two gates")
      sprinting.within_reach(bodies, next, gate)
        .filter(other => sprinting.could_use(run.breaks, other))
    }

    rivals.append(fitting.filter(other => not run.breaks.has(other)))
  }

  rivals
}

// Returns whether a run's break would also fit one of the walks, or make a new one with a stray
// break at the next gate.
fn fits_a_walk(
  own: Break,
  walks: [List<Break>],
  owners: Map<Break, Owner>,
  bodies: Timeline,
  walking: Motion,
) -> Bool {
  any gate in 0..walking.track.positions.size {
    walking.within_reach(bodies, own, gate).any(other => match owners.get(other) {
      some(:walk(walk)) => walking.could_use(walks[walk], own)
      some(:run(_) | :hand) => false
      none => (gate - own.gate).abs() == 1 and walking.could_use([other], own)
    })
  }
}

// A hand at a standing start lasts as long as a body at full speed, so it's known by its place.
fn is_starters_hand(hand: Break, run: Run, track: Track) -> Bool {
  (first, second) = (run.breaks[0], run.breaks[1])
  (fewest, _) = track.travel_ticks(first.gate, second.gate, sprint_speeds)
  hand.gate == first.gate
    and track.positions[first.gate] < run_up
    and second.tick - first.tick >= fewest + least_start_cost
    and (hand.tick - first.tick).abs() <= hands.longest_swing
}

// Returns whether a hand that fits the run could be the sprinter, and `own` a bystander.
fn could_replace(hand: Break, own: Break, run: Run, track: Track) -> Bool {
  if not hands.is_much_briefer(hand, own) { return true }
  neighbour = run.breaks.last_where(event => event.gate < own.gate) else run.breaks[1]
  hands.is_deep_as_body(hand, neighbour, track) and not is_starters_hand(hand, run, track)
}

// Returns whether one of the run's breaks would make a run of two gates with `other`.
pub spec fn makes_another_run(run: Run, other: Break, sprinting: Motion) -> Bool {
  other.gate < sprinting.track.positions.size and any own in run.breaks {
    own.gate < sprinting.track.positions.size and sprinting.links(own, other)
  }
}

fn discarded_as(reason: Reason, discards: [Discard]) -> Timeline {
  claim result.is_ordered()
  claim every discard in discards {
    if discard.reason == reason { result.has(discard.event) }
  }

  events = discards.filter(discard => discard.reason == reason).map(discard => discard.event)
  Timeline(events.sorted_by(event => event.tick))
}

// A stray can make a run with one of this run's breaks, and yet not fit the others.
fn fits_a_stray(run: Run, strays: Timeline, sprinting: Motion) -> Bool {
  proved require strays.is_ordered()
  claim every stray: Break {
    if strays.has(stray) and makes_another_run(run, stray, sprinting) { result }
  }

  for own in run.breaks {
    for gate in 0..sprinting.track.positions.size {
      nearby = sprinting.within_reach(strays, own, gate)
      if nearby.any(stray => sprinting.links(own, stray)) { return true }
    }
  }

  false
}

// So can a body that was called a hand. But every walker swings their hands, so this only looks at
// the gates that the run missed. A hand there that fits the whole run would just fill the blank.
fn fits_a_hand(run: Run, called_hands: Timeline, sprinting: Motion) -> Bool {
  any gate in 0..sprinting.track.positions.size {
    run.at(gate) is none and run.breaks.any(own => {
      sprinting.within_reach(called_hands, own, gate).any(hand => {
        hands.could_be_body(hand)
          and sprinting.links(own, hand)
          and hands.is_deep_as_body(hand, own, sprinting.track)
          and not sprinting.could_use(run.breaks, hand)
      })
    })
  }
}

// Says of each run whether it has a rival, or holds a break that could be a hand, or that fits a
// walk or one of the other runs.
fn with_rivals(sorted: Sorting, track: Track, speeds: Speeds, rulings: Rulings) -> List<Bool> {
  (sprinting, walking) = (Motion.sprint(track, speeds), Motion.walk_back(track))
  (owners, bodies) = (owners_in(sorted), bodies_in(sorted))
  var is_contested = sorted.runs.map(run => {
    run.breaks.any(own => {
      hands.is_beside_longer(own, bodies)
        or (motion.is_walkers_length(own)
          and fits_a_walk(own, sorted.walks, owners, bodies, walking))
    })
  })

  for index, run in sorted.runs {
    // A confirmed run wants no other run's break, and has none to give up.
    if rulings.confirms(run) { continue }
    for rival in rivals_of(run, bodies, sprinting) {
      if rulings.confirmed.has(rival) { continue }
      match owners.get(rival) {
        none => is_contested[index] = true
        some(:run(other)) => {
          is_contested[index] = true
          is_contested[other] = true
        }
        some(:hand) => {
          own = run.at(rival.gate) else continue
          if could_replace(rival, own, run, track) { is_contested[index] = true }
        }

        // A walker who steps aside early can be given a sprinter's start. For a longer break, the
        // walker would need the run's in exchange, which was tried above.
        some(:walk(_)) => if rival.duration <= longest_start { is_contested[index] = true }
      }
    }
  }

  is_contested
}

// Says of each run whether it could have been matched another way. A confirmed run couldn't.
pub fn contested(
  sorted: Sorting,
  track: Track,
  speeds: Speeds,
  rulings: Rulings = Rulings.empty(),
) -> List<Bool> {
  claim result.size == sorted.runs.size
  claim every index, run in sorted.runs {
    if rulings.confirmed.has(run.first()) { not result[index] }
  }

  claim every index, run in sorted.runs {
    every discard in sorted.discards {
      if discard.reason is :stray
          and not rulings.confirms(run)
          and makes_another_run(run, discard.event, Motion.sprint(track, speeds)) {
        result[index]
      }
    }
  }

  sprinting = Motion.sprint(track, speeds)
  has_rival = with_rivals(sorted, track, speeds, rulings)
  strays = discarded_as(:stray, sorted.discards)
  called_hands = discarded_as(:hand, sorted.discards)
  List.filled_by(sorted.runs.size, index => {
    run = sorted.runs[index]
    if rulings.confirms(run) { return false }
    has_rival[index]
      or fits_a_stray(run, strays, sprinting)
      or fits_a_hand(run, called_hands, sprinting)
  })
}
