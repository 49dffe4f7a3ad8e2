// Finds the runs that could have been matched another way.
//
// That's so if a run has a rival, which is a break that it could have used and didn't. It's also so
// if one of the run's own breaks could be someone else's.
import ./breaks { Break }
import ./hands
import ./motion { Motion }
import ./rulings { Rulings }
import ./runs { Run }
import ./sorting { Discard, Reason, Sorting }
import ./timeline { Timeline }
import ./track { Metres, Speeds, Track, sprint_speeds }

// From this far past the start line, a sprinter is no longer slow through the beam.
const shortest_run_up: Metres = 5

// 0.4 s. A standing start takes at least this much longer than top speed would.
const least_start_cost = 4000

// 150 ms, which is a body of 30 cm at the 2 m/s of someone who has just set off.
const longest_start = 1500

// Says of each run whether it could have been matched another way. A confirmed run couldn't.
pub fn contested(
  sorted: Sorting,
  track: Track,
  speeds: Speeds,
  rulings: Rulings = Rulings.empty(),
) -> List<Bool> {
  claim result.size == sorted.runs.size
  claim every index, run in sorted.runs {
    if rulings.confirmed.has(run.first()) { not result[index] }
  }

  claim every index, run in sorted.runs {
    every discard in sorted.discards {
      if discard.reason is :stray
          and not rulings.confirms(run)
          and makes_another_run(run, discard.event, Motion.sprint(track, speeds)) {
        result[index]
      }
    }
  }

  // Confirmed runs are left out here. They want no other break, and have none to give up.
  open = List
    .filled_by(sorted.runs.size, index => Size(index))
    .filter(index => not rulings.confirms(sorted.runs[index]))
  field = Field(sorted, open, track, speeds)

  var is_contested = field.find_rivalries(sorted.runs, open)
  for done, index in open {
    invariant every i, is_marked in is_contested {
      if is_marked { open.has(i) }
    }

    invariant every i in open[..done] {
      if field.makes_a_run_with_a_stray(sorted.runs[i]) { is_contested[i] }
    }

    if not is_contested[index] and field.may_have_anothers_break(sorted.runs[index]) {
      is_contested[index] = true
    }
  }

  is_contested
}

// What a break was taken for. A number is a position in one of a Sorting's lists.
type Owner = run(Size) | walk(Size) | hand | stray

// The session's breaks, arranged for the searches below. Only one that has an owner can be
// contested, but any of the bodies can have a hand beside it.
type Field {
  sprinting: Motion,
  walking: Motion,
  walks: [List<Break>],
  owners: Map<Break, Owner>,
  bodies: Timeline,
  strays: Timeline,
  called_hands: Timeline,
}

// `open` has the positions of the runs that can be contested.
fn Field.new(sorted: Sorting, open: [Size], track: Track, speeds: Speeds) -> Field {
  Field {
    sprinting: Motion.sprint(track, speeds),
    walking: Motion.walk_back(track),
    walks: sorted.walks,
    owners: owners_in(sorted, open),
    bodies: bodies_in(sorted),
    strays: discarded_as(:stray, sorted.discards),
    called_hands: discarded_as(:hand, sorted.discards),
  }
}

fn owners_in(sorted: Sorting, open: [Size]) -> Map<Break, Owner> {
  claim every _, owner in result {
    if owner is :run(index) { open.has(index) }
  }

  var owners = Map<Break, Owner>()
  for index in open {
    for event in sorted.runs[index].breaks { owners[event] = :run(index) }
  }

  for index, walk in sorted.walks {
    for event in walk { owners[event] = :walk(index) }
  }

  for discard in sorted.discards {
    match discard.reason {
      :hand => owners[discard.event] = :hand
      :stray => owners[discard.event] = :stray
      :walking_back | :dropped => {}
    }
  }

  owners
}

// This includes the longer hands, since a sprinter who passes beside a walker is taken for one.
fn bodies_in(sorted: Sorting) -> Timeline {
  discarded = sorted.discards.filter(discard => {
    discard.reason is not :dropped and hands.could_be_body(discard.event)
  })

  bodies = sorted.runs.flat_map(run => run.breaks) + discarded.map(discard => discard.event)
  Timeline(bodies.sorted_by(event => event.tick))
}

fn discarded_as(reason: Reason, discards: [Discard]) -> Timeline {
  claim result.is_ordered()
  claim every discard in discards {
    if discard.reason == reason { result.has(discard.event) }
  }

  events = discards.filter(discard => discard.reason == reason).map(discard => discard.event)
  Timeline(events.sorted_by(event => event.tick))
}

// Says of each run whether it has a rival, or holds a break that's another run's rival.
fn Field.find_rivalries(self, found: [Run], open: [Size]) -> List<Bool> {
  proved require every _, owner in @owners {
    if owner is :run(index) { open.has(index) }
  }

  claim result.size == found.size
  claim every index, is_contested in result {
    if is_contested { open.has(index) }
  }

  var is_contested = List.filled(found.size, false)
  for index in open {
    run = found[index]
    for other in @alternatives_to(run) {
      owner = @owners.get(other) else continue
      if is_rival(other, owner, run, @sprinting.track) { is_contested[index] = true }
      if owner is :run(holder) { is_contested[holder] = true }
    }
  }

  is_contested
}

// Returns the other breaks that the run could have begun with, or gone on to. What the run did
// next isn't held against one of those, since two runs can swap endings where one overtakes.
fn Field.alternatives_to(self, run: Run) -> List<Break> {
  var others = List<Break>()
  for gate in 0..@sprinting.track.positions.size {
    so_far = run.breaks.filter(event => event.gate < gate)
    fitting = if so_far.last() is some(last) {
      @sprinting.within_reach(@bodies, last, gate)
        .filter(other => @sprinting.can_follow(so_far, other))
    } else {
      next = run.breaks.first_where(event => event.gate > gate) else panic("a run passes two gates")
      @sprinting.within_reach(@bodies, next, gate)
        .filter(other => @sprinting.could_use(run.breaks, other))
    }

    others.append(fitting.filter(other => not run.breaks.has(other)))
  }

  others
}

// Returns whether a break that fits the run could be its sprinter's, despite what it was taken for.
fn is_rival(other: Break, owner: Owner, run: Run, track: Track) -> Bool {
  match owner {
    :run(_) | :stray => true
    :hand => run.at(other.gate) is some(own) and could_replace(other, own, run, track)

    // A walker who steps aside early can be given a sprinter's start. For a longer break, the
    // walker would need the run's in exchange, which `fits_a_walk` tries.
    :walk(_) => other.duration <= longest_start
  }
}

// Returns whether a hand that fits the run could be the sprinter, and `own` a bystander.
fn could_replace(hand: Break, own: Break, run: Run, track: Track) -> Bool {
  if not hands.is_much_briefer(hand, own) { return true }
  neighbour = run.breaks.last_where(event => event.gate < own.gate) else run.breaks[1]
  hands.is_deep_as_body(hand, neighbour, track) and not is_starters_hand(hand, run, track)
}

// A hand at a standing start lasts as long as a body at full speed, so it's known by its place.
fn is_starters_hand(hand: Break, run: Run, track: Track) -> Bool {
  (first, second) = (run.breaks[0], run.breaks[1])
  (fewest, _) = track.travel_ticks(first.gate, second.gate, sprint_speeds)
  hand.gate == first.gate
    and track.positions[first.gate] < shortest_run_up
    and second.tick - first.tick >= fewest + least_start_cost
    and (hand.tick - first.tick).abs() <= hands.longest_swing
}

// Returns whether one of the run's breaks could be a hand, a walker's, or part of a run that wasn't
// found.
fn Field.may_have_anothers_break(self, run: Run) -> Bool {
  proved require @strays.is_ordered()
  claim if @makes_a_run_with_a_stray(run) { result }

  run.breaks.any(own => hands.is_beside_longer(own, @bodies) or @fits_a_walk(own))
    or fits_a_stray(run, @strays, @sprinting)
    or fits_a_hand(run, @called_hands, @sprinting)
}

// Returns whether a run's break would also fit one of the walks, or make a new one with a stray
// break at the next gate.
fn Field.fits_a_walk(self, own: Break) -> Bool {
  motion.is_walkers_length(own) and any gate in 0..@walking.track.positions.size {
    @walking.within_reach(@bodies, own, gate).any(other => @could_walk_with(own, other))
  }
}

fn Field.could_walk_with(self, own: Break, other: Break) -> Bool {
  // No walk has a briefer break, and testing for that is quicker than finding its owner.
  if not motion.is_walkers_length(other) { return false }
  match @owners.get(other) {
    some(:walk(walk)) => @walking.could_use(@walks[walk], own)
    some(:stray) => (other.gate - own.gate).abs() == 1 and @walking.could_use([other], own)
    some(:run(_) | :hand) | none => false
  }
}

// Returns whether one of the run's breaks would make a run of two gates with `other`.
pub spec fn makes_another_run(run: Run, other: Break, sprinting: Motion) -> Bool {
  other.gate < sprinting.track.positions.size and any own in run.breaks {
    own.gate < sprinting.track.positions.size and sprinting.links(own, other)
  }
}

spec fn Field.makes_a_run_with_a_stray(self, run: Run) -> Bool {
  any stray: Break {
    @strays.has(stray) and makes_another_run(run, stray, @sprinting)
  }
}

// A stray can make a run with one of this run's breaks, and yet not fit the others.
fn fits_a_stray(run: Run, strays: Timeline, sprinting: Motion) -> Bool {
  proved require strays.is_ordered()
  claim every stray: Break {
    if strays.has(stray) and makes_another_run(run, stray, sprinting) { result }
  }

  for own in run.breaks {
    for gate in 0..sprinting.track.positions.size {
      nearby = sprinting.within_reach(strays, own, gate)
      if nearby.any(stray => sprinting.links(own, stray)) { return true }
    }
  }

  false
}

// So can a body that was called a hand. But every walker swings their hands, so this only looks at
// the gates that the run missed. A hand there that fits the whole run would just fill the blank.
fn fits_a_hand(run: Run, called_hands: Timeline, sprinting: Motion) -> Bool {
  any gate in 0..sprinting.track.positions.size {
    run.at(gate) is none and run.breaks.any(own => {
      sprinting.within_reach(called_hands, own, gate).any(hand => {
        hands.could_be_body(hand)
          and sprinting.links(own, hand)
          and hands.is_deep_as_body(hand, own, sprinting.track)
          and not sprinting.could_use(run.breaks, hand)
      })
    })
  }
}
