// Sorts a session's breaks into runs and discards.
import ./breaks { Break }
import ./hands
import ./motion { Motion }
import ./rulings { Rulings }
import ./runs { Run }
import ./timeline { Timeline }
import ./track { Speeds, Track }
import ./trails { Trails }

pub table Reason | description: Str {
  hand           | "hand"
  walking_back   | "walking back"
  stray          | "fits no run"
  dropped        | "dropped by the coach"
}

pub data Discard { event: Break, reason: Reason }

// The runs are in the order that they passed the first gate, and the discards in order of time.
pub data Sorting { runs: List<Run>, walks: List<List<Break>>, discards: List<Discard> }

// The breaks have to be in order of time.
pub fn sort(
  given: [Break],
  track: Track,
  speeds: Speeds,
  rulings: Rulings = Rulings.empty(),
) -> Sorting {
  require every event in given { event.gate <= track.finish() }
  proved require every event, _ in rulings.confirmed { given.has(event) }

  // No beam break belongs to two runs.
  claim every event: Break { result.runs.count(run => run.breaks.has(event)) <= 1 }

  // No run has a break that the gates didn't record.
  claim every run in result.runs {
    every event in run.breaks { given.has(event) }
  }

  // Every break is in a run or is discarded, and never both.
  claim every event in given {
    result.runs.any(run => run.breaks.has(event))
      != result.discards.any(discard => discard.event == event)
  }

  // The discards are just the breaks that are in no run, in the order that they were given.
  claim result.discards.map(discard => discard.event)
    == given.filter(event => not result.runs.any(run => run.breaks.has(event)))

  // So none is made up, and none is listed twice.
  claim every discard in result.discards { given.has(discard.event) }
  claim if breaks.are_as_recorded(given) {
    every event: Break {
      result.discards.count(discard => discard.event == event) <= 1
    }
  }

  // A dropped break is in no run, and only such a break is listed as dropped.
  claim every run in result.runs {
    every event in run.breaks { not rulings.dropped.has(event) }
  }

  claim every discard in result.discards {
    (discard.reason is :dropped) == rulings.dropped.has(discard.event)
  }

  // A confirmed run has exactly its breaks.
  claim every _, run in rulings.confirmed { result.runs.has(run) }
  claim every run in result.runs {
    if rulings.confirmed.get(run.first()) is some(confirmed) { run == confirmed }
  }

  kept = given.filter(event => not rulings.dropped.has(event))
  timeline = Timeline(kept)
  unruled = kept.filter(event => not rulings.confirmed.has(event))
  var hand_breaks = Set.of(unruled.filter(event => hands.is_hand(event, timeline)))
  bodies = unruled.filter(event => not hand_breaks.has(event))

  // Walkers go first, so that one who crosses the start line isn't taken for a run's start.
  sprinting = Motion.sprint(track, speeds)
  walks = Trails.find(open_to_walkers(bodies, sprinting), Motion.walk_back(track))
  for walk in walks.all {
    hand_breaks.extend(hands.at_end_of_walk(walk, timeline, track))
  }

  others = kept.filter(event => {
    rulings.confirmed.has(event) or not (walks.taken.has(event) or hand_breaks.has(event))
  })

  sprints = Trails.find(others, sprinting, rulings)

  // Without this step, the proof that runs have only recorded breaks needs a long search.
  prove every event in sprints.taken { given.has(event) and not rulings.dropped.has(event) }

  discards = discard_rest(given, sprints.taken, rulings.dropped, hand_breaks, walks.taken)
  Sorting { runs: in_running_order(sprints, track), walks: walks.all, discards }
}

// With only two gates, a run that lost its start to a walk would vanish, and shift every later
// name. So there a walk can't have a break that's the only possible start for some finish.
fn open_to_walkers(bodies: [Break], sprinting: Motion) -> List<Break> {
  if sprinting.track.positions.size > 2 { return bodies }
  timeline = Timeline(bodies)
  var needed = Set<Break>()
  for finish in bodies.filter(event => event.gate == 1 and not motion.is_walkers_length(event)) {
    if sprinting.within_reach(timeline, finish, 0) is [start] { needed.add(start) }
  }

  bodies.filter(event => not needed.has(event))
}

fn in_running_order(sprints: Trails, track: Track) -> List<Run> {
  proved require sprints.gait is :sprint
  claim every event: Break {
    result.count(run => run.breaks.has(event)) == if sprints.taken.has(event) { 1 } else { 0 }
  }

  claim every run in result {
    every event in run.breaks { sprints.taken.has(event) }
  }

  claim every trail in sprints.all { result.any(run => run.breaks == trail) }

  var found = List<Run>()
  for done, trail in sprints.all {
    invariant every event: Break {
      found.count(run => run.breaks.has(event))
        == sprints.all[..done].count(other => other.has(event))
    }

    found.push(Run(trail))
  }

  found.sort_by(run => run.departure(track))
  found
}

fn discard_rest(
  given: [Break],
  in_runs: Set<Break>,
  dropped: Set<Break>,
  hand_breaks: Set<Break>,
  in_walks: Set<Break>,
) -> List<Discard> {
  claim result.map(discard => discard.event) == given.filter(event => not in_runs.has(event))
  claim every event in given {
    result.any(discard => discard.event == event) != in_runs.has(event)
  }

  claim every discard in result { (discard.reason is :dropped) == dropped.has(discard.event) }
  claim every event: Break {
    result.count(discard => discard.event == event) <= given.count(other => other == event)
  }

  given.filter(event => not in_runs.has(event)).map(event => {
    reason = reason_for(dropped.has(event), hand_breaks.has(event), in_walks.has(event))
    Discard { event, reason }
  })
}

table reason_for(is_dropped: Bool, is_hand: Bool, is_in_walk: Bool) -> Reason {
  true  | _     | _     => :dropped
  false | true  | _     => :hand
  false | false | true  => :walking_back
  false | false | false => :stray
}
