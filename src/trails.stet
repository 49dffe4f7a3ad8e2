// Links breaks into trails. A trail is one person's breaks, at two or more gates.
import ./breaks { Break, Gate }
import ./motion { Gait, Motion }
import ./rulings { Rulings }
import ./timeline { Timeline }

pub type Trails {
  pub readonly gait: Gait,
  pub readonly all: List<List<Break>> = [],
  pub readonly taken: Set<Break> = Set(),
}
  // A break is in one trail if it's taken, and otherwise in none.
  claim every given: Break {
    @all.count(trail => trail.has(given)) == if @taken.has(given) { 1 } else { 0 }
  }
  claim every trail in @all { trail.size >= 2 and goes_onward(trail, @gait) }

pub spec fn goes_onward(trail: [Break], gait: Gait) -> Bool {
  every i in 1..trail.size { gait.is_onward(trail[i - 1], trail[i]) }
}

// Trails that pass more gates are taken first, so that a stray break can't steal part of one. A
// confirmed run is taken in the same turn as it would have been found, which settles any tie in the
// running order.
pub fn Trails.find(bodies: [Break], motion: Motion, rulings: Rulings = Rulings.empty()) -> Trails {
  proved require every event, _ in rulings.confirmed {
    motion.gait is :sprint and bodies.has(event)
  }

  claim result.gait == motion.gait
  claim every _, run in rulings.confirmed { result.all.has(run.breaks) }
  claim every given in result.taken { bodies.has(given) }

  timeline = Timeline(bodies.filter(event => not rulings.confirmed.has(event)))
  var trails = Trails { gait: motion.gait }
  for wanted in reverse 2..motion.track.positions.size + 1 {
    invariant trails.gait == motion.gait
    invariant every given in trails.taken { bodies.has(given) }
    invariant trails.keeps_whole(rulings)
    invariant if wanted <= 2 {
      every given, _ in rulings.confirmed { trails.taken.has(given) }
    }

    for done, first in bodies {
      invariant trails.gait == motion.gait
      invariant every given in trails.taken { bodies.has(given) }
      invariant trails.keeps_whole(rulings)
      invariant every given in bodies[..done] {
        if wanted == 2 and rulings.confirmed.has(given) { trails.taken.has(given) }
      }

      if trails.taken.has(first) { continue }
      trail = trails.trail_from(first, timeline, motion, rulings)
      prove every given in trail { bodies.has(given) }
      if trail.size >= wanted {
        spec before = trails
        trails.add(trail)
        proof stays_whole(before, trails, trail, rulings)
      }
    }
  }

  trails
}

// A confirmed break is only ever taken with its whole run.
spec fn Trails.keeps_whole(self, rulings: Rulings) -> Bool {
  every given, run in rulings.confirmed {
    if @taken.has(given) {
      @all.has(run.breaks) and every other in run.breaks { @taken.has(other) }
    }
  }
}

proof fn stays_whole(before: Trails, after: Trails, trail: [Break], rulings: Rulings) {
  require before.keeps_whole(rulings)
  require after.all == before.all + [trail]
  require every given: Break {
    after.taken.has(given) == (before.taken.has(given) or trail.has(given))
  }

  require splits_no_run(trail, rulings)
  claim after.keeps_whole(rulings)
}

spec fn splits_no_run(trail: [Break], rulings: Rulings) -> Bool {
  every given in trail {
    if rulings.confirmed.get(given) is some(run) { run.breaks == trail }
  }
}

fn Trails.trail_from(
  self,
  first: Break,
  timeline: Timeline,
  motion: Motion,
  rulings: Rulings,
) -> List<Break> {
  proved require not @taken.has(first) and @keeps_whole(rulings)
  proved require every given, _ in rulings.confirmed {
    motion.gait is :sprint and not timeline.has(given)
  }

  claim goes_onward(result, motion.gait) and splits_no_run(result, rulings)
  claim every given in result { not @taken.has(given) }
  claim every given in result {
    given == first or timeline.has(given) or rulings.confirmed.has(given)
  }

  claim if rulings.confirmed.has(first) { result.size >= 2 and result.has(first) }

  run = rulings.confirmed.get(first) else return follow(first, timeline, @taken, motion)
  run.breaks
}

fn Trails.add(edit self, trail: [Break]) {
  proved require trail.size >= 2 and goes_onward(trail, @gait)
  proved require every given in trail { not @taken.has(given) }
  claim @gait == old @gait and @all == old @all + [trail]
  claim every given: Break {
    @taken.has(given) == ((old @taken).has(given) or trail.has(given))
  }

  @taken.extend(trail)
  @all.push(trail)
}

// Follows one person from a break, passing over any gate that has no free break that fits. Where
// several fit it takes the earliest, since people in one lane arrive in the order that they left.
fn follow(first: Break, timeline: Timeline, taken: Set<Break>, motion: Motion) -> List<Break> {
  claim goes_onward(result, motion.gait)
  claim every given in result {
    given == first or (timeline.has(given) and not taken.has(given))
  }

  var trail: List<Break> = [first], gate = first.gate + motion.gait.direction
  while 0 <= gate <= motion.track.finish() {
    fitting = motion.within_reach(timeline, trail[trail.size - 1], gate)
      .first_where(next => motion.can_follow(trail, next) and not taken.has(next))
    if fitting is some(next) { trail.push(next) }
    gate += motion.gait.direction
  }

  trail
}
