// Links breaks into trails. A trail is one person's breaks, at two or more gates.
import ./breaks { Break, Gate }
import ./motion { Gait, Motion }
import ./rulings { Rulings }
import ./timeline { Timeline }

pub type Trails {
  pub readonly gait: Gait,
  pub readonly all: List<List<Break>> = [],
  pub readonly taken: Set<Break> = Set(),
}
  // A break is in one trail if it's taken, and otherwise in none.
  claim every given: Break {
    @all.count(trail => trail.has(given)) == if @taken.has(given) { 1 } else { 0 }
  }
  claim every trail in @all { trail.size >= 2 and goes_onward(trail, @gait) }

pub spec fn goes_onward(trail: [Break], gait: Gait) -> Bool {
  every i in 1..trail.size { gait.is_onward(trail[i - 1], trail[i]) }
}

// Trails that pass more gates are taken first, so that a stray break can't steal part of one. A
// confirmed run is taken in the same turn as it would have been found, which settles any tie in the
// running order.
pub fn Trails.find(bodies: [Break], motion: Motion, rulings: Rulings = Rulings.empty()) -> Trails {
  claim result.gait == motion.gait
  claim every given in result.taken { bodies.has(given) }

  timeline = Timeline(bodies.filter(event => not rulings.confirmed.has(event)))
  var trails = Trails { gait: motion.gait }
  for wanted in reverse 2..motion.track.positions.size + 1 {
    for first in bodies {
      if trails.taken.has(first) { continue }
      trail = match rulings.confirmed.get(first) {
        some(run) => copy run.breaks
        none => follow(first, timeline, trails.taken, motion)
      }

      if trail.size >= wanted { trails.add(trail) }
    }
  }

  trails
}

fn Trails.add(edit self, trail: [Break]) {
  proved require trail.size >= 2 and goes_onward(trail, @gait)
  proved require every given in trail { not @taken.has(given) }

  @taken.extend(trail)
  @all.push(trail)
}

// Follows one person from a break, passing over any gate that has no free break that fits. Where
// several fit it takes the earliest, since people in one lane arrive in the order that they left.
fn follow(first: Break, timeline: Timeline, taken: Set<Break>, motion: Motion) -> List<Break> {
  claim goes_onward(result, motion.gait)
  claim every given in result {
    given == first or (timeline.has(given) and not taken.has(given))
  }

  var trail: List<Break> = [first], gate = first.gate + motion.gait.direction
  while 0 <= gate <= motion.track.finish() {
    fitting = motion.within_reach(timeline, trail[trail.size - 1], gate)
      .first_where(next => motion.can_follow(trail, next) and not taken.has(next))
    if fitting is some(next) { trail.push(next) }
    gate += motion.gait.direction
  }

  trail
}
