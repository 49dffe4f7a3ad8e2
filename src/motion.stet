// Says whether a series of breaks could be one person moving along the track.
import ./breaks { Break, Gate, ticks_per_second }
import ./timeline { Timeline }
import ./track { Speeds, Track }

// A section's speed, divided by that of the section before, has to be between the two ratios.
pub table Gait | direction: Int | lowest_ratio: F64 | highest_ratio: F64 {
  sprint       | 1              | 0.6               | 3.0
  walk_back    | -1             | 0.75              | 1.33
}

// From a stroll to an easy jog.
const walk_speeds = Speeds { slowest: 0.5, fastest: 3 }

// 80 ms. Past the start, even a slow sprinter is through the beam sooner.
const shortest_walker = 800

// In metres, with a lean and an arm.
const deepest_body = 0.7

pub data Motion { track: Track, gait: Gait, speeds: Speeds }

pub fn Motion.sprint(track: Track, speeds: Speeds) -> Motion {
  Motion { track, gait: :sprint, speeds }
}

pub fn Motion.walk_back(track: Track) -> Motion {
  Motion { track, gait: :walk_back, speeds: walk_speeds }
}

// Returns whether `to` is both later than `from` and further along.
pub fn Gait.is_onward(self, from: Break, to: Break) -> Bool {
  from.tick < to.tick and (to.gate - from.gate).sign() == @direction
}

// Successive sprinters also break gates in falling order, but only a walker's breaks are long and
// alike.
fn are_one_walkers(first: Break, second: Break) -> Bool {
  shorter = min(first.duration, second.duration)
  shorter >= shortest_walker and 2 * max(first.duration, second.duration) <= 3 * shorter
}

fn Motion.allows_section(self, from: Break, to: Break) -> Bool {
  if not @gait.is_onward(from, to) { return false }
  if @gait is :walk_back and not are_one_walkers(from, to) { return false }
  (fewest, most) = @track.travel_ticks(from.gate, to.gate, @speeds)

  // Only the arriving body is measured, since a sprinter is slow through the first beam.
  depth = @track.speed(from, to) * F64(to.duration) / F64(ticks_per_second)
  fewest <= to.tick - from.tick <= most and depth <= deepest_body
}

// Returns whether whoever made the breaks in `trail` could have made `next` after them.
pub fn Motion.can_follow(self, trail: [Break], next: Break) -> Bool {
  claim if result and trail.last() is some(last) { @gait.is_onward(last, next) }

  last = trail.last() else return true
  if not @allows_section(last, next) { return false }
  previous = trail.get(trail.size - 2) else return true
  ratio = @track.speed(last, next) / @track.speed(previous, last)
  @gait.lowest_ratio <= ratio <= @gait.highest_ratio
}

// Returns whether the trail would still be plausible with `other` as its break at that gate.
pub fn Motion.could_use(self, trail: [Break], other: Break) -> Bool {
  var changed = trail.filter(event => event.gate != other.gate)
  changed.insert(changed.partition_point(event => event.tick < other.tick), other)
  every i in 1..changed.size { @can_follow(changed[..i], changed[i]) }
}

// Returns the breaks at `gate` that are a plausible time from `known`: after it if the gate is
// further along, and otherwise before it.
pub fn Motion.within_reach(self, timeline: Timeline, known: Break, gate: Gate) -> [Break] {
  claim every found in result { timeline.has(found) }

  (fewest, most) = @track.travel_ticks(known.gate, gate, @speeds)
  if (gate - known.gate).sign() == @gait.direction {
    timeline.between(gate, known.tick + fewest, known.tick + most)
  } else {
    timeline.between(gate, known.tick - most, known.tick - fewest)
  }
}
