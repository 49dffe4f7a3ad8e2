// Says whether a series of breaks could be one person moving along the track.
import ./breaks { Break, Gate, ticks_per_second }
import ./timeline { Timeline }
import ./track { Speeds, Track }

// A section's speed, divided by that of the section before, has to be between the two ratios.
pub table Gait | direction: Int | lowest_ratio: F64 | highest_ratio: F64 {
  sprint       | 1              | 0.6               | 3.0
  walk_back    | -1             | 0.75              | 1.33
}

// From a stroll to an easy jog.
const walk_speeds = Speeds { slowest: 0.5, fastest: 3 }

// 80 ms. Past the start, all but the slowest sprinters are through the beam sooner.
const shortest_walker = 800

// How deep a body can be at the beam's height, in metres.
const slim_depth = 0.15
const upright_depth = 0.35
const leaning_depth = 0.7

pub data Motion { track: Track, gait: Gait, speeds: Speeds }

pub fn Motion.sprint(track: Track, speeds: Speeds) -> Motion {
  Motion { track, gait: :sprint, speeds }
}

pub fn Motion.walk_back(track: Track) -> Motion {
  Motion { track, gait: :walk_back, speeds: walk_speeds }
}

// Returns whether `to` is both later than `from` and further along.
pub fn Gait.is_onward(self, from: Break, to: Break) -> Bool {
  from.tick < to.tick and (to.gate - from.gate).sign() == @direction
}

pub fn is_walkers_length(event: Break) -> Bool { event.duration >= shortest_walker }

// Returns how deep something was, in metres, if it made this break at this speed.
pub fn depth(event: Break, speed: F64) -> F64 {
  speed * F64(event.duration) / F64(ticks_per_second)
}

// Successive sprinters also break gates in falling order, but only a walker's breaks are long and
// alike.
fn looks_like_walker(from: Break, to: Break, speed: F64) -> Bool {
  (shorter, longer) = if from.duration < to.duration { (from, to) } else { (to, from) }
  is_walkers_length(shorter)
    and 2 * longer.duration <= 3 * shorter.duration
    and depth(shorter, speed) >= slim_depth
    and depth(longer, speed) <= leaning_depth
}

// Only the arriving body is measured, since a sprinter is slow through the first beam. A lean
// doesn't excuse a break that's as long as a walker's, or any walker could end a slow run.
fn looks_like_sprinter(to: Break, speed: F64) -> Bool {
  depth(to, speed) <= if is_walkers_length(to) { upright_depth } else { leaning_depth }
}

fn Motion.allows_section(self, from: Break, to: Break) -> Bool {
  if not @gait.is_onward(from, to) { return false }
  (fewest, most) = @track.travel_ticks(from.gate, to.gate, @speeds)
  if not (fewest <= to.tick - from.tick <= most) { return false }
  match @gait {
    :sprint => looks_like_sprinter(to, @track.speed(from, to))
    :walk_back => looks_like_walker(from, to, @track.speed(from, to))
  }
}

// Returns whether these two breaks would make a trail by themselves, whichever came first.
pub fn Motion.links(self, one: Break, other: Break) -> Bool {
  @allows_section(one, other) or @allows_section(other, one)
}

// Returns whether whoever made the breaks in `trail` could have made `next` after them.
pub fn Motion.can_follow(self, trail: [Break], next: Break) -> Bool {
  claim if result and trail.last() is some(last) { @gait.is_onward(last, next) }

  last = trail.last() else return true
  if not @allows_section(last, next) { return false }
  previous = trail.get(trail.size - 2) else return true
  ratio = @track.speed(last, next) / @track.speed(previous, last)
  @gait.lowest_ratio <= ratio <= @gait.highest_ratio
}

// Returns whether the trail would still be plausible with `other` as its break at that gate.
pub fn Motion.could_use(self, trail: [Break], other: Break) -> Bool {
  var changed = trail.filter(event => event.gate != other.gate)
  changed.insert(changed.partition_point(event => event.tick < other.tick), other)
  every i in 1..changed.size { @can_follow(changed[..i], changed[i]) }
}

// Returns the breaks at `gate` that are a plausible time from `known`: after it if the gate is
// further along, and otherwise before it.
pub fn Motion.within_reach(self, timeline: Timeline, known: Break, gate: Gate) -> [Break] {
  claim every found in result { timeline.has(found) }
  claim every other: Break {
    if timeline.is_ordered()
        and timeline.has(other)
        and other.gate == gate
        and @links(known, other) {
      result.has(other)
    }
  }

  (fewest, most) = @track.travel_ticks(known.gate, gate, @speeds)
  if (gate - known.gate).sign() == @gait.direction {
    timeline.between(gate, known.tick + fewest, known.tick + most)
  } else {
    timeline.between(gate, known.tick - most, known.tick - fewest)
  }
}
