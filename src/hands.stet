// Tells a swinging hand from a body.
import ./breaks { Break, max_duration }
import ./motion
import ./timeline { Timeline }
import ./track { Track }

// 12 ms, which is a slim chest of 15 cm at 12.5 m/s.
const shortest_body = 120

// 60 ms. At the first gate, a longer break could be a standing start.
const longest_hand_at_start = 600

// An arm reaches about twice as far as a body is deep, so at any speed, the gap between their
// breaks is at most twice the body's break.
const reach = 2

// In metres. A hand is 8 cm deep. A slim chest of 15 cm measures this much by the mean speed of a
// section from a standing start, since it's half as fast again by the end.
const least_measured_body = 0.10

// A quarter of a second, which is half a metre at the 2 m/s of someone who has just set off.
pub const longest_swing = 2500

// Returns whether a break is too long for a hand, if the same person made `other` at another gate.
pub fn is_deep_as_body(event: Break, other: Break, track: Track) -> Bool {
  motion.depth(event, track.speed(other, event).abs()) >= least_measured_body
}

pub fn could_be_body(event: Break) -> Bool { event.duration >= shortest_body }

pub fn is_much_briefer(hand: Break, body: Break) -> Bool { 2 * hand.duration <= body.duration }

fn is_in_reach(event: Break, body: Break) -> Bool {
  max(body.tick - event.end(), event.tick - body.end()) <= reach * body.duration
}

fn could_be_hand_of(brief: Break, body: Break) -> Bool {
  is_much_briefer(brief, body) and is_in_reach(brief, body)
}

// Returns the breaks at this one's gate that could be within arm's reach of it, and perhaps more.
fn around(event: Break, timeline: Timeline) -> [Break] {
  margin = (reach + 1) * max_duration
  timeline.between(event.gate, event.tick - margin, event.tick + margin)
}

// A slow hand at the start breaks the beam for as long as a fast body does at the finish, so length
// alone can't decide. A break is also a hand if a much longer one is within arm's reach of it.
pub fn is_hand(brief: Break, timeline: Timeline) -> Bool {
  if not could_be_body(brief) { return true }
  if brief.gate == 0 and brief.duration > longest_hand_at_start { return false }
  around(brief, timeline).any(body => could_be_hand_of(brief, body))
}

// Even if such a break is too long to be called a hand, it may be one that swung slowly, or one
// that overlapped a sprinter.
pub fn is_beside_longer(event: Break, timeline: Timeline) -> Bool {
  around(event, timeline).any(body => body.duration > event.duration and is_in_reach(event, body))
}

// At the first gate, a stroller's hand lasts as long as a standing start. Once their walk is known,
// its speed tells the two apart.
pub fn at_end_of_walk(walk: [Break], timeline: Timeline, track: Track) -> List<Break> {
  [.., before, body] = walk else panic("a walk passes two gates")
  around(body, timeline).filter(brief => {
    could_be_hand_of(brief, body) and not is_deep_as_body(brief, before, track)
  })
}
