// Tells a swinging hand from a body.
import ./breaks { Break, max_duration }
import ./motion
import ./timeline { Timeline }
import ./track { Track }

// 12 ms, which is a slim chest of 15 cm at 12.5 m/s.
const shortest_body = 120

// 60 ms, which is a hand of 8 cm at a walk.
const longest_hand = 600

// An arm reaches about twice as far as a body is deep, so at any speed, the gap between their
// breaks is at most twice the body's break.
const reach = 2

// In metres. A hand is 8 cm deep. A slim chest of 15 cm measures this much by the mean speed of a
// section from a standing start, since it's half as fast again by the end.
const least_measured_body = 0.10

// A quarter of a second, which is half a metre at the 2 m/s of someone who has just set off.
pub const longest_swing = 2500

// Returns whether a break is too long for a hand, if the same person made `other` at another gate.
pub fn is_deep_as_body(event: Break, other: Break, track: Track) -> Bool {
  motion.depth(event, track.speed(other, event).abs()) >= least_measured_body
}

pub fn could_be_body(event: Break) -> Bool { event.duration >= shortest_body }

pub fn is_much_briefer(hand: Break, body: Break) -> Bool { 2 * hand.duration <= body.duration }

// A slow hand at the start breaks the beam for as long as a fast body does at the finish, so length
// alone can't decide. A break is also a hand if a much longer one is within arm's reach of it.
pub fn is_hand(brief: Break, timeline: Timeline) -> Bool {
  if not could_be_body(brief) { return true }
  if brief.duration > longest_hand { return false }
  margin = (reach + 1) * max_duration
  timeline.between(brief.gate, brief.tick - margin, brief.tick + margin).any(body => {
    gap = max(body.tick - brief.end(), brief.tick - body.end())
    is_much_briefer(brief, body) and gap <= reach * body.duration
  })
}
