// A track and some breaks that several modules' tests share.
import ./breaks { Break, Gate }
import ./track { Track }

pub fn track_of(positions: Str) -> Track { Track.read(positions) else panic("that isn't a track") }

pub fn thirty_metres() -> Track { track_of("0,10,20,30") }

// Both times are in milliseconds.
pub fn hit(gate: Gate, at: Int, lasting: Int) -> Break {
  Break { gate, tick: at * 10, duration: lasting * 10 }
}
