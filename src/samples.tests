// A track and some breaks that several modules' tests share.
import ./breaks { Break, Gate }
import ./track { Track }

pub fn track_of(positions: Str) -> Track { Track.read(positions) else panic("that isn't a track") }

pub fn thirty_metres() -> Track { track_of("0,10,20,30") }

// Both times are in milliseconds.
pub fn hit(gate: Gate, at: Int, lasting: Int) -> Break {
  Break { gate, tick: at * 10, duration: lasting * 10 }
}

// A standing start over thirty metres, in 4.2 s.
pub fn sprint(start: Int) -> List<Break> {
  [hit(0, start, 90), hit(1, start + 1850, 35), hit(2, start + 3050, 30), hit(3, start + 4200, 28)]
}

// From the finish to the start, at 1.25 m/s.
pub fn walk_back(start: Int) -> List<Break> {
  List.filled_by(4, passed => hit(3 - passed, start + 8000 * passed, 200))
}

pub fn in_time_order(given: [Break]) -> List<Break> { given.sorted_by(one => one.tick) }

pub fn without_gate(given: [Break], gate: Int) -> List<Break> {
  given.filter(one => one.gate != gate)
}
