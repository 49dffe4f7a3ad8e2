// Where the gates stand, and the speeds that follow from that.
import ./breaks { Break, Gate, max_gates, ticks_per_second }

pub type Hundredths = Decimal(2)

// These ranges are far beyond any sprint. They keep the arithmetic in ticks from overflowing.
pub type Metres = Hundredths where 0 <= it <= 10_000
pub type MetresPerSecond = Hundredths where 0 < it <= 100

pub data Speeds { slowest: MetresPerSecond, fastest: MetresPerSecond }

// The top speed is a little above the fastest ever run.
pub const sprint_speeds = Speeds { slowest: 3, fastest: 12.5 }

// Gate n is `positions[n]` from the start line.
pub type Track { pub readonly positions: List<Metres> } where 2 <= positions.size <= max_gates

pub Track is Shown {
  fn text(self) -> Text { @positions.map(metres_text).join(",") }
}

pub Track is FromText {
  misfit = "must be 2 to 15 rising distances from 0 to 10000 metres, such as 0,10,30"

  fn read(text: Str) -> Track? {
    var positions = List<Metres>()
    for part in text.split(',') {
      position = try Metres.of(try Hundredths.read(part.trim()))
      if positions.last() is some(previous) and position <= previous { return none }
      positions.push(position)
    }

    if 2 <= positions.size <= max_gates { Track { positions } } else { none }
  }
}

pub fn metres_text(metres: Metres) -> Text { metres.text().without_trailing_zeros() }

pub fn Track.finish(self) -> Gate { @positions.size - 1 }

pub fn Track.centimetres(self, from: Gate, to: Gate) -> Int {
  (@positions[to].units - @positions[from].units).abs()
}

// Returns the mean speed from one break to a later one, in metres a second.
pub fn Track.speed(self, from: Break, to: Break) -> F64 {
  F64(@centimetres(from.gate, to.gate) * ticks_per_second) / F64(100 * (to.tick - from.tick))
}

// Returns the fewest and the most ticks that it takes to go between two gates at these speeds.
pub fn Track.travel_ticks(self, from: Gate, to: Gate, speeds: Speeds) -> (Int, Int) {
  scaled = @centimetres(from, to) * ticks_per_second
  (scaled.ceil_div(speeds.fastest.units), scaled / speeds.slowest.units)
}

// Returns the most ticks that a sprinter could take from the start line to the first gate.
pub fn Track.longest_run_up(self) -> Int {
  @positions[0].units * ticks_per_second / sprint_speeds.slowest.units
}

test "a track is 2 to 15 rising distances" {
  expect Track.read("0, 9.14,30.50")?.text() == "0,9.14,30.5"
  expect Track.read(each("", "0", "0,0", "10,5", "-1,5", "0,ten", "0,1.234", "0,10001")) is none
  expect Track.read("0,1,2,3,4,5,6,7,8,9,10,11,12,13,14,15") is none
}
