// A beam break, and the gates' clock.
import csv

pub const ticks_per_second = 10_000
pub const max_gates = 15

// The gates stop counting here, so a break this long may have been longer.
pub const max_duration = 4095

// Gates are numbered from the start line.
pub type Gate = Int where 0 <= it < max_gates

// Ticks since power-on. A dump has room for fewer than 2^16 rollovers of its 24-bit clock.
pub type Tick = Int where 0 <= it < 1 << 40

pub type BreakTicks = Int where 1 <= it <= max_duration

// Breaks at one gate never overlap, so no two in a dump are equal.
pub data Break { gate: Gate, tick: Tick, duration: BreakTicks }

pub Break is csv.Csv

// A dump's breaks are in order of time, and none is there twice.
pub spec fn are_as_recorded(given: [Break]) -> Bool {
  are_in_time_order(given) and every event: Break { given.count(other => other == event) <= 1 }
}

pub spec fn are_in_time_order(given: [Break]) -> Bool {
  every i, later in given {
    every j in 0..i { given[j].tick <= later.tick }
  }
}

// Returns the first tick at which the beam is clear again.
pub fn Break.end(self) -> Int { @tick + @duration }

// One tick is one unit in the last place, so these times are exact, and add up as ticks do.
pub type Seconds = Decimal(4)

pub fn seconds(ticks: Int) -> Seconds { Seconds.units(ticks) }

expect seconds(ticks_per_second) == 1
