// One sprint, and its section times.
import ./breaks { Break, Gate }
import ./precision { Precision }
import ./track { Track }

pub type Run { pub readonly breaks: List<Break> }
  // Every run passes its gates in order.
  claim @breaks.size >= 2 and in_order(@breaks)

pub spec fn in_order(given: [Break]) -> Bool {
  every i in 1..given.size {
    given[i - 1].gate < given[i].gate and given[i - 1].tick < given[i].tick
  }
}

pub fn Run.new(given: [Break]) -> Run {
  proved require given.size >= 2 and in_order(given)

  Run { breaks: given }
}

pub fn Run.first(self) -> Break { @breaks[0] }
pub fn Run.last(self) -> Break { @breaks[@breaks.size - 1] }
pub fn Run.gates(self) -> List<Gate> { @breaks.map(event => event.gate) }
pub fn Run.at(self, gate: Gate) -> Break? { @breaks.first_where(event => event.gate == gate) }

// Returns the ticks from the first gate that saw the run to the last.
pub fn Run.total(self) -> Int {
  claim result > 0

  @last().tick - @first().tick
}

// Returns when the run passed the first gate. That's an estimate if the gate missed it, so it's
// only for putting runs in order and naming them.
pub fn Run.departure(self, track: Track) -> Int {
  (first, second) = (@breaks[0], @breaks[1])
  unseen = track.centimetres(0, first.gate)
  first.tick - (second.tick - first.tick) * unseen / track.centimetres(first.gate, second.gate)
}

// Says whether this run was ahead of the other at the first gate that they share.
pub spec fn Run.led(self, other: Run) -> Bool {
  any turn, own in @breaks {
    (any theirs in other.breaks { theirs.gate == own.gate and own.tick < theirs.tick })
      and every i in 0..turn {
        every theirs in other.breaks { theirs.gate != @breaks[i].gate }
      }
  }
}

pub fn Run.is_ahead_of(self, other: Run) -> Bool {
  claim result == @led(other)

  turn = @breaks.find_where(own => other.at(own.gate) is not none) else return false
  own = @breaks[turn]
  other.at(own.gate) is some(theirs) and own.tick < theirs.tick
}

// What one gate saw of a run. A section that follows a missed gate starts at the last one passed.
pub type Split = missed | first(Break) | section(from: Break, to: Break, ticks: Int)

spec fn Split.seen(self) -> Break? {
  match self {
    :missed => none
    :first(seen) | :section(_, seen, _) => seen
  }
}

spec fn Split.ticks(self) -> Int {
  if self is :section(_, _, ticks) { ticks } else { 0 }
}

// Returns a split for each of the track's gates. It's the time to each gate that's rounded up,
// since sections that were rounded one by one wouldn't add up to the total.
pub fn Run.splits(self, gate_count: Size, precision: Precision = :exact) -> List<Split> {
  require @last().gate < gate_count
  claim result.size == gate_count

  // Section times add up exactly to the total, and none is zero or negative.
  claim if precision is :exact { result.sum(split => split.ticks()) == @total() }
  claim every split in result {
    if split is :section(from, to, ticks) {
      @breaks.has(from) and if precision is :exact { ticks == to.tick - from.tick and ticks > 0 }
    }
  }

  // In hundredths they add up to the rounded total, and each is less than a hundredth out.
  claim if precision is :hundredths { result.sum(split => split.ticks()) == @total().round_up(100) }
  claim every split in result {
    if precision is :hundredths and split is :section(from, to, ticks) {
      ticks >= 0 and ticks % 100 == 0 and -100 < ticks - (to.tick - from.tick) < 100
    }
  }

  // A gate shows the run's own break there, and a missed gate is left blank.
  claim every passed in @breaks { result[passed.gate].seen() == passed }
  claim every gate, split in result {
    if split.seen() is some(seen) { seen.gate == gate and @breaks.has(seen) }
  }

  var splits = List.filled(gate_count, Split.missed)
  splits[@first().gate] = :first(@first())
  for i in 1..@breaks.size {
    invariant splits.sum(split => split.ticks()) == @time_to(@breaks[i - 1], precision)
    invariant every gate in @breaks[i - 1].gate + 1..gate_count { splits[gate] is :missed }

    (from, to) = (@breaks[i - 1], @breaks[i])
    splits[to.gate] = :section(from, to, @time_to(to, precision) - @time_to(from, precision))
  }

  splits
}

fn Run.time_to(self, passed: Break, precision: Precision) -> Int {
  (passed.tick - @first().tick).round_up(precision.step)
}
