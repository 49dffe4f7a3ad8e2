// Matches the start list with the runs that were found.
//
// A start time pins its starter to a run, if each is the only one near the other. Between pins,
// names go by order alone, so one run too many or too few could shift any of them.
//
// No gate sees a flying sprinter leave the start line, so that may have been up to `run_up` ticks
// before they passed the first gate.
import ./breaks { ticks_per_second }
import ./departures { Departure }
import ./start_list { Starter }

// A start time is noted by hand, so a run can leave this long before or after it.
const leeway = 5 * ticks_per_second

// Each of `starter` and `run` is a position in its list.
pub data Pairing { starter: Size, run: Size, is_sure: Bool }

// The starters and the runs both rise, so none is used twice.
spec fn are_in_order(pairings: [Pairing], starter_count: Int, run_count: Int) -> Bool {
  every i, later in pairings {
    later.starter < starter_count and later.run < run_count and every j in 0..i {
      pairings[j].starter < later.starter and pairings[j].run < later.run
    }
  }
}

// The 5 s are written out here, and not taken from `leeway`, so that a slip there is noticed.
pub spec fn is_on_time(starter: Starter, departure: Int, run_up: Int) -> Bool {
  if starter.start is some(start) { -50_000 <= departure - start <= 50_000 + run_up }
}

pub spec fn has_no_times(starters: [Starter]) -> Bool {
  every starter in starters { starter.start is none }
}

fn numbers_agree(starters: [Starter], departures: [Departure]) -> Bool {
  starters.size == departures.size and departures.all(departure => departure.first_in_group is none)
}

// The first name goes to the first run, and so on until either list ends. A name is sure just if
// the numbers agree and its run isn't swapped.
spec fn go_by_count(pairings: [Pairing], starters: [Starter], departures: [Departure]) -> Bool {
  pairings.size == min(starters.size, departures.size) and every turn, pairing in pairings {
    pairing.starter == turn
      and pairing.run == turn
      and pairing.is_sure
        == (numbers_agree(starters, departures) and not departures[turn].is_swapped)
  }
}

// The departures have to be in order. A starter or a run with no match is in no pairing.
pub fn pair(starters: [Starter], departures: [Departure], run_up: Int) -> List<Pairing> {
  claim are_in_order(result, starters.size, departures.size)

  // A name is a guess if its time is wrong.
  claim every pairing in result {
    if pairing.is_sure {
      is_on_time(starters[pairing.starter], departures[pairing.run].tick, run_up)
    }
  }

  claim if has_no_times(starters) { go_by_count(result, starters, departures) }

  pins = find_pins(starters, departures, run_up)
  is_counted = once_per_athlete(departures, pins)
  var pairings = List<Pairing>(), first_starter = 0, first_run = 0
  for next in 0..pins.size + 1 {
    invariant first_starter <= starters.size and first_run <= departures.size
    invariant are_in_order(pairings, first_starter, first_run)

    // Every sure name so far fits its start time.
    invariant every pairing in pairings {
      if pairing.is_sure {
        is_on_time(starters[pairing.starter], departures[pairing.run].tick, run_up)
      }
    }

    invariant if next == 0 {
      first_starter == 0 and first_run == 0 and pairings.is_empty()
    }

    invariant if has_no_times(starters) and next > 0 { go_by_count(pairings, starters, departures) }

    pin = pins.get(next)
    waiting = starters[first_starter..(pin?.starter else starters.size)]
    left = departures[first_run..(pin?.run else departures.size)]

    // If a run is lacking, it may be a pinned starter who didn't go, and an untimed neighbour who
    // left at that time.
    is_lacking = waiting.size > is_counted[first_run..][..left.size].count(counts => counts)
    if is_lacking and next > 0 and waiting[0].start is none {
      pairings[pairings.size - 1].is_sure = false
    }

    pairings.append(pair_in_order(waiting, left, run_up).map(found => Pairing {
      ..found,
      starter: first_starter + found.starter,
      run: first_run + found.run,
    }))

    first_starter += waiting.size
    first_run += left.size

    if pin is some(pinned) {
      is_guess = is_lacking and waiting[waiting.size - 1].start is none
      pairings.push(Pairing { ..pinned, is_sure: not is_guess })
      first_starter += 1
      first_run += 1
    }
  }

  pairings
}

// Says of each run that isn't pinned whether it stands for an athlete. A group stands for one,
// whose turn is that of its first run, unless a pin has already named them.
fn once_per_athlete(departures: [Departure], pins: [Pairing]) -> List<Bool> {
  named = Set.of(pins.filter_map(pin => departures[pin.run].first_in_group))
  List.filled_by(departures.size, run => {
    departures[run].first_in_group is not some(first) or (first == run and not named.has(first))
  })
}

// Returns the range of positions in `sorted` that are within the leeway of a span of ticks.
fn near(sorted: [Int], from: Int, to: Int) -> (Size, Size) {
  (
    sorted.partition_point(other => other < from - leeway),
    sorted.partition_point(other => other <= to + leeway),
  )
}

fn find_pins(starters: [Starter], departures: [Departure], run_up: Int) -> List<Pairing> {
  claim every pin in result { pin.starter < starters.size and pin.run < departures.size }
  claim every pin in result {
    is_on_time(starters[pin.starter], departures[pin.run].tick, run_up)
  }

  claim if has_no_times(starters) { result.is_empty() }

  times = starters.filter_map(starter => starter.start.map(tick => Int(tick)))
  ticks = departures.map(departure => departure.tick)
  var pins = List<Pairing>()
  for index, starter in starters {
    start = starter.start else continue
    (run, runs_end) = near(ticks, start, start + run_up)
    if runs_end - run != 1 { continue }
    (time, times_end) = near(times, ticks[run] - run_up, ticks[run])
    if times_end - time == 1 { pins.push(Pairing { starter: index, run, is_sure: true }) }
  }

  pins
}

fn pair_in_order(starters: [Starter], departures: [Departure], run_up: Int) -> List<Pairing> {
  claim are_in_order(result, starters.size, departures.size)
  claim every pairing in result {
    if pairing.is_sure {
      is_on_time(starters[pairing.starter], departures[pairing.run].tick, run_up)
    }
  }

  claim if has_no_times(starters) { go_by_count(result, starters, departures) }

  ticks = departures.map(departure => departure.tick)
  lists_agree = numbers_agree(starters, departures) and every turn, starter in starters {
    starter.start is not some(start) or -leeway <= ticks[turn] - start <= leeway + run_up
  }

  if lists_agree {
    return List.filled_by(starters.size, turn => {
      Pairing { starter: turn, run: turn, is_sure: not departures[turn].is_swapped }
    })
  }

  var pairings = List<Pairing>()
  for index, starter in starters {
    invariant are_in_order(pairings, index, pairings.size) and pairings.size <= departures.size

    if pairings.size == departures.size { break }
    if starter.start is some(start) {
      (first, end) = near(ticks, start, start + run_up)
      if first == end { continue }
    }

    pairings.push(Pairing { starter: index, run: pairings.size, is_sure: false })
  }

  pairings
}
