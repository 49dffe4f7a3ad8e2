// Matches the start list with the runs that were found.
//
// A start time pins its starter to a run, if each is the only one near the other. Between pins,
// names go by order alone, so one run too many or too few could shift any of them.
import ./breaks { ticks_per_second }
import ./start_list { Starter }

// A start time is noted by hand, so a run can leave this long before or after it.
const leeway = 5 * ticks_per_second

// Each of `starter` and `run` is a position in its list.
pub data Pairing { starter: Size, run: Size, is_sure: Bool }

// The departures have to be in order. A starter or a run with no match is in no pairing.
pub fn pair(starters: [Starter], departures: [Int]) -> List<Pairing> {
  var pins = find_pins(starters, departures), between_pins = List<Pairing>()
  for next in 0..=pins.size {
    (first_starter, first_run) = if pins.get(next - 1) is some(pin) {
      (pin.starter + 1, pin.run + 1)
    } else {
      (0, 0)
    }

    waiting = starters[first_starter..(pins.get(next)?.starter else starters.size)]
    left = departures[first_run..(pins.get(next)?.run else departures.size)]
    for found in pair_in_order(waiting, left) {
      between_pins.push(Pairing {
        ..found,
        starter: first_starter + found.starter,
        run: first_run + found.run,
      })
    }

    // If a run is lacking, it may be the pinned starter who didn't go, and an untimed neighbour who
    // left at that time.
    if waiting.size > left.size {
      if next > 0 and waiting[0].start is none { pins[next - 1].is_sure = false }
      if next < pins.size and waiting[waiting.size - 1].start is none { pins[next].is_sure = false }
    }
  }

  pins + between_pins
}

// Returns the range of positions in `sorted` that are within the leeway of `tick`.
fn near(sorted: [Int], tick: Int) -> (Size, Size) {
  (
    sorted.partition_point(other => other < tick - leeway),
    sorted.partition_point(other => other <= tick + leeway),
  )
}

fn find_pins(starters: [Starter], departures: [Int]) -> List<Pairing> {
  times = starters.filter_map(starter => starter.start.map(tick => Int(tick)))
  var pins = List<Pairing>()
  for index, starter in starters {
    (run, runs_end) = near(departures, starter.start else continue)
    if runs_end - run != 1 { continue }
    (time, times_end) = near(times, departures[run])
    if times_end - time == 1 { pins.push(Pairing { starter: index, run, is_sure: true }) }
  }

  pins
}

fn pair_in_order(starters: [Starter], departures: [Int]) -> List<Pairing> {
  is_sure = starters.size == departures.size and every turn, starter in starters {
    if starter.start is some(start) { (departures[turn] - start).abs() <= leeway } else { true }
  }

  var pairings = List<Pairing>()
  for index, starter in starters {
    if pairings.size == departures.size { break }
    if starter.start is some(start) {
      (first, end) = near(departures, start)
      if first == end { continue }
    }

    pairings.push(Pairing { starter: index, run: pairings.size, is_sure })
  }

  pairings
}
