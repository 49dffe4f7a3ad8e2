// Matches the start list with the runs that were found.
//
// A start time pins its starter to a run, if each is the only one near the other. Between pins,
// names go by order alone, so one run too many or too few could shift any of them.
//
// No gate sees a flying sprinter leave the start line, so that may have been up to `run_up_ticks`
// before they passed the first gate.
import ./breaks { Tick, ticks_per_second }
import ./departures { Departure }
import ./start_list { Starter }

// A start time is noted by hand, so a run can leave this long before or after it.
const leeway = 5 * ticks_per_second

// Each of `starter` and `run` is a position in its list.
pub data Pairing { starter: Size, run: Size, is_sure: Bool }

// The starters and the runs both rise, so none is used twice.
pub spec fn are_rising(pairings: [Pairing]) -> Bool {
  every i, later in pairings {
    every j in 0..i {
      pairings[j].starter < later.starter and pairings[j].run < later.run
    }
  }
}

spec fn are_in_order(pairings: [Pairing], starter_count: Int, run_count: Int) -> Bool {
  are_rising(pairings)
    and every pairing in pairings { pairing.starter < starter_count and pairing.run < run_count }
}

// The 5 s are written out here, and not taken from `leeway`, so that a slip there is noticed.
pub spec fn is_on_time(starter: Starter, departure: Int, run_up_ticks: Int) -> Bool {
  if starter.start is some(start) { -50_000 <= departure - start <= 50_000 + run_up_ticks }
}

// Every sure name fits its start time.
spec fn are_on_time(
  pairings: [Pairing],
  starters: [Starter],
  departures: [Departure],
  run_up_ticks: Int,
) -> Bool {
  every pairing in pairings {
    if pairing.is_sure {
      is_on_time(starters[pairing.starter], departures[pairing.run].tick, run_up_ticks)
    }
  }
}

pub spec fn has_no_times(starters: [Starter]) -> Bool {
  every starter in starters { starter.start is none }
}

fn numbers_agree(starters: [Starter], departures: [Departure]) -> Bool {
  starters.size == departures.size and departures.all(departure => departure.first_in_group is none)
}

// The first name goes to the first run, and so on until either list ends. A name is sure just if
// the numbers agree and its run isn't swapped.
spec fn go_by_count(pairings: [Pairing], starters: [Starter], departures: [Departure]) -> Bool {
  pairings.size == min(starters.size, departures.size) and every turn, pairing in pairings {
    pairing.starter == turn
      and pairing.run == turn
      and pairing.is_sure
        == (numbers_agree(starters, departures) and not departures[turn].is_swapped)
  }
}

// The departures have to be in order. A starter or a run with no match is in no pairing.
pub fn pair(starters: [Starter], departures: [Departure], run_up_ticks: Int) -> List<Pairing> {
  claim are_in_order(result, starters.size, departures.size)

  // A name is a guess if its time is wrong.
  claim are_on_time(result, starters, departures, run_up_ticks)

  claim if has_no_times(starters) { go_by_count(result, starters, departures) }

  pins = find_pins(starters, departures, run_up_ticks)
  is_counted = once_per_athlete(departures, pins)
  var pairings = List<Pairing>()
  for next in 0..pins.size + 1 {
    // The pairings so far end with the pin before this stretch.
    invariant if next == 0 {
      pairings.is_empty()
    } else if next <= pins.size {
      are_in_order(pairings, pins[next - 1].starter + 1, pins[next - 1].run + 1)
    } else {
      are_in_order(pairings, starters.size, departures.size)
    }

    invariant if has_no_times(starters) and next > 0 { go_by_count(pairings, starters, departures) }

    before = Stretch.before_pin(next, pins, starters.size, departures.size)
    pairings.append(before.pair(starters, departures, run_up_ticks))
    if pins.get(next) is some(pin) {
      after = Stretch.before_pin(next + 1, pins, starters.size, departures.size)
      is_guess = may_be_a_neighbours_run(before, after, starters, is_counted)
      pairings.push(Pairing { ..pin, is_sure: not is_guess })
    }
  }

  pairings
}

// The positions from `start` up to `end`, which isn't included.
data Span { start: Size, end: Size } where start <= end

fn Span.size(self) -> Size { @end - @start }

// The starters and the runs between two pins, or between a pin and an end of the lists.
data Stretch { starters: Span, runs: Span }

// If there's no pin numbered `next`, this is the stretch after the last.
fn Stretch.before_pin(
  next: Size,
  pins: [Pairing],
  starter_count: Size,
  run_count: Size,
) -> Stretch {
  (above, below) = (pins.get(next - 1), pins.get(next))
  Stretch {
    starters: Span {
      start: above.map(pin => pin.starter + 1) else 0,
      end: below?.starter else starter_count,
    },
    runs: Span { start: above.map(pin => pin.run + 1) else 0, end: below?.run else run_count },
  }
}

// Names the stretch's runs in order. The positions that it returns are in the whole lists.
fn Stretch.pair(
  self,
  starters: [Starter],
  departures: [Departure],
  run_up_ticks: Int,
) -> List<Pairing> {
  (waiting, left) = (starters[@starters.start..@starters.end], departures[@runs.start..@runs.end])
  pair_in_order(waiting, left, run_up_ticks).map(found => Pairing {
    ..found,
    starter: @starters.start + found.starter,
    run: @runs.start + found.run,
  })
}

fn Stretch.lacks_a_run(self, is_counted: [Bool]) -> Bool {
  @starters.size() > is_counted[@runs.start..@runs.end].count(counts => counts)
}

// Returns whether the pinned run between two stretches could be a neighbour's. If a run is lacking,
// the pinned starter may not have gone, and an untimed one beside them may have left at that time.
fn may_be_a_neighbours_run(
  before: Stretch,
  after: Stretch,
  starters: [Starter],
  is_counted: [Bool],
) -> Bool {
  (before.lacks_a_run(is_counted) and starters[before.starters.end - 1].start is none)
    or (after.lacks_a_run(is_counted) and starters[after.starters.start].start is none)
}

// Says of each run that isn't pinned whether it stands for an athlete. A group stands for one,
// whose turn is that of its first run, unless a pin has already named them.
fn once_per_athlete(departures: [Departure], pins: [Pairing]) -> List<Bool> {
  named = Set.of(pins.filter_map(pin => departures[pin.run].first_in_group))
  List.filled_by(departures.size, run => {
    departures[run].first_in_group is not some(first) or (first == run and not named.has(first))
  })
}

// How a run's departure compares with a start time.
type Timing = early | on_time | late

fn timing(departure: Departure, start: Tick, run_up_ticks: Int) -> Timing {
  delay = departure.tick - start
  if delay < -leeway { :early } else if delay > leeway + run_up_ticks { :late } else { :on_time }
}

fn runs_fitting(start: Tick, departures: [Departure], run_up_ticks: Int) -> Span {
  Span {
    start: departures.partition_point(
      departure => timing(departure, start, run_up_ticks) is :early
    ),
    end: departures.partition_point(
      departure => timing(departure, start, run_up_ticks) is not :late
    ),
  }
}

// The start times have to be in order.
fn starts_fitting(departure: Departure, starts: [Tick], run_up_ticks: Int) -> Span {
  Span {
    start: starts.partition_point(start => timing(departure, start, run_up_ticks) is :late),
    end: starts.partition_point(start => timing(departure, start, run_up_ticks) is not :early),
  }
}

fn find_pins(starters: [Starter], departures: [Departure], run_up_ticks: Int) -> List<Pairing> {
  claim every pin in result { pin.starter < starters.size and pin.run < departures.size }
  claim every pin in result {
    is_on_time(starters[pin.starter], departures[pin.run].tick, run_up_ticks)
  }

  claim if has_no_times(starters) { result.is_empty() }

  starts = starters.filter_map(starter => starter.start)
  var pins = List<Pairing>()
  for index, starter in starters {
    start = starter.start else continue
    fitting = runs_fitting(start, departures, run_up_ticks)
    if fitting.size() == 1
        and starts_fitting(departures[fitting.start], starts, run_up_ticks).size() == 1 {
      pins.push(Pairing { starter: index, run: fitting.start, is_sure: true })
    }
  }

  pins
}

fn pair_in_order(starters: [Starter], departures: [Departure], run_up_ticks: Int) -> List<Pairing> {
  claim are_in_order(result, starters.size, departures.size)
  claim are_on_time(result, starters, departures, run_up_ticks)

  claim if has_no_times(starters) { go_by_count(result, starters, departures) }

  lists_agree = numbers_agree(starters, departures) and every turn, starter in starters {
    starter.start is not some(start) or timing(departures[turn], start, run_up_ticks) is :on_time
  }

  if lists_agree {
    return List.filled_by(starters.size, turn => {
      Pairing { starter: turn, run: turn, is_sure: not departures[turn].is_swapped }
    })
  }

  var pairings = List<Pairing>()
  for index, starter in starters {
    invariant are_in_order(pairings, index, pairings.size) and pairings.size <= departures.size

    if pairings.size == departures.size { break }
    if starter.start is some(start) and runs_fitting(start, departures, run_up_ticks).size() == 0 {
      continue
    }

    pairings.push(Pairing { starter: index, run: pairings.size, is_sure: false })
  }

  pairings
}
