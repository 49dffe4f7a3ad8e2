// A whole training session: each run with its athlete, and any reason to doubt it.
part session_claims

import ./breaks { Break, max_duration, ticks_per_second }
import ./departures
import ./motion { Motion }
import ./naming { Pairing }
import ./rivals
import ./ruling_file { Ruling }
import ./rulings { Rulings }
import ./runs { Run }
import ./sorting { Discard }
import ./start_list { Starter }
import ./track { Speeds, Track }

// Getting up to speed costs a sprinter about a second, and never two.
const most_start_cost_seconds = 2.0

// A first break is slow if it's over this many times as long as the second.
const slow_break_ratio = 2

// Someone who is slow through the first beam can't hide that within 30 m. Over such a section, they
// reach no more than this share of the next one's speed.
const longest_telling_centimetres = 3000
const even_pace_ratio = 0.95

pub table Doubt | description: Str {
  missed_start  | "the start gate missed it"
  missed_finish | "the finish gate missed it"
  missed_gates  | "more than one gate missed it"
  stood_in_beam | "someone stood in its first beam"
  odd_start     | "its start doesn't fit the rest"
  slow_finish   | "its last break could be a walker's"
  contested     | "its breaks could be matched another way"
  unsure_name   | "the start list doesn't match the runs here"
  voided        | "voided by the coach"
}

// `row` is the position in the start list that `athlete` came from.
pub data Attempt {
  run: Run,
  row: Size?,
  athlete: Text?,
  is_confirmed: Bool = false,
  doubts: List<Doubt>,
}

// `absent` has the starters for whom no run was found.
pub data Session { attempts: List<Attempt>, absent: List<Starter>, discards: List<Discard> }

// Works out a session in which every ruling is obeyed, or else fails.
pub fn Session.under(
  rows: [Ruling],
  given: [Break],
  starters: [Starter],
  track: Track,
  speeds: Speeds,
) -> Session {
  proved require every event in given { event.gate <= track.finish() }
  proved require every row in rows {
    every event in row.breaks { given.has(event) }
  }

  claim if succeeds {
    every row in rows { result.obeys(row) }
  }

  ruled = Rulings(rows, track, speeds)
  found = Session(given, starters, track, speeds, ruled)
  ruled.check_voids(found.attempts.map(attempt => attempt.run), track)
  prove every event, _ in ruled.voided { found.voids(event) }
  prove every row in rows {
    if row.verdict is :confirm { found.confirms(row.breaks) }
  }

  found
}

// The breaks have to be in order of time.
pub fn Session.new(
  given: [Break],
  starters: [Starter],
  track: Track,
  speeds: Speeds,
  rulings: Rulings = Rulings.empty(),
) -> Session {
  proved require every event in given { event.gate <= track.finish() }
  proved require every event, _ in rulings.confirmed { given.has(event) }

  spec as_sorted = sorting.sort(given, track, speeds, rulings)

  // Runs: naming and doubting change no run and no discard.
  claim result.attempts.map(attempt => attempt.run) == as_sorted.runs
  claim result.discards == as_sorted.discards

  // Rulings: drops and confirms are obeyed, and no other run is marked as confirmed or voided.
  claim every event in given {
    if rulings.dropped.has(event) { result.drops(event) }
  }

  claim every _, run in rulings.confirmed { result.confirms(run.breaks) }
  claim every attempt in result.attempts { attempt.is_marked_as_ruled(rulings) }

  // Names: each row names one run or is listed as having none, once and in order.
  claim result.takes_names_in_order(starters)
  claim result.absent == without_a_run(starters, result.attempts)

  // Guesses: a trusted name fits its start time, or else the count.
  claim result.trusts_only_fitting_names(starters, track)
  claim if naming.has_no_times(starters) { result.doubts_swapped_names() }
  claim if naming.has_no_times(starters) { result.doubts_all_names_if_two_may_be_one(track) }

  // Doubts: a run is trusted in just this case.
  claim every index, attempt in result.attempts {
    attempt.doubts.is_empty()
      == (is_well_timed(attempt.run, track, rulings.confirms(attempt.run))
        and (rulings.confirms(attempt.run) or not has_odd_start(attempt.run, track))
        and not rivals.contested(as_sorted, track, speeds, rulings)[index]
        and not rulings.voids(attempt.run)
        and attempt.row is some(row)
        and pair_names(starters, as_sorted.runs, track)
          .has(Pairing { starter: row, run: index, is_sure: true }))
  }

  claim result.doubts_runs_that_fit_a_stray(rulings, Motion.sprint(track, speeds))

  sorted = sorting.sort(given, track, speeds, rulings)
  is_contested = rivals.contested(sorted, track, speeds, rulings)
  pairings = index_by_run(pair_names(starters, sorted.runs, track), sorted.runs.size)
  attempts = List.filled_by(sorted.runs.size, index => {
    (run, pairing) = (sorted.runs[index], pairings[index])
    is_name_sure = pairing?.is_sure == true
    Attempt {
      run,
      row: pairing?.starter,
      athlete: pairing.map(found => starters[found.starter].athlete),
      is_confirmed: rulings.confirms(run),
      doubts: doubts_about(run, track, rulings, is_contested[index], is_name_sure),
    }
  })

  Session { attempts, absent: find_absent(starters, attempts), discards: sorted.discards }
}

// Matches the start list with the runs, which have to be in running order.
fn pair_names(starters: [Starter], found: [Run], track: Track) -> List<Pairing> {
  claim if naming.has_no_times(starters) {
    every i, later in found {
      every j in 0..i {
        every pairing in result {
          if pairing.is_sure {
            not departures.may_be_one(later, found[j], track)
              and if later.led(found[j]) { pairing.run != i and pairing.run != j }
          }
        }
      }
    }
  }

  naming.pair(starters, departures.of_runs(found, track), track.longest_run_up())
}

// Puts each pairing at its run's position, and leaves none for a run that has no name.
fn index_by_run(pairings: [Pairing], run_count: Size) -> List<Pairing?> {
  proved require naming.are_rising(pairings)
  proved require every pairing in pairings { pairing.run < run_count }
  claim result.size == run_count
  claim every run, found in result {
    if found is some(pairing) { pairing.run == run and pairings.has(pairing) }
  }

  claim every pairing in pairings { result[pairing.run] == pairing }
  claim every i, found in result {
    every j in 0..i {
      if result[j] is some(above) and found is some(below) { above.starter < below.starter }
    }
  }

  var by_run = List.filled<Pairing?>(run_count, none)
  for pairing in pairings { by_run[pairing.run] = pairing }
  by_run
}

fn find_absent(starters: [Starter], attempts: [Attempt]) -> List<Starter> {
  claim result == without_a_run(starters, attempts)

  named = Set.of(attempts.filter_map(attempt => attempt.row))
  var absent = List<Starter>()
  for row, starter in starters {
    if not named.has(row) { absent.push(starter) }
  }

  absent
}

fn doubts_about(
  run: Run,
  track: Track,
  rulings: Rulings,
  is_contested: Bool,
  is_name_sure: Bool,
) -> List<Doubt> {
  // A run that's beyond doubt was timed over the whole track, and is surely its athlete's own.
  claim result.is_empty()
    == (is_well_timed(run, track, rulings.confirms(run))
      and (rulings.confirms(run) or not has_odd_start(run, track))
      and is_name_sure
      and not is_contested
      and not rulings.voids(run))
  claim result.has(:unsure_name) == not is_name_sure
  claim result.has(:voided) == any event in run.breaks { rulings.voided.has(event) }

  var doubts = List<Doubt>()
  if run.first().gate != 0 { doubts.push(:missed_start) }
  if run.last().gate != track.finish() { doubts.push(:missed_finish) }
  if track.positions.size - run.breaks.size > 1 { doubts.push(:missed_gates) }
  if run.first().duration == max_duration { doubts.push(:stood_in_beam) }
  if not rulings.confirms(run) {
    if has_odd_start(run, track) { doubts.push(:odd_start) }
    if motion.is_walkers_length(run.last()) { doubts.push(:slow_finish) }
  }

  if is_contested { doubts.push(:contested) }
  if not is_name_sure { doubts.push(:unsure_name) }
  if rulings.voids(run) { doubts.push(:voided) }
  doubts
}

// Returns whether the first break is more likely a bystander's than the sprinter's own.
fn has_odd_start(run: Run, track: Track) -> Bool {
  [first, second, third, ..] = run.breaks else return false
  speed_ratio = track.speed(first, second) / track.speed(second, third)
  seconds_lost = (1.0 - speed_ratio) * F64(second.tick - first.tick) / F64(ticks_per_second)
  is_too_quick = first.duration > slow_break_ratio * second.duration
    and track.centimetres(first.gate, second.gate) <= longest_telling_centimetres
    and speed_ratio > even_pace_ratio
  seconds_lost > most_start_cost_seconds or is_too_quick
}
