// Reads the printed report back as a coach would, and holds it against the dump and the start list.
import ./bests { Bests }
import ./breaks { Break }
import ./drawn { Drawn, draw }
import ./track { sprint_speeds }

// `passed` has each gate and tick that's shown, and `remarks` the lines below the total.
pub data PrintedRun { name: Text, passed: List<(Int, Int)>, total: Int, remarks: List<Text> }

pub data Printed {
  runs: List<PrintedRun> = [],
  absent: List<Text> = [],
  discards: List<(Int, Int)> = [],
}

// Returns each break's gate and tick, as a Printed has them.
pub fn as_shown(given: [Break]) -> List<(Int, Int)> {
  given.map(event => (Int(event.gate), Int(event.tick)))
}

fn number(word: Str) -> Int { word.to_int() else panic("a number should be here") }

pub fn ticks_in(word: Str) -> Int {
  (whole, some(places)) = word.cut('.') else panic("seconds should have a point")
  expect places.size == 4
  number(whole) * 10_000 + number(places)
}

pub fn minutes_and_seconds(tick: Int) -> Text {
  "{tick / 600_000}:{tick / 100_000 % 6}{tick / 10_000 % 10}"
}

// Checks one run's table: its gates, its blanks, each section and the sum.
fn read_run(turn: Int, lines: [Str], metres: [Text]) -> PrintedRun {
  expect lines[1].words().list() == ["gate", "tick", "seconds", "m/s"]
  var passed = List<(Int, Int)>(), sum = 0
  for gate, distance in metres {
    cells = lines[2 + gate].words().list()
    expect cells[0] == distance and cells[1] == "m"
    if cells.size == 2 { continue }
    tick = number(cells[2])
    if passed.last() is some((from, since)) {
      expect tick > since and ticks_in(cells[3]) == tick - since
      length =
        (distance.to_float() else panic("drawn")) - (metres[from].to_float() else panic("drawn"))
      expect cells[4] == (length * 10_000.0 / F64(tick - since)).to_fixed(2)
      expect cells[5..].join(" ") == if from == gate - 1 { "" } else { "from {metres[from]} m" }
      sum += ticks_in(cells[3])
    } else {
      expect cells.size == 3
    }

    passed.push((gate, tick))
  }

  ((first, start), (last, finish)) = (passed[0], passed[passed.size - 1])
  total = lines[2 + metres.size].words().list()
  expect total[0] == "total" and ticks_in(total[1]) == sum and sum == finish - start and sum > 0
  is_whole = first == 0 and last == metres.size - 1
  expect total[2..].join(" ")
    == if is_whole { "" } else { "only {metres[first]} m to {metres[last]} m" }

  name = lines[0].strip_prefix("Run {turn} at {minutes_and_seconds(start)}: ")
    else panic("a run's heading should have its number and its time")
  PrintedRun {
    name,
    passed,
    total: sum,
    remarks: lines[3 + metres.size..].map(line => "{line.trim()}"),
  }
}

fn read_discard(line: Str, drawn: Drawn) -> (Int, Int) {
  cells = line.words().list()
  event = drawn.given.first_where(event => {
    drawn.metres[event.gate] == cells[1] and event.tick == number(cells[3])
  }) else panic("a discard should be in the dump")

  expect cells[0] == minutes_and_seconds(event.tick) and ticks_in(cells[4]) == event.duration
  (event.gate, event.tick)
}

// Checks all that the text can show by itself, and returns what it says.
pub fn check_report(text: Str, drawn: Drawn) -> Printed {
  var printed = Printed {}
  for part in text.split_text("\n\n") {
    lines = part.lines()
    match lines[0] {
      "No runs were found." => expect lines.size == 1 and printed.runs.is_empty()
      "Nothing was discarded." => expect lines.size == 1
      "No run was found for:" => printed.absent.append(lines[1..].map(line => "{line.trim()}"))
      "Discarded:" => printed.discards.append(lines[2..].map(line => read_discard(line, drawn)))
      else => printed.runs.push(read_run(printed.runs.size + 1, lines, drawn.metres))
    }
  }

  // Each break is shown once. So no blank is filled with a made-up tick, or hides a real one.
  shown = printed.runs.flat_map(run => run.passed) + printed.discards
  expect shown.sorted() == as_shown(drawn.given).sorted()
  expect printed.discards.map(((_, tick)) => tick).is_sorted()

  named = printed.runs.map(run => run.name).filter(name => name != "(not on the start list)")
  expect is_shared_out(drawn.starters, named, printed.absent)
  printed
}

// Returns whether each row is in just one of the two lists, and both keep the rows' order.
fn is_shared_out(rows: [Starter], named: [Text], absent: [Text]) -> Bool {
  row = rows.first() else return named.is_empty() and absent.is_empty()
  when = if row.start is some(start) { " at {minutes_and_seconds(start)}" } else { "" }
  (named.first() == row.athlete and is_shared_out(rows[1..], named[1..], absent))
    or (absent.first() == "{row.athlete}{when}" and is_shared_out(rows[1..], named, absent[1..]))
}

fn check_session(seed: Int) -> Printed {
  drawn = draw(seed)
  track = drawn.track()
  found = Session(drawn.given, drawn.starters, track, sprint_speeds)
  var bests = Bests.from_csv("")
  printed = check_report(render(found, bests.record(found.attempts, track), track, :exact), drawn)

  expect printed.runs.size == found.attempts.size
  for index, run in printed.runs {
    attempt = found.attempts[index]
    expect run.name == (attempt.athlete else "(not on the start list)")
    expect run.passed == as_shown(attempt.run.breaks)
    if attempt.doubts.is_empty() {
      expect run.remarks.all(remark => remark.contains("personal best"))
    } else {
      expect run.remarks == attempt.doubts.map(doubt => "doubtful: {doubt.description}")
    }
  }

  printed
}

test "the printed report adds up, leaves blanks, and shows each break and row once" (seed: Int) {
  _ = check_session(seed)
}

test "a thousand reports with every kind of line add up, and show each break and row once" {
  reports = List.filled_by(1000, seed => check_session(seed))
  all_runs = reports.flat_map(printed => printed.runs)
  expect reports.count(printed => printed.runs.is_empty()) >= 50
  expect reports.count(printed => printed.discards.is_empty()) >= 50
  expect reports.count(printed => not printed.absent.is_empty()) >= 50
  expect all_runs.count(run => run.name == "(not on the start list)") >= 50
  expect all_runs.count(run => run.passed[0].0 > 0) >= 50
  expect all_runs.count(run => run.passed[1].0 - run.passed[0].0 > 1) >= 50
  for remark in ["doubtful", "personal best, the first", "personal best, down"] {
    expect all_runs.count(run => run.remarks.any(line => line.starts_with(remark))) >= 50
  }
}

fn rounded_ticks_in(word: Str) -> Int { ticks_in("{word}00") }

// Holds a report in hundredths against the exact one. Only its times may differ, and its sections
// have to add up. Returns how many of them were rounded down for that.
pub fn check_rounded(rounded: Str, exact: Str) -> Int {
  lines = rounded.lines()
  expect lines.size == exact.lines().size
  var sum = 0, rounded_down = 0
  for index, line in exact.lines() {
    (was, now) = (line.words().list(), lines[index].words().list())
    (column, is_section) = match was {
      [_, "m", _, _, _, ..] => (3, true)
      ["total", time, ..] if time != "at" => (1, false)
      ["personal", "best,", "down", "from", _] => (4, false)
      else => {
        expect lines[index] == line
        continue
      }
    }

    expect now[..column] == was[..column] and now[column + 1..] == was[column + 1..]
    (shown, taken) = (rounded_ticks_in(now[column]), ticks_in(was[column]))
    expect (shown - taken).abs() < 100 and (is_section or shown >= taken)
    if shown < taken { rounded_down += 1 }
    if is_section { sum += shown }
    if was[0] == "total" {
      expect shown == sum
      sum = 0
    }
  }

  rounded_down
}

test "a thousand reports in hundredths add up, and differ only by their rounding" {
  var rounded_down = 0, old_bests = 0
  for seed in 0..1000 {
    drawn = draw(seed)
    track = drawn.track()
    found = Session(drawn.given, drawn.starters, track, sprint_speeds)
    var bests = Bests.from_csv("")
    achieved = bests.record(found.attempts, track)
    rounded = render(found, achieved, track, :hundredths)
    rounded_down += check_rounded(rounded, render(found, achieved, track, :exact))
    old_bests += rounded.count("down from")
  }

  expect rounded_down >= 50 and old_bests >= 50
}
