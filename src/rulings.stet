// What the coach has ruled, checked so that no two rulings clash.
import ./breaks { Break }
import ./ruling_file { Ruling, Verdict }
import ./runs { Run }
import ./sheet { Invalid }
import ./track { Speeds, Track, metres_text }

// These are only looked up by break, so the order of the file's rows can't change a report.
pub type Rulings {
  pub readonly dropped: Set<Break> = Set(),
  pub readonly confirmed: Map<Break, Run> = Map(),  // Each break leads to its whole run.
  pub readonly voided: Map<Break, Size> = Map(),    // Each has a line that names it.
}
  // A confirmed break isn't dropped, and is in just one confirmed run.
  claim every event, run in @confirmed {
    not @dropped.has(event)
      and run.breaks.has(event)
      and every other in run.breaks { @confirmed.get(other) == run }
  }

pub fn Rulings.empty() -> Rulings { Rulings {} }

pub fn Rulings.confirms(self, run: Run) -> Bool { @confirmed.has(run.first()) }

pub fn Rulings.voids(self, run: Run) -> Bool { run.breaks.any(event => @voided.has(event)) }

pub fn Rulings.new(rows: [Ruling], track: Track, speeds: Speeds) -> Rulings {
  claim if succeeds { result.are_just(rows) }

  var rulings = Rulings {}
  for done, row in rows {
    invariant rulings.are_just(rows[..done])

    rulings.add(row, track, speeds)
  }

  rulings
}

pub spec fn is_ruled(event: Break, verdict: Verdict, rows: [Ruling]) -> Bool {
  any row in rows { row.verdict == verdict and row.breaks.has(event) }
}

// No row is lost, and no ruling is made up.
pub spec fn Rulings.are_just(self, rows: [Ruling]) -> Bool {
  (every event: Break { @dropped.has(event) == is_ruled(event, :drop, rows) })
    and (every event: Break { @voided.has(event) == is_ruled(event, :void, rows) })
    and (every event: Break { @confirmed.has(event) == is_ruled(event, :confirm, rows) })
    and every row in rows {
      if row.verdict is :confirm { @has_run(row.breaks) }
    }
}

pub spec fn Rulings.has_run(self, given: [Break]) -> Bool {
  given.size >= 2 and @confirmed.get(given[0]) is some(run) and run.breaks == given
}

fn Rulings.add(edit self, row: Ruling, track: Track, speeds: Speeds) {
  claim if succeeds {
    every event: Break {
      is_in_row = row.breaks.has(event)
      @dropped.has(event) == ((old @dropped).has(event) or (row.verdict is :drop and is_in_row))
        and @voided.has(event) == ((old @voided).has(event) or (row.verdict is :void and is_in_row))
        and @confirmed.has(event)
          == ((old @confirmed).has(event) or (row.verdict is :confirm and is_in_row))
    }
  }

  claim every event, run in old @confirmed { @confirmed.get(event) == run }
  claim if succeeds and row.verdict is :confirm { @has_run(row.breaks) }

  if row.verdict is not :void { @check_not_dropped_or_confirmed(row, track) }
  match row.verdict {
    :drop => @dropped.extend(row.breaks)
    :void => for event in row.breaks { @voided[event] = row.line }
    :confirm => @confirm(as_run(row, track, speeds))
  }
}

fn Rulings.confirm(edit self, run: Run) {
  proved require every event in run.breaks { not @dropped.has(event) and not @confirmed.has(event) }
  claim every event: Break {
    @confirmed.get(event) == if run.breaks.has(event) { run } else { (old @confirmed).get(event) }
  }

  for done, event in run.breaks {
    invariant every other: Break {
      @confirmed.get(other)
        == if run.breaks[..done].has(other) { run } else { (old @confirmed).get(other) }
    }

    @confirmed[event] = run
  }
}

fn Rulings.check_not_dropped_or_confirmed(self, row: Ruling, track: Track) {
  claim if succeeds {
    every event in row.breaks { not @dropped.has(event) and not @confirmed.has(event) }
  }

  var seen = Set<Break>()
  for event in row.breaks {
    if @dropped.has(event) or @confirmed.has(event) or not seen.add(event) {
      problem = "{label(event, track)} is already dropped or confirmed"
      fail Invalid { line: row.line, problem }
    }
  }
}

fn as_run(row: Ruling, track: Track, speeds: Speeds) -> Run {
  claim if succeeds { result.breaks == row.breaks }

  line = row.line
  if row.breaks.size < 2 {
    fail Invalid { line, problem: "a run needs at least two breaks" }
  }

  for i in 1..row.breaks.size {
    (from, to) = (row.breaks[i - 1], row.breaks[i])
    section = "from {label(from, track)} to {label(to, track)}"
    if from.gate >= to.gate or from.tick >= to.tick {
      fail Invalid { line, problem: "the gate and the tick must both rise {section}" }
    }

    (fewest, most) = track.travel_ticks(from.gate, to.gate, speeds)
    if not (fewest <= to.tick - from.tick <= most) {
      fail Invalid { line, problem: "the speed {section} is outside --min-speed and --max-speed" }
    }
  }

  Run(row.breaks)
}

// Whether a voided break is in a run isn't known until the other rulings have been applied.
pub fn Rulings.check_voids(self, found: [Run], track: Track) {
  claim succeeds == every event, _ in @voided { found.any(run => run.breaks.has(event)) }

  in_runs = Set.of(found.flat_map(run => run.breaks))
  for event, line in @voided {
    if not in_runs.has(event) {
      fail Invalid { line, problem: "{label(event, track)} is in no run, so it can't be voided" }
    }
  }
}

fn label(event: Break, track: Track) -> Text {
  "{metres_text(track.positions[event.gate])}@{event.tick}"
}
