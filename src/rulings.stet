// What the coach has ruled, checked so that no two rulings clash.
import ./breaks { Break }
import ./ruling_file { Ruling }
import ./runs { Run }
import ./sheet { Invalid }
import ./track { Speeds, Track, metres_text }

// These are only looked up by break, so the order of the file's rows can't change a report.
pub type Rulings {
  pub readonly dropped: Set<Break> = Set(),
  pub readonly confirmed: Map<Break, Run> = Map(),  // Each break leads to its whole run.
  pub readonly voided: Map<Break, Size> = Map(),    // Each has a line that names it.
}

pub fn Rulings.empty() -> Rulings { Rulings {} }

pub fn Rulings.confirms(self, run: Run) -> Bool { @confirmed.has(run.first()) }

pub fn Rulings.voids(self, run: Run) -> Bool { run.breaks.any(event => @voided.has(event)) }

pub fn Rulings.new(rows: [Ruling], track: Track, speeds: Speeds) -> Rulings {
  var rulings = Rulings {}
  for row in rows { rulings.add(row, track, speeds) }
  rulings
}

fn Rulings.add(edit self, row: Ruling, track: Track, speeds: Speeds) {
  if row.verdict is not :void { @check_unnamed(row, track) }
  match row.verdict {
    :drop => @dropped.extend(row.breaks)
    :void => for event in row.breaks { @voided[event] = row.line }
    :confirm => {
      run = as_run(row, track, speeds)
      for event in row.breaks { @confirmed[event] = run }
    }
  }
}

fn Rulings.check_unnamed(self, row: Ruling, track: Track) {
  var seen = Set<Break>()
  for event in row.breaks {
    if @dropped.has(event) or @confirmed.has(event) or not seen.add(event) {
      problem = "{label(event, track)} is already dropped or confirmed"
      fail Invalid { line: row.line, problem }
    }
  }
}

fn as_run(row: Ruling, track: Track, speeds: Speeds) -> Run {
  line = row.line
  if row.breaks.size < 2 {
    fail Invalid { line, problem: "a run needs at least two breaks" }
  }

  for i in 1..row.breaks.size {
    (from, to) = (row.breaks[i - 1], row.breaks[i])
    section = "from {label(from, track)} to {label(to, track)}"
    if from.gate >= to.gate or from.tick >= to.tick {
      fail Invalid { line, problem: "the gate and the tick must both rise {section}" }
    }

    (fewest, most) = track.travel_ticks(from.gate, to.gate, speeds)
    if not (fewest <= to.tick - from.tick <= most) {
      fail Invalid { line, problem: "the speed {section} is outside --min-speed and --max-speed" }
    }
  }

  Run(row.breaks)
}

// Whether a voided break is in a run isn't known until the other rulings have been applied.
pub fn Rulings.check_voids(self, found: [Run], track: Track) {
  in_runs = Set.of(found.flat_map(run => run.breaks))
  for event, line in @voided {
    if not in_runs.has(event) {
      fail Invalid { line, problem: "{label(event, track)} is in no run, so it can't be voided" }
    }
  }
}

fn label(event: Break, track: Track) -> Text {
  "{metres_text(track.positions[event.gate])}@{event.tick}"
}
