// Lays a session out for the coach to read.
import printf
import unicode
import ./bests { Achievement }
import ./breaks { Gate, Tick, seconds, ticks_per_second }
import ./precision { Precision }
import ./runs { Run, Split }
import ./session { Attempt, Session }
import ./sorting { Discard }
import ./start_list { Starter }
import ./track { Track, metres_text }

// `achievements` has an item for each of the session's attempts.
pub fn render(
  found: Session,
  achievements: [Achievement?],
  track: Track,
  precision: Precision,
) -> Text {
  var parts = List<Text>()
  for index, attempt in found.attempts {
    parts.push(attempt_part(index + 1, attempt, achievements[index], track, precision))
  }

  if found.attempts.is_empty() { parts.push("No runs were found.\n") }
  if not found.absent.is_empty() { parts.push(absent_part(found.absent)) }
  parts.push(discards_part(found.discards, track))
  parts.join("\n")
}

fn attempt_part(
  number: Int,
  attempt: Attempt,
  achieved: Achievement?,
  track: Track,
  precision: Precision,
) -> Text {
  name = printf.replace_control_chars(attempt.athlete else "(not on the start list)")
  var rows: List<List<Text>> = [["gate", "tick", "seconds", "m/s"]]
  for gate, split in attempt.run.splits(track.positions.size, precision) {
    rows.push(split_row(gate, split, track, precision))
  }

  rows.push(total_row(attempt.run, track, precision))

  var text = "Run {number} at {clock(attempt.run.first().tick)}: {name}\n"
  text.add(indented_table(rows))
  if attempt.is_confirmed { text.add("  confirmed by the coach\n") }
  for doubt in attempt.doubts { text.add("  doubtful: {doubt.description}\n") }
  if achieved is some(achievement) { text.add("  {announcement(achievement, precision)}\n") }
  text
}

fn announcement(achievement: Achievement, precision: Precision) -> Text {
  match achievement {
    :first => "personal best, the first over this distance"
    :improved(previous) => "personal best, down from {precision.text(previous.units)}"
    :equalled => "equals their personal best"
  }
}

fn split_row(gate: Gate, split: Split, track: Track, precision: Precision) -> List<Text> {
  match split {
    :missed => [place(gate, track)]
    :first(event) => [place(gate, track), "{event.tick}"]
    :section(from, to, ticks) => {
      var row: List<Text> = [
        place(gate, track),
        "{to.tick}",
        precision.text(ticks),
        track.speed(from, to).to_fixed(2),
      ]
      if from.gate != gate - 1 { row.push("from {place(from.gate, track)}") }
      row
    }
  }
}

fn total_row(run: Run, track: Track, precision: Precision) -> List<Text> {
  var row: List<Text> = ["total", "", precision.text(run.total())]
  (from, to) = (run.first().gate, run.last().gate)
  if from != 0 or to != track.finish() {
    row.append(["", "only {place(from, track)} to {place(to, track)}"])
  }

  row
}

fn absent_part(absent: [Starter]) -> Text {
  var text = "No run was found for:\n"
  for starter in absent {
    when = if starter.start is some(start) { " at {clock(start)}" } else { "" }
    text.add("  {printf.replace_control_chars(starter.athlete)}{when}\n")
  }

  text
}

fn discards_part(discards: [Discard], track: Track) -> Text {
  if discards.is_empty() { return "Nothing was discarded.\n" }
  var rows: List<List<Text>> = [["at", "gate", "tick", "lasted", "reason"]]
  for discard in discards {
    event = discard.event
    rows.push([
      clock(event.tick),
      place(event.gate, track),
      "{event.tick}",
      "{seconds(event.duration)}",
      discard.reason.description,
    ])
  }

  "Discarded:\n{indented_table(rows)}"
}

// Both tables have four columns of numbers, and then words.
fn indented_table(rows: [List<Text>]) -> Text {
  text = unicode.format_table(rows, [:right, :right, :right, :right])
  text.lines().map(line => "  {line}\n").join("")
}

fn place(gate: Gate, track: Track) -> Text { "{metres_text(track.positions[gate])} m" }

// Gives the time since power-on as a start list does.
fn clock(tick: Tick) -> Text {
  elapsed = tick / ticks_per_second
  "{elapsed / 60}:{(elapsed % 60).zero_pad(2)}"
}
