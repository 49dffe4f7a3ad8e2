// The start list, which says who ran, in what order, and perhaps when.
import csv
import unicode
import ./breaks { Tick, ticks_per_second }

pub data Starter { athlete: Text, start: Tick? }

pub data Invalid { line: Int, problem: Text }

pub Invalid is Shown {
  fn text(self) -> Text { "line {@line}: {@problem}" }
}

// Reads minutes and seconds since power-on, such as 12:05.
fn parse_start(text: Str) -> Tick? {
  (before, some(after)) = text.trim().cut(':') else return none
  minutes = try u32.of(try before.to_u64())
  seconds = try after.to_u64()
  if after.size != 2 or seconds >= 60 { return none }
  Tick.of((Int(minutes) * 60 + Int(seconds)) * ticks_per_second)
}

// Returns the first column in which a row has a start, if the list has no column for starts.
fn find_misplaced_start(names: [Text], row: [Text]) -> Size? {
  if names.has("start") { return none }
  for column, cell in row {
    if names[column] != "athlete" and parse_start(cell) is not none { return column }
  }

  none
}

fn column_label(headings: [Text], column: Size) -> Text {
  heading = headings[column].trim()
  if heading.is_blank() { "column {column + 1}" } else { "the column \"{heading}\"" }
}

pub fn parse(text: Str) -> List<Starter> {
  var rows = csv.named_reader(text, ',')
  headings = rows.names
  rows.rename_columns(name => name.trim().lower_ascii())
  if not rows.names.has("athlete") {
    fail Invalid { line: 1, problem: "no column is headed athlete" }
  }

  var starters = List<Starter>(), latest = -1
  while rows.next() {
    line = rows.line
    if find_misplaced_start(rows.names, rows.row) is some(column) {
      label = column_label(headings, column)
      fail Invalid { line, problem: "{label} has a time, but start times belong under `start`" }
    }

    athlete = unicode.trim(rows.get("athlete") else panic("the header was checked"))
    if athlete.is_empty() { fail Invalid { line, problem: "the athlete has no name" } }
    var start: Tick? = none
    if rows.get("start") is some(cell) and not cell.is_blank() {
      tick = parse_start(cell) else fail Invalid { line, problem: "a start must be like 12:05" }
      if tick <= latest {
        fail Invalid { line, problem: "a start must be after those above it" }
      }

      latest = tick
      start = tick
    }

    starters.push(Starter { athlete, start })
  }

  starters
}
