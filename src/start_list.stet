// The start list, which says who ran, in what order, and perhaps when.
import csv
import unicode
import ./breaks { Tick, ticks_per_second }
import ./sheet { Invalid, next_filled }

pub data Starter { athlete: Text, start: Tick? }

// Reads minutes and seconds since power-on, such as 12:05.
fn parse_start(text: Str) -> Tick? {
  (before, some(after)) = text.trim().cut(':') else return none
  minutes = try u32.of(try before.to_u64())
  seconds = try after.to_u64()
  if after.size != 2 or seconds >= 60 { return none }
  Tick.of((Int(minutes) * 60 + Int(seconds)) * ticks_per_second)
}

// This is wider than what `parse_start` accepts, so that a list of times such as 0:00:40 isn't
// taken for a list with none.
fn looks_like_time(cell: Str) -> Bool {
  (before, some(after)) = cell.trim().cut(':') else return false
  not before.is_empty()
    and before.bytes.all(byte => byte.is_digit())
    and after.get(0) is some('0'..='9')
}

// `headings` are as typed, and the other fields are positions among them.
type Columns { headings: List<Text>, athlete: Size, start: Size? }

fn read_header(edit rows: csv.Reader) -> Columns {
  problem = "no column is headed athlete"
  if not next_filled(edit rows) { fail Invalid { line: 1, problem } }
  names = rows.row.map(heading => heading.trim().lower_ascii())
  if has_repeat(rows.row) or has_repeat(names) {
    fail csv.ParseError { line: rows.line, kind: :duplicate_column }
  }

  athlete = names.find("athlete") else fail Invalid { line: rows.line, problem }
  Columns { headings: rows.row, athlete, start: names.find("start") }
}

// Any number of headings may be empty.
fn has_repeat(headings: [Text]) -> Bool {
  given = headings.filter(heading => not heading.is_empty())
  Set.of(given).size < given.size
}

// Returns the first column in which a row has a time, if the list has no column for starts.
fn Columns.find_misplaced_start(self, row: [Text]) -> Size? {
  if @start is not none { return none }
  for column, cell in row {
    if column != @athlete and looks_like_time(cell) { return column }
  }

  none
}

fn Columns.label(self, column: Size) -> Text {
  heading = @headings[column].trim()
  if heading.is_blank() { "column {column + 1}" } else { "the column \"{heading}\"" }
}

pub fn parse(text: Str) -> List<Starter> {
  // csv.named_reader would refuse a blank row of another width, or take one for the header.
  var rows = csv.reader(text, ',')
  columns = read_header(edit rows)

  var starters = List<Starter>(), latest = -1
  while next_filled(edit rows) {
    (row, line) = (rows.row[..], rows.line)
    if row.size != columns.headings.size { fail csv.ParseError { line, kind: :wrong_cell_count } }
    if columns.find_misplaced_start(row) is some(column) {
      label = columns.label(column)
      fail Invalid { line, problem: "{label} has a time, but start times belong under `start`" }
    }

    athlete = unicode.trim(row[columns.athlete])
    if athlete.is_empty() { fail Invalid { line, problem: "the athlete has no name" } }
    var start: Tick? = none
    if columns.start is some(column) and not row[column].is_blank() {
      tick = parse_start(row[column])
        else fail Invalid { line, problem: "a start must be like 12:05" }
      if tick <= latest {
        fail Invalid { line, problem: "a start must be after those above it" }
      }

      latest = tick
      start = tick
    }

    starters.push(Starter { athlete, start })
  }

  starters
}
