// The start list, which says who ran, in what order, and perhaps when. sheet.stet says how
// reading it differs from reading the rulings.
import csv
import unicode
import ./breaks { Tick, ticks_per_second }
import ./sheet { Header, Invalid, next_filled }

pub data Starter { athlete: Text, start: Tick? }

// Reads minutes and seconds since power-on, such as 12:05.
fn parse_start(text: Str) -> Tick? {
  (before, some(after)) = text.trim().cut(':') else return none
  minutes = try u32.of(try before.to_u64())
  seconds = try after.to_u64()
  if after.size != 2 or seconds >= 60 { return none }
  Tick.of((Int(minutes) * 60 + Int(seconds)) * ticks_per_second)
}

// This is wider than what `parse_start` accepts, so that a list of times such as 0:00:40 isn't
// taken for a list with none.
fn looks_like_time(cell: Str) -> Bool {
  (before, some(after)) = cell.trim().cut(':') else return false
  not before.is_empty()
    and before.bytes.all(byte => byte.is_digit())
    and after.get(0) is some('0'..='9')
}

// `athlete` and `start` are positions in the header.
type Columns { header: Header, athlete: Size, start: Size? }

fn read_header(edit rows: csv.Reader) -> Columns {
  header = Header.read(edit rows, heading => heading.trim())

  // Two headings that are the same spaces are a repeat too, though their names are empty.
  if has_repeat(header.headings) or has_repeat(header.names) {
    fail csv.ParseError { line: header.line, kind: :duplicate_column }
  }

  Columns { header, athlete: header.column("athlete"), start: header.optional_column("start") }
}

// Any number of headings may be empty.
fn has_repeat(headings: [Text]) -> Bool {
  given = headings.filter(heading => not heading.is_empty())
  Set.of(given).size < given.size
}

// Returns the first column in which a row has a time, if the list has no column for starts.
fn Columns.find_misplaced_start(self, row: [Text]) -> Size? {
  if @start is not none { return none }
  for column, cell in row {
    if column != @athlete and looks_like_time(cell) { return column }
  }

  none
}

fn Columns.label(self, column: Size) -> Text {
  heading = @header.headings[column].trim()
  if heading.is_blank() { "column {column + 1}" } else { "the column \"{heading}\"" }
}

// Refuses a row whose cells aren't under the right headings.
fn Columns.check_layout(self, row: [Text], line: Size) {
  if row.size != @header.width() { fail csv.ParseError { line, kind: :wrong_cell_count } }
  if @find_misplaced_start(row) is some(column) {
    problem = "{@label(column)} has a time, but start times belong under `start`"
    fail Invalid { line, problem }
  }
}

fn Columns.read_athlete(self, row: [Text], line: Size) -> Text {
  athlete = unicode.trim(row[@athlete])
  if athlete.is_empty() { fail Invalid { line, problem: "the athlete has no name" } }
  athlete
}

fn Columns.read_start(self, row: [Text], line: Size) -> Tick? {
  cell = row[try @start]
  if cell.is_blank() { return none }
  start = parse_start(cell) else fail Invalid { line, problem: "a start must be like 12:05" }
  start
}

fn Columns.read(self, row: [Text], line: Size) -> Starter {
  @check_layout(row, line)
  Starter { athlete: @read_athlete(row, line), start: @read_start(row, line) }
}

pub fn parse(text: Str) -> List<Starter> {
  // csv.named_reader would refuse a blank row of another width, or take one for the header.
  var rows = csv.reader(text, ',')
  columns = read_header(edit rows)

  var starters = List<Starter>(), latest = -1
  while next_filled(edit rows) {
    starter = columns.read(rows.row, rows.line)
    if starter.start is some(start) {
      if start <= latest {
        fail Invalid { line: rows.line, problem: "a start must be after those above it" }
      }

      latest = start
    }

    starters.push(starter)
  }

  starters
}
