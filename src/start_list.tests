test "a list from a spreadsheet is read" {
  expect parse("\u{feff}Athlete, Start,Form\r\n\"Brown, Dane\",1:05,4B\r\n Keisha ,,5A\r\n") == [
    Starter { athlete: "Brown, Dane", start: 650_000 },
    Starter { athlete: "Keisha", start: none },
  ]
}

test "a mistake in the list is refused with its line" {
  expect parse("Keisha\nDane\n") fails Invalid { line: 1, .. }
  row = each(" ,2:00", "B,90", "B,1:60", "B,2:5", "B,-2:00", "B,1:00", "B,0:30", "B,9999999:00")
  expect parse("athlete,start\nA,1:00\n{row}\n") fails Invalid { line: 3, .. }
}

test "a start with hours or tenths is refused" {
  expect refusal_of("athlete,start\nA,{each("0:00:40", "0:40.5")}\n")
    == "line 2: a start must be like 12:05"
}

// What a coach might put beside a name, and whether it counts as a time.
table Cell   | text: Str                | is_time: Bool {
  empty      | ""                       | false
  form       | "4B"                     | false
  seconds    | "12.05"                  | false
  no_minutes | ":40"                    | false
  no_seconds | "12:"                    | false
  remark     | "1: fast"                | false
  lane       | "A1:2"                   | false
  decimal    | "1.5:2"                  | false
  ratio      | "2:5"                    | true
  no_second  | "1:60"                   | true
  too_late   | "9999999:00"             | true
  huge       | "99999999999999999999:0" | true
  zero       | "0:00"                   | true
  padded     | " 12:05 "                | true
  hours      | "0:00:40"                | true
  tenths     | "0:40.5"                 | true
  morning    | "9:15 am"                | true
}

test "no start is ever dropped from a list with no start column" (rows: List<[Cell; 3]>) {
  headings: List<Text> = ["Start Time", "", ""]
  labels: List<Text> = ["the column \"Start Time\"", "column 3", "column 4"]
  athlete_at = each(0, 1)

  // A name may look like a time.
  var text = ""
  for cells in [headings] + rows.map(row => row.map(cell => "{cell.text}")) {
    name: Text = if text.is_empty() { "athlete" } else { "1:05" }
    text.add("{(cells[..athlete_at] + [name] + cells[athlete_at..]).join(",")}\n")
  }

  for index, row in rows {
    column = row.find_where(cell => cell.is_time) else continue
    problem = "{labels[column]} has a time, but start times belong under `start`"
    expect refusal_of(text) == "line {index + 2}: {problem}"
    return
  }

  expect parse(text) == List.filled(rows.size, Starter { athlete: "1:05", start: none })
}

test "beside a start column, other columns change nothing" (before: Cell, after: Cell) {
  start = each("", "0:10")
  expect parse("800 m,athlete, START,time\n{before.text},Bo,{start},{after.text}\n")
    == parse("athlete,start\nBo,{start}\n")
}

table BlankRow | text: Str {
  nothing      | ""
  space        | " "
  narrow       | ","
  full         | ",,"
  wide         | ",,,,"
  spaced       | " ,\t,\u{a0}"
  quoted       | "\"\""
  two_lines    | "\" \n\",,"
}

// Puts blank rows above each row, and below the last.
fn padded(rows: [Text], gaps: [List<BlankRow>], ending: Str) -> Text {
  var text = ""
  for index, gap in gaps {
    for blank in gap { text.add("{blank.text}{ending}") }
    if rows.get(index) is some(row) { text.add("{row}{ending}") }
  }

  text
}

test "blank rows change nothing, wherever they are" (gaps: [List<BlankRow>; 4]) {
  text = padded(["athlete,start,form", "Ann,0:10,4B", "Bo,,"], gaps, each("\n", "\r\n"))
  expect parse("{each("", "\u{feff}")}{text}")
    == [Starter { athlete: "Ann", start: 100_000 }, Starter { athlete: "Bo", start: none }]
}

test "a mistake among blank rows is refused with its true line" (gaps: [List<BlankRow>; 3]) {
  // The mistake is on the line that has a !, and # stands for its number.
  ragged = "a row has a different number of cells than the header, on line #"
  repeated = "{csv.ErrorKind.duplicate_column.message()}, on line #"
  (header, row, message) = each(
    ("athlete,start,form", ",,!", "line #: the athlete has no name"),
    ("athlete,start,form", " ,0:10,!", "line #: the athlete has no name"),
    ("athlete,start,form", "Bo!,", ragged),
    ("athlete,start,form", "Bo!,,,", ragged),
    ("athlete,start, Start,!", "Bo,,,", repeated[..]),
    ("athlete, , ,!", "Bo,,,", repeated[..]),
    ("name!", "Bo", "line #: no column is headed athlete"),
  )
  text = padded([header, row], gaps, "\n")
  line = text.cut('!').0.count("\n") + 1
  expect refusal_of(text) == message.replace("#", "{line}")
}

fn refusal_of(text: Str) -> Text? {
  _ = parse(text) catch e { return "{e}" }
  none
}
