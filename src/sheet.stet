// What the start list and the file of rulings have in common. The coach types both, so blank rows
// are skipped, and a column is found by its heading, in any case and in any place.
//
// They differ in these ways, and each reader has the code for its own side:
// - Spaces around a heading. A start list ignores only ASCII ones, and a file of rulings any kind,
//   such as a no-break space.
// - A repeated heading. A start list refuses any, and a file of rulings only one that it reads.
// - A row that's wider or narrower than the header. Only a start list refuses that.
// - Spare columns. Each refuses what it would lose there, which is a start time or a break. A file
//   of rulings also looks for one in its header.
import csv

pub data Invalid { line: Int, problem: Text }

pub Invalid is Shown {
  fn text(self) -> Text { "line {@line}: {@problem}" }
}

// Moves to the next row that has something in it, and returns false if there's none.
pub fn next_filled(edit rows: csv.Reader) -> Bool {
  while rows.next() {
    if not rows.row.all(cell => cell.is_blank()) { return true }
  }

  false
}

// `headings` are as typed, and `names` are the same without their case or the spaces around them.
pub data Header { line: Size, headings: List<Text>, names: List<Text> }

// Takes the first filled row as the header. A file that has no such row has no headings.
pub fn Header.read(edit rows: csv.Reader, trim: fn(Str) -> Text) -> Header {
  if not next_filled(edit rows) { return Header { line: 1, headings: [], names: [] } }
  Header {
    line: rows.line,
    headings: rows.row,
    names: rows.row.map(heading => trim(heading).lower_ascii()),
  }
}

pub fn Header.width(self) -> Size { @headings.size }

pub fn Header.optional_column(self, name: Str) -> Size? {
  if @names.count(other => other == name) > 1 {
    fail Invalid { line: @line, problem: "more than one column is headed {name}" }
  }

  @names.find_where(other => other == name)
}

pub fn Header.column(self, name: Str) -> Size {
  @optional_column(name) else fail Invalid { line: @line, problem: "no column is headed {name}" }
}
