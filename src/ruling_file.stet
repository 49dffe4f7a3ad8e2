// Reads the coach's file of rulings, and finds each break that it names in the dump. sheet.stet
// says how that differs from reading the start list.
import csv
import unicode
import ./breaks { Break }
import ./sheet { Header, Invalid, next_filled }
import ./timeline { Timeline }
import ./track { Hundredths, Track }

pub type Verdict = drop | confirm | void

// One row of the file, with its breaks in the order that they were written.
pub data Ruling { line: Size, verdict: Verdict, breaks: List<Break> }

// `width` is the number of headings, and the other fields are positions among them.
type Columns { width: Size, ruling: Size, breaks: Size }

// This is wider than what `parse_place` accepts, so that a break is noticed in the middle of a
// remark.
fn mentions_break(cell: Str) -> Bool {
  any i in 2..cell.size {
    cell[i - 2].is_digit() and cell[i - 1] == '@' and cell[i].is_digit()
  }
}

fn read_header(edit rows: csv.Reader) -> Columns {
  header = Header.read(edit rows, heading => unicode.trim(heading))
  if header.headings.any(
    heading => heading.cut('\n') is (_, some(below)) and mentions_break(below)
  ) {
    fail Invalid { line: header.line, problem: "a quote joins the header to a ruling below it" }
  }

  Columns {
    width: header.width(),
    ruling: header.column("ruling"),
    breaks: header.column("breaks"),
  }
}

// A break in any column but `breaks` would be left out of its ruling. Past the last heading, an @
// is enough to be taken for one. Under a heading it isn't, since that may be a remark.
fn Columns.check_no_stray_break(self, row: [Text], line: Size) {
  problem = if any column in @width..row.size { row[column].has('@') } {
    "breaks must be separated by spaces, and not commas"
  } else if any column, cell in row { column != @breaks and mentions_break(cell) } {
    "a break belongs under `breaks`, with spaces and not commas between breaks"
  } else {
    return
  }

  fail Invalid { line, problem }
}

// Reads a distance and a tick, such as 10@118000.
fn parse_place(word: Str) -> (Hundredths, Int)? {
  (distance, some(tick)) = word.cut('@') else return none
  (try Hundredths.read(distance), try Int.of(try tick.to_u64()))
}

fn find_break(word: Str, line: Size, recorded: Timeline, track: Track) -> Break {
  claim if succeeds { recorded.has(result) }

  (distance, tick) = parse_place(word)
    else fail Invalid { line, problem: "a break must be like 10@118000, and not {word}" }
  if track.positions.find_where(position => position == distance) is some(gate)
      and recorded.between(gate, tick, tick) is [found] {
    return found
  }

  fail Invalid { line, problem: "the dump has no break {word}" }
}

fn Columns.read(self, row: [Text], line: Size, recorded: Timeline, track: Track) -> Ruling {
  claim if succeeds {
    every event in result.breaks { recorded.has(event) }
  }

  verdict = Verdict.from_name(unicode.trim(row.get(@ruling) else "").lower_ascii())
    else fail Invalid { line, problem: "a ruling must be drop, confirm or void" }
  words = unicode.words(row.get(@breaks) else "")
  if words.is_empty() { fail Invalid { line, problem: "the ruling has no breaks" } }
  @check_no_stray_break(row, line)
  Ruling { line, verdict, breaks: words.map(word => find_break(word, line, recorded, track)) }
}

// The dump's breaks have to be in order of time.
pub fn parse(text: Str, given: [Break], track: Track) -> List<Ruling> {
  claim if succeeds {
    every row in result {
      every event in row.breaks { given.has(event) }
    }
  }

  var rows = csv.reader(text, ',')
  columns = read_header(edit rows)
  recorded = Timeline(given)
  var found = List<Ruling>()
  while next_filled(edit rows) {
    found.push(columns.read(rows.row, rows.line, recorded, track))
  }

  found
}
