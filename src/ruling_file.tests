import random
import ./samples { sprint, track_of }

// The breaks are 0@10000, 9.14@28500, 20@40500 and 30@52000.
fn read(text: Str) -> List<Ruling> { parse(text, sprint(1000), track_of("0,9.14,20,30")) }

fn refusal_of(text: Str) -> Text? {
  _ = read(text) catch e { return "{e}" }
  none
}

test "a file from a spreadsheet is read, whatever its other columns and blank rows" {
  [start, second, _, finish] = sprint(1000) else panic("a sprint has four breaks")
  header = "\u{feff},\r\nwhy, BREAKS ,why,Ruling\u{a0},\r\n"
  expect read("{header}\"a, b\", 30@52000 \u{a0}\t0@10000,c@d, Drop ,\r\n \r\n,9.14@28500,,CONFIRM")
    == [
      Ruling { line: 3, verdict: :drop, breaks: [finish, start] },
      Ruling { line: 5, verdict: :confirm, breaks: [second] },
    ]
}

test "a header by itself has no rulings" {
  expect read(each("ruling,breaks", "ruling,breaks\n,\n\n,,,\n")) == []
}

test "distances are compared as numbers" {
  written = each("9.14@28500 20@40500", "9.140@28500 20.0@40500", "09.14@28500 20.000@040500")
  expect read("ruling,breaks\ndrop,{written}\n")[0].breaks == sprint(1000)[1..3]
}

test "a row may leave out a remark, or have one too many" {
  expect read("ruling,breaks,why\ndrop,0@10000{each("", ",", ",a boy, in red")}\n")
    == read("ruling,breaks\ndrop,0@10000\n")
}

test "a header that lacks a column, or repeats one, is refused" {
  (text, message) = each(
    ("", "line 1: no column is headed ruling"),
    ("drop,0@10000\n", "line 1: no column is headed ruling"),
    (",\n\nruling,break\n", "line 3: no column is headed breaks"),
    ("ruling,breaks, Breaks\n", "line 1: more than one column is headed breaks"),
  )
  expect refusal_of(text) == message
}

fn refusal_of_row(row: Str) -> Text? { refusal_of("ruling,breaks\ndrop,30@52000\n\n{row}\n") }

test "a row is refused if its ruling is unknown, or if breaks are missing or would be lost" {
  expect refusal_of_row(each("keep,0@10000", ",0@10000", "drop 0@10000", ",,why"))
    == "line 4: a ruling must be drop, confirm or void"
  expect refusal_of_row(each("drop", "drop,", "drop, ")) == "line 4: the ruling has no breaks"
  expect refusal_of_row("drop,0@10000,20@40500")
    == "line 4: breaks must be separated by spaces, and not commas"
}

test "a digit, an @ and a digit are refused in any other column, and a remark may have less" {
  (before, after) = each(("why,", ""), ("", ",why"), ("", ","), ("", ",Breaks 2"))
  (cell, is_refused) = each(
    ("20@40500", true),
    ("1@2", true),
    ("é a@b as at 5@6 m", true),
    ("\"two\nlines, 0@1\"", true),
    ("fell @ 20 m", false),
    ("20@ 5 @5 5@", false),
    ("@", false),
  )
  row = if before == "" { "void,0@10000,{cell}" } else { "{cell},void,0@10000" }
  message = "line 3: a break belongs under `breaks`, with spaces and not commas between breaks"
  expect refusal_of("{before}ruling,breaks{after}\n\n{row}\n")
    == if is_refused { message } else { none }
}

test "ditto marks that would hide a ruling are refused, but a heading may show an example" {
  expect refusal_of("ruling,breaks,why\nvoid,0@10000,\"\nvoid,20@40500,\"\n")
    == "line 2: a break belongs under `breaks`, with spaces and not commas between breaks"
  expect refusal_of("ruling,breaks,\"\nvoid,20@40500,\"\n")
    == "line 1: a quote joins the header to a ruling below it"
  expect refusal_of("ruling,breaks,why 0@1 is wrong\n") is none
}

test "a badly written break is refused" {
  word = each(
    "0",
    "0@",
    "@10000",
    "0m@10000",
    "0@1.0000",
    "0@-10000",
    "0@10000@1",
    "0@10000;20@40500",
    "9.141@28500",
    "0@9223372036854775808",
  )
  expect refusal_of_row("drop,20@40500 {word}")
    == "line 4: a break must be like 10@118000, and not {word}"
}

test "a break is refused unless the dump has it at just that gate and tick" {
  word = each("0@9999", "0@10001", "20@10000", "1@28500", "-20@40500", "0@9223372036854775807")
  expect refusal_of_row("drop,20@40500 {word}") == "line 4: the dump has no break {word}"
}

const places: List<Text> = ["0@10000", "9.14@28500", "20@40500", "30@52000"]
const remarks: List<Text> = ["", "fell @ 20 m", "20@ the line", "lane@2", "a@b", "\""]
const separators: List<Text> = [" ", " ", " ", ",", ", ", ",,", ",see ", ",@", "\nvoid,"]

// Types a file in which each break is written once. A break may land in any cell, and a stray quote
// may join lines. Returns whether the file was read.
fn check_nothing_lost(seed: Int) -> Bool {
  var rng = random.new(seed)
  var text = "ruling,breaks"
  while rng.chance(0.6) { text.add(",{remarks[rng.below(remarks.size)]}") }
  for index, place in places {
    separator = if index == 0 { "\nvoid," } else { separators[rng.below(separators.size)] }
    if index > 0 and separator.has('\n') { text.add(",{remarks[rng.below(remarks.size)]}") }
    text.add("{separator}{place}")
  }

  text.add(",{remarks[rng.below(remarks.size)]}\n")
  rows = read(text) catch _ { return false }
  expect rows.flat_map(row => row.breaks) == sprint(1000)
  true
}

test "every break that's typed is in a ruling, or else the file is refused" {
  expect List.filled_by(20_000, seed => check_nothing_lost(seed)).count(was_read => was_read) >= 500
}
