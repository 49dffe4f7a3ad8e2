import ./runs { Run }
import ./samples { hit, track_of }
import ./session { Doubt }

const header = "athlete,from_m,to_m,seconds\n"

fn attempt_of(athlete: Str, milliseconds: Int, doubts: [Doubt] = []) -> Attempt {
  Attempt { run: Run([hit(0, 0, 90), hit(1, milliseconds, 30)]), row: 0, athlete, doubts }
}

test "a best is set, kept, equalled and improved, however the name is typed" {
  var bests = Bests.from_csv("")
  attempts = [("Dane", 4200), ("dane", 4300), ("DANE", 4200), ("Dane", 4100)].map(
    ((athlete, milliseconds)) => attempt_of(athlete, milliseconds)
  )
  expect bests.record(attempts, track_of("0,30")) == [:first, none, :equalled, :improved(4.2)]
  expect bests.to_csv() == "{header}Dane,0.00,30.00,4.1000\n"
}

test "no doubt of any kind lets a run set or improve a best" {
  saved = "{header}Dane,0.00,30.00,4.2000\n"
  var bests = Bests.from_csv(saved)
  doubtful = attempt_of(each("Dane", "Keisha"), 3000, [each(Doubt.all)])
  expect bests.record([doubtful], track_of("0,30")) == [none]
  expect bests.to_csv() == saved
}

test "each athlete has their own best for each stretch of track" {
  var bests = Bests.from_csv("{header}Dane,0,30,4.2\n")
  expect bests.record([attempt_of("Dane", 3300)], track_of("20,50")) == [:first]
  expect bests.record([attempt_of("Keisha", 4100)], track_of("0,30")) == [:first]
  expect bests.to_csv()
    == "{header}Dane,0.00,30.00,4.2000\nDane,20.00,50.00,3.3000\nKeisha,0.00,30.00,4.1000\n"
}

test "what's saved reads back the same" (offers: List<Best>) {
  var bests = Bests {}
  for best in offers { _ = bests.offer(best) }
  for athlete in ["=1+1", "'=2", "Brown, \"Dane\""] {
    _ = bests.offer(Best { athlete, from: 0, to: 30, time: 4 })
  }

  expect Bests.from_csv(bests.to_csv()) == bests
}

test "a file that saving would damage is refused" {
  expect Bests.from_csv("athlete,from_m,to_m,seconds,note\n") fails BadFile.wrong_header
  expect Bests.from_csv("{header}Dane,0,30,4.2\ndane,0,30,4.1\n") fails BadFile.repeated(3)
  time = each("0", "-1", "4.12345", "")
  expect Bests.from_csv("{header}Dane,0,30,{time}\n") fails csv.RecordError { line: 2, .. }
}

test "of split rows, the upper of the quickest stands where the first was" {
  rows = "Ann Lee,0,30,4.3\nBo,0,30,3.9\nann  LEE,0,30,4.2\nAnn\tLee,0,30,4.2\n"
  var bests = Bests.from_csv("{header}{rows}")
  expect bests.record([attempt_of("Ann\u{a0}Lee", 4200)], track_of("0,30")) == [:equalled]
  expect bests.to_csv() == "{header}ann  LEE,0.00,30.00,4.2000\nBo,0.00,30.00,3.9000\n"

  // A row that was beaten still can't be repeated.
  expect Bests.from_csv("{header}{rows}ANN LEE ,0,30,4.4\n") fails BadFile.repeated(6)
}

// Names with the same `spelling` differ only in case, or in the space around them.
table Name  | typed: Str              | person: Int | spelling: Int {
  plain     | "Ann Lee"               | 1           | 1
  capitals  | " ANN lee "             | 1           | 1
  doubled   | "Ann  Lee"              | 1           | 2
  mixed     | "ann  LEE"              | 1           | 2
  tab       | "Ann\tLee"              | 1           | 3
  no_break  | "Ann\u{a0}Lee"          | 1           | 4
  stretched | "Ann \u{202f}\n\tLee"   | 1           | 5
  joined    | "AnnLee"                | 2           | 6
  moved     | "An nLee"               | 3           | 7
  long      | "Ann Lee Chin"          | 4           | 8
  longer    | "Ann   Lee\u{a0}\tChin" | 4           | 9
}

// There are few times and distances, so that they're often the same.
type Quick = Int where 3 <= it <= 5

table Stretch | from: Int | to: Int {
  standing    | 0         | 30
  flying      | 10        | 30
  short       | 0         | 20
}

data Mark { name: Name, over: Stretch, time: Quick }

fn file_of(marks: [Mark]) -> Text {
  rows = marks.map(mark => {
    "\"{mark.name.typed}\",{mark.over.from}.00,{mark.over.to}.00,{mark.time}.0000\n"
  })

  "{header}{rows.join("")}"
}

// A plain model of the bests, which is told who is who.
fn note(edit standing: List<Mark>, mark: Mark) -> Achievement? {
  for edit best in standing {
    if best.name.person != mark.name.person or best.over != mark.over { continue }
    if mark.time > best.time { return none }
    if mark.time == best.time { return :equalled }
    return :improved(seconds(replace(edit best, mark).time * 10_000))
  }

  standing.push(mark)
  :first
}

test "a file and a session give the bests of a plain model" (rows: List<Mark>, ran: List<Mark>) {
  var saved = List<Mark>(), standing = List<Mark>()
  for row in rows {
    if saved.any(above => above.name.spelling == row.name.spelling and above.over == row.over) {
      line = file_of(saved).count("\n") + 1
      expect refusal_of(file_of(saved + [row])) == "{BadFile.repeated(line)}"
    } else {
      saved.push(row)
      _ = note(edit standing, row)
    }
  }

  var bests = Bests.from_csv(file_of(saved))
  expect csv.rows(bests.to_csv(), ',') == csv.rows(file_of(standing), ',')
  for mark in ran {
    attempt = attempt_of(mark.name.typed, mark.time * 1000)
    track = track_of("{mark.over.from},{mark.over.to}")
    expect bests.record([attempt], track) == [note(edit standing, mark)]
    expect csv.rows(bests.to_csv(), ',') == csv.rows(file_of(standing), ',')
  }
}

fn refusal_of(text: Str) -> Text? {
  _ = Bests.from_csv(text) catch e { return "{e}" }
  none
}
