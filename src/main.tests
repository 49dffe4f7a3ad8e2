// Sets the scene for the tests in command/, which has a file for each subject. They run the real
// main, and the real C code, on a simulated machine. Each makes a Scene and plays it:
//
//   test "a list of one athlete names the one run" with scenarios {
//     scene = Scene { ..three_gates, list: "athlete\nBo\n" }
//     scene.play(() => {
//       expect scene.run().stdout.starts_with("Run 1 at 0:05: Bo\n")
//     })
//   }
import random
import server/scenarios { CommandResult, read_file, run_command, write_file }
import ./drawn { Drawn, draw }
import ./drawn_rulings { as_csv, draw_rulings, is_section, named_by, session_under }
import ./ruling_file { Ruling, Verdict }

// What the coach has after a session. Each break is written as gate,tick,duration, with white space
// between one break and the next.
pub data Scene {
  gates: Text = "0,10,20,30",
  breaks: Text,
  list: Text = "athlete\nAnn\n",
  bests: Text? = none,
}

pub fn Scene.events(self) -> Text {
  "gate,tick,duration\n{@breaks.words().map(event => "{event}\n").join("")}"
}

// Takes the steps on a machine that has the files events.csv, dump, list and perhaps bests.
pub fn Scene.play(self, steps: fn()) {
  scenarios.run(main, autostart: false, () => {
    write_file("events.csv", @events())
    write_file("list", @list)
    if @bests is some(saved) { write_file("bests", saved) }
    expect run_command("pack events.csv --out dump") == CommandResult {}
    steps()
  })
}

// Returns the command that prints the scene's report, and keeps no bests.
pub fn Scene.command(self) -> Text { "runs dump --gates {@gates} --start-list list" }

// Prints the report, and updates the bests.
pub fn Scene.run(self, options: Str = "") -> CommandResult {
  run_command("{@command()} --bests bests {options}")
}

pub fn Scene.run_ruled(self, rulings: Str, options: Str = "") -> CommandResult {
  write_file("rulings", rulings)
  @run("--rulings rulings {options}")
}

// Keisha runs 3.05 s at 0:05.
pub const three_gates = Scene {
  gates: "0,10,20",
  breaks: "0,50000,900 1,68500,350 2,80500,300",
  list: "athlete\nKeisha\n",
}

pub fn refused(exit_code: u8, message: Str) -> CommandResult {
  CommandResult { exit_code, stderr: "sprintgate: {message}\n" }
}

const demo_events: [u8] = embed "../demo/events.csv"
const demo_list: [u8] = embed "../demo/start-list.csv"
const demo_report: [u8] = embed "../demo/report.txt"

test "the demo's report has its runs, blanks and discards" with scenarios {
  scenarios.run(
    main,
    autostart: false,
    files: [("events", demo_events), ("list", demo_list)],
    () => {
      expect run_command("pack events --out dump") == CommandResult {}
      expect run_command("runs dump --gates 0,10,20,30 --start-list list")
        == CommandResult { stdout: demo_report.utf8_lossy() }
    },
  )
}

pub const bests_header = "athlete,from_m,to_m,seconds\n"

// One run of 4.1 s, at 0:10.
pub const clean_run = Scene { breaks: "0,100000,900 1,118000,350 2,130000,300 3,141000,280" }

// Returns the report of `clean_run`.
pub fn reported(athlete: Str, remark: Str = "") -> CommandResult {
  stdout = """
    Run 1 at 0:10: {athlete}
       gate    tick  seconds   m/s
        0 m  100000
       10 m  118000   1.8000  5.56
       20 m  130000   1.2000  8.33
       30 m  141000   1.1000  9.09
      total           4.1000
    {remark}
    Nothing was discarded.

    """
  CommandResult { stdout }
}

pub const first_best = "  personal best, the first over this distance\n"
pub const anns_new_row = "Ann Lee,0.00,30.00,4.1000\n"

pub fn Scene.of(drawn: Drawn) -> Scene {
  starters = drawn.starters.map(starter => {
    "{starter.athlete},{starter.start.map(start => report.minutes_and_seconds(start)) else ""}\n"
  })

  Scene {
    gates: drawn.metres.join(","),
    breaks: drawn.given.map(event => "{event.gate},{event.tick},{event.duration}").join(" "),
    list: "athlete,start\n{starters.join("")}",
  }
}

fn run_drawn(drawn: Drawn, options: Str) -> CommandResult {
  rows = drawn.given.map(event => "{event.gate},{event.tick},{event.duration}\n")
  write_file("rows", "gate,tick,duration\n{rows.join("")}")
  starters = drawn.starters.map(starter => {
    "{starter.athlete},{starter.start.map(start => report.minutes_and_seconds(start)) else ""}\n"
  })

  write_file("list", "athlete,start\n{starters.join("")}")
  expect run_command("pack rows --out dump") == CommandResult {}
  gates = drawn.metres.join(",")
  run_command("runs dump --gates {gates} --start-list list --bests bests {options}")
}

// Holds the file of bests against a report, if there was no such file before it.
pub fn check_saved_bests(printed: report.Printed) {
  var quickest = Map<Text, Int>()
  for shown in printed.runs {
    is_doubtful = shown.remarks.any(remark => remark.starts_with("doubtful"))
    is_best = not is_doubtful and shown.total < (quickest.get(shown.name) else Int.max_value())
    expect shown.remarks.any(remark => remark.starts_with("personal best")) == is_best
    if is_best { quickest[shown.name] = shown.total }
  }

  text = read_file("bests") else panic("the bests should be saved")
  saved = text.lines()[1..].map(line => line.split(',').list())
  expect saved.map(cells => "{cells[0]}") == quickest.keys()
  expect saved.map(cells => report.ticks_in(cells[3])) == quickest.values()
}

// A bystander crosses the start just before Ann, Bo slows to a jog after 10 m, and Cy runs cleanly.
const day_events = """
  gate,tick,duration
  0,92000,2000
  0,99400,200
  0,100000,900
  1,117700,130
  1,118000,350
  2,130000,300
  3,141000,280
  0,400000,900
  1,418000,350
  2,450000,700
  3,481000,850
  0,700000,880
  1,717000,340
  2,729000,300
  3,739500,270

  """

const timed_list = "athlete,start\nAnn,0:10\nBo,0:40\nCy,1:10\n"
pub const cys_old_best = "{bests_header}Cy,0.00,30.00,4.5000\n"
const day_command = "runs dump --gates 0,10,20,30 --start-list list --bests bests"

fn with_day(scene: fn()) {
  files: [(Str, [u8])] = [("events", day_events), ("list", timed_list), ("bests", cys_old_best)]
  scenarios.run(main, autostart: false, files: files, () => {
    expect run_command("pack events --out dump") == CommandResult {}
    scene()
  })
}

fn run_ruled(rulings: Str, options: Str = "") -> CommandResult {
  write_file("rulings", rulings)
  run_command("{day_command} --rulings rulings {options}")
}

test "dropping a bystander gives the athlete their best" with scenarios {
  with_day(() => {
    expect run_command(day_command).stdout.contains(" 4.9000\n  doubtful: its breaks could be")
    printed = run_ruled("ruling,breaks\ndrop,0@92000\n").stdout
    expect printed.contains(" 4.1000\n{first_best}")
    expect printed.contains("  0:09   0 m   92000  0.2000  dropped by the coach\n")
    expect read_file("bests") == "{bests_header}Cy,0.00,30.00,3.9500\nAnn,0.00,30.00,4.1000\n"
  })
}

test "a file with no rulings changes nothing" with scenarios {
  with_day(() => {
    plain = (run_command(day_command), read_file("bests"))
    write_file("bests", cys_old_best)
    expect (run_ruled("ruling,breaks\n,\n"), read_file("bests")) == plain
  })
}

test "rulings that are wrong or can't be read give no report, and save nothing" with scenarios {
  with_day(() => {
    expect run_command("{day_command} --rulings lost") == refused(2, "lost: no such file or folder")
    expect run_ruled("ruling,breaks\ndrop,0@92000\ndrop,0@92001\n")
      == refused(1, "rulings: line 3: the dump has no break 0@92001")
    expect run_ruled("ruling,breaks\ndrop,\"0@92000\n")
      == refused(1, "rulings: {csv.ErrorKind.unclosed_quote.message()}, on line 2")
    expect read_file("bests") == cys_old_best
  })
}

test "confirmed runs count for a best, even one that was taken for two" with scenarios {
  rulings = """
    Ruling, Breaks
     Confirm ,0@400000 10@418000 20@450000 30@481000
    ,
    confirm,0@100000 10.0@118000 20@130000 30@141000

    """
  stdout = """
    Run 1 at 0:10: Ann
       gate    tick  seconds   m/s
        0 m  100000
       10 m  118000   1.8000  5.56
       20 m  130000   1.2000  8.33
       30 m  141000   1.1000  9.09
      total           4.1000
      confirmed by the coach
      personal best, the first over this distance

    Run 2 at 0:40: Bo
       gate    tick  seconds   m/s
        0 m  400000
       10 m  418000   1.8000  5.56
       20 m  450000   3.2000  3.13
       30 m  481000   3.1000  3.23
      total           8.1000
      confirmed by the coach
      personal best, the first over this distance

    Run 3 at 1:10: Cy
       gate    tick  seconds   m/s
        0 m  700000
       10 m  717000   1.7000  5.88
       20 m  729000   1.2000  8.33
       30 m  739500   1.0500  9.52
      total           3.9500
      personal best, down from 4.5000

    Discarded:
        at  gate    tick  lasted  reason
      0:09   0 m   92000  0.2000  fits no run
      0:09   0 m   99400  0.0200  hand
      0:11  10 m  117700  0.0130  hand

    """
  with_day(() => {
    write_file("list", "athlete\nAnn\nBo\nCy\n")
    expect run_ruled(rulings) == CommandResult { stdout }
    expect read_file("bests")
      == "{bests_header}Cy,0.00,30.00,3.9500\nAnn,0.00,30.00,4.1000\nBo,0.00,30.00,8.1000\n"
  })
}

test "a confirmed break can't be dropped too" with scenarios {
  with_day(() => {
    rulings = "ruling,breaks\nconfirm,0@100000 10@118000 20@130000 30@141000\n\ndrop,20@130000\n"
    expect run_ruled(rulings)
      == refused(1, "rulings: line 4: 20@130000 is already dropped or confirmed")
    expect read_file("bests") == cys_old_best
  })
}

test "a run that's too slow can be confirmed only with a lower --min-speed" with scenarios {
  with_day(() => {
    rulings = "ruling,breaks\nconfirm,0@100000 30@481000\n"
    problem = "the speed from 0@100000 to 30@481000 is outside --min-speed and --max-speed"
    expect run_ruled(rulings) == refused(1, "rulings: line 2: {problem}")
    expect read_file("bests") == cys_old_best
    expect run_ruled(rulings, "--min-speed 0.5").stdout.contains(" 38.1000\n  confirmed by the")
  })
}

test "a false start that's voided sets no best" with scenarios {
  rulings = """
    ruling,breaks,why
    drop,0@92000,a bystander
    drop,20@450000 30@481000,
    void,20@729000,false start

    """
  stdout = """
    Run 1 at 0:10: Ann
       gate    tick  seconds   m/s
        0 m  100000
       10 m  118000   1.8000  5.56
       20 m  130000   1.2000  8.33
       30 m  141000   1.1000  9.09
      total           4.1000
      personal best, the first over this distance

    Run 2 at 0:40: Bo
       gate    tick  seconds   m/s
        0 m  400000
       10 m  418000   1.8000  5.56
       20 m
       30 m
      total           1.8000        only 0 m to 10 m
      doubtful: the finish gate missed it
      doubtful: more than one gate missed it

    Run 3 at 1:10: Cy
       gate    tick  seconds   m/s
        0 m  700000
       10 m  717000   1.7000  5.88
       20 m  729000   1.2000  8.33
       30 m  739500   1.0500  9.52
      total           3.9500
      doubtful: voided by the coach

    Discarded:
        at  gate    tick  lasted  reason
      0:09   0 m   92000  0.2000  dropped by the coach
      0:09   0 m   99400  0.0200  hand
      0:11  10 m  117700  0.0130  hand
      0:45  20 m  450000  0.0700  dropped by the coach
      0:48  30 m  481000  0.0850  dropped by the coach

    """
  with_day(() => {
    expect run_ruled(rulings) == CommandResult { stdout }
    expect read_file("bests") == "{cys_old_best}Ann,0.00,30.00,4.1000\n"
  })
}

test "a confirmed run can be voided, twice, and before it's confirmed" with scenarios {
  rulings = """
    ruling,breaks
    void,30@481000
    confirm,10@717000 20@729000 30@739500
    confirm,0@400000 10@418000 20@450000 30@481000
    drop,20@130000 0@92000
    void,0@400000

    """
  stdout = """
    Run 1 at 0:10: Ann
       gate    tick  seconds   m/s
        0 m  100000
       10 m  118000   1.8000  5.56
       20 m
       30 m  141000   2.3000  8.70  from 10 m
      total           4.1000
      personal best, the first over this distance

    Run 2 at 0:40: Bo
       gate    tick  seconds   m/s
        0 m  400000
       10 m  418000   1.8000  5.56
       20 m  450000   3.2000  3.13
       30 m  481000   3.1000  3.23
      total           8.1000
      confirmed by the coach
      doubtful: voided by the coach

    Run 3 at 1:11: Cy
       gate    tick  seconds   m/s
        0 m
       10 m  717000
       20 m  729000   1.2000  8.33
       30 m  739500   1.0500  9.52
      total           2.2500        only 10 m to 30 m
      confirmed by the coach
      doubtful: the start gate missed it

    Discarded:
        at  gate    tick  lasted  reason
      0:09   0 m   92000  0.2000  dropped by the coach
      0:09   0 m   99400  0.0200  hand
      0:11  10 m  117700  0.0130  hand
      0:13  20 m  130000  0.0300  dropped by the coach
      1:10   0 m  700000  0.0880  fits no run

    """
  with_day(() => {
    expect run_ruled(rulings) == CommandResult { stdout }
    expect read_file("bests") == "{cys_old_best}Ann,0.00,30.00,4.1000\n"
  })
}

test "a void of a break that's in no run is refused, and nothing is saved" with scenarios {
  // These are a hand, a dropped break, and one that the drop leaves by itself.
  (dropped, voided) = each(
    ("0@92000", "10@117700"),
    ("0@92000", "0@92000"),
    ("0@700000 10@717000 20@729000", "30@739500"),
  )
  with_day(() => {
    expect run_ruled("ruling,breaks\ndrop,{dropped}\nvoid,{voided}\n")
      == refused(1, "rulings: line 3: {voided} is in no run, so it can't be voided")
    expect read_file("bests") == cys_old_best
  })
}

test "a best that was saved before its run was voided stays saved" with scenarios {
  with_day(() => {
    expect run_command(day_command).exit_code == 0
    expect run_ruled("ruling,breaks\nvoid,0@700000\n").stdout
      .contains(" 3.9500\n  doubtful: voided by the coach\n\n")
    expect read_file("bests") == "{bests_header}Cy,0.00,30.00,3.9500\n"
  })
}

// Returns the lines at which a file may be refused. The header is line 1.
fn wrong_lines(rows: [Ruling], drawn: Drawn) -> List<Int> {
  var wrong = List<Int>(), named = List<Break>()
  for index, row in rows {
    if row.verdict is not :void { named.extend(row.breaks) }
    is_repeat =
      row.verdict is not :void and row.breaks.any(event => named.count(other => other == event) > 1)
    is_run = row.breaks.size >= 2
      and every i in 1..row.breaks.size { is_section(row.breaks[i - 1], row.breaks[i], drawn) }
    if row.breaks.is_empty() or is_repeat or (row.verdict is :confirm and not is_run) {
      wrong.push(index + 2)
    }
  }

  if not wrong.is_empty() { return wrong }
  others = rows.filter(row => row.verdict is not :void)
  in_runs = session_under(others, drawn).attempts.flat_map(attempt => attempt.run.breaks)
  for index, row in rows {
    if row.verdict is :void and not row.breaks.all(event => in_runs.has(event)) {
      wrong.push(index + 2)
    }
  }

  wrong
}

fn as_shown(given: [Break]) -> List<(Int, Int)> {
  given.map(event => (Int(event.gate), Int(event.tick)))
}

test "every ruling is obeyed, or the file is refused at a wrong line" (seed: Int) with scenarios {
  drawn = draw(seed)
  var rng = random.new(seed)
  var rows = draw_rulings(edit rng, drawn)
  if rng.chance(0.5) {
    breaks = drawn.given.filter(_ => rng.below(drawn.given.size) < 2)
    rows.insert(rng.below(rows.size + 1), Ruling {
      line: 0,
      verdict: Verdict.all[rng.below(3)],
      breaks,
    })
  }

  scenarios.run(main, autostart: false, () => {
    write_file("rulings", as_csv(rows, drawn))
    ran = run_drawn(drawn, "--rulings rulings")
    wrong = wrong_lines(rows, drawn)
    if not wrong.is_empty() {
      expect ran.exit_code == 1 and ran.stdout == "" and read_file("bests") is none
      expect wrong.any(line => ran.stderr.starts_with("sprintgate: rulings: line {line}: "))
      return
    }

    expect ran.exit_code == 0 and ran.stderr == ""
    printed = report.check_report(ran.stdout, drawn)
    check_saved_bests(printed)
    expect as_shown(named_by(:drop, rows)).all(place => printed.discards.has(place))
    expect ran.stdout.count("dropped by the coach\n") == named_by(:drop, rows).size
    confirmed = printed.runs.filter(shown => shown.remarks.first() == "confirmed by the coach")
    expect Set.of(confirmed.map(shown => shown.passed))
      == Set.of(rows.filter(row => row.verdict is :confirm).map(row => as_shown(row.breaks)))
    for shown in printed.runs {
      expect (shown.remarks.last() == "doubtful: voided by the coach")
        == as_shown(named_by(:void, rows)).any(place => shown.passed.has(place))
    }
  })
}

// Runs a test's commands on a machine that has a dump of these breaks, a start list and some bests.
// The breaks have spaces between them.
fn with_session(rows: Str, list: Str, saved: Str, scene: fn()) {
  scenarios.run(main, autostart: false, () => {
    write_file("rows", "gate,tick,duration\n{rows.replace(" ", "\n")}\n")
    write_file("list", list)
    write_file("bests", saved)
    expect run_command("pack rows --out dump") == CommandResult {}
    scene()
  })
}

// Bo runs 4.1 s at 0:12. Cy falls after 10 m, gets up and finishes.
pub const fall_rows = "0,120000,900 1,138000,350 2,150000,300 3,161000,280 "
  + "0,700000,900 1,718000,350 2,780000,600 3,805000,600"

const bo_and_cy = "athlete,start\nBo,0:12\nCy,\n"
const bos_old_best = "{bests_header}Bo,0.00,30.00,4.5000\n"

test "a break that follows a comma is refused, even under a heading" with scenarios {
  with_session(fall_rows, bo_and_cy, bos_old_best, () => {
    rows = "void,10@718000,fell @ 20 m\nvoid,0@700000,0@120000,false starts\n"
    printed = run_ruled("ruling,breaks,{each("why", "")}\n{rows}")
    expect read_file("bests") == bos_old_best
    expect printed == refused(
      1,
      "rulings: line 3: a break belongs under `breaks`, with spaces and not commas between breaks",
    )
  })
}

// Bo runs 4.1 s at 0:12. Cy falls after 10 m, gets up and finishes.
pub const fall = Scene {
  breaks: "0,120000,900 1,138000,350 2,150000,300 3,161000,280 "
    + "0,700000,900 1,718000,350 2,780000,600 3,805000,600",
  list: "athlete,start\nBo,0:12\nCy,\n",
  bests: "{bests_header}Bo,0.00,30.00,4.5000\n",
}
