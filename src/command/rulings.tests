// What the coach's rulings do to a report, and which are refused.
import csv
import random
import server/scenarios { CommandResult, read_file, write_file }
import ../breaks { Break }
import ../drawn { Drawn, draw }
import ../drawn_rulings { as_csv, draw_rulings, is_section, breaks_ruled, session_under }
import ../main {
  Scene, bests_header, check_saved_bests, cys_old_best, fall, first_best, late, refused,
}
import ../report { as_shown }
import ../ruling_file { Ruling, Verdict }

// A bystander crosses the start just before Ann, Bo slows to a jog after 10 m, and Cy runs cleanly.
const day = Scene {
  breaks: "0,92000,2000 "
    + "0,99400,200 0,100000,900 1,117700,130 1,118000,350 2,130000,300 3,141000,280 "
    + "0,400000,900 1,418000,350 2,450000,700 3,481000,850 "
    + "0,700000,880 1,717000,340 2,729000,300 3,739500,270",
  list: "athlete,start\nAnn,0:10\nBo,0:40\nCy,1:10\n",
  bests: cys_old_best,
}

test "dropping a bystander gives the athlete their best" with scenarios {
  day.play(() => {
    expect day.run().stdout.contains(" 4.9000\n  doubtful: its breaks could be")
    printed = day.run_ruled("ruling,breaks\ndrop,0@92000\n").stdout
    expect printed.contains(" 4.1000\n{first_best}")
    expect printed.contains("  0:09   0 m   92000  0.2000  dropped by the coach\n")
    expect read_file("bests") == "{bests_header}Cy,0.00,30.00,3.9500\nAnn,0.00,30.00,4.1000\n"
  })
}

test "a file with no rulings changes nothing" with scenarios {
  day.play(() => {
    plain = (day.run(), read_file("bests"))
    write_file("bests", cys_old_best)
    expect (day.run_ruled("ruling,breaks\n,\n"), read_file("bests")) == plain
  })
}

test "confirmed runs count for a best, even one that was taken for two" with scenarios {
  rulings = """
    Ruling, Breaks
     Confirm ,0@400000 10@418000 20@450000 30@481000
    ,
    confirm,0@100000 10.0@118000 20@130000 30@141000

    """
  stdout = """
    Run 1 at 0:10: Ann
       gate    tick  seconds   m/s
        0 m  100000
       10 m  118000   1.8000  5.56
       20 m  130000   1.2000  8.33
       30 m  141000   1.1000  9.09
      total           4.1000
      confirmed by the coach
      personal best, the first over this distance

    Run 2 at 0:40: Bo
       gate    tick  seconds   m/s
        0 m  400000
       10 m  418000   1.8000  5.56
       20 m  450000   3.2000  3.13
       30 m  481000   3.1000  3.23
      total           8.1000
      confirmed by the coach
      personal best, the first over this distance

    Run 3 at 1:10: Cy
       gate    tick  seconds   m/s
        0 m  700000
       10 m  717000   1.7000  5.88
       20 m  729000   1.2000  8.33
       30 m  739500   1.0500  9.52
      total           3.9500
      personal best, down from 4.5000

    Discarded:
        at  gate    tick  lasted  reason
      0:09   0 m   92000  0.2000  fits no run
      0:09   0 m   99400  0.0200  hand
      0:11  10 m  117700  0.0130  hand

    """
  scene = Scene { ..day, list: "athlete\nAnn\nBo\nCy\n" }
  scene.play(() => {
    expect scene.run_ruled(rulings) == CommandResult { stdout }
    expect read_file("bests")
      == "{bests_header}Cy,0.00,30.00,3.9500\nAnn,0.00,30.00,4.1000\nBo,0.00,30.00,8.1000\n"
  })
}

test "a false start that's voided sets no best" with scenarios {
  rulings = """
    ruling,breaks,why
    drop,0@92000,a bystander
    drop,20@450000 30@481000,
    void,20@729000,false start

    """
  stdout = """
    Run 1 at 0:10: Ann
       gate    tick  seconds   m/s
        0 m  100000
       10 m  118000   1.8000  5.56
       20 m  130000   1.2000  8.33
       30 m  141000   1.1000  9.09
      total           4.1000
      personal best, the first over this distance

    Run 2 at 0:40: Bo
       gate    tick  seconds   m/s
        0 m  400000
       10 m  418000   1.8000  5.56
       20 m
       30 m
      total           1.8000        only 0 m to 10 m
      doubtful: the finish gate missed it
      doubtful: more than one gate missed it

    Run 3 at 1:10: Cy
       gate    tick  seconds   m/s
        0 m  700000
       10 m  717000   1.7000  5.88
       20 m  729000   1.2000  8.33
       30 m  739500   1.0500  9.52
      total           3.9500
      doubtful: voided by the coach

    Discarded:
        at  gate    tick  lasted  reason
      0:09   0 m   92000  0.2000  dropped by the coach
      0:09   0 m   99400  0.0200  hand
      0:11  10 m  117700  0.0130  hand
      0:45  20 m  450000  0.0700  dropped by the coach
      0:48  30 m  481000  0.0850  dropped by the coach

    """
  day.play(() => {
    expect day.run_ruled(rulings) == CommandResult { stdout }
    expect read_file("bests") == "{cys_old_best}Ann,0.00,30.00,4.1000\n"
  })
}

test "a confirmed run can be voided, twice, and before it's confirmed" with scenarios {
  rulings = """
    ruling,breaks
    void,30@481000
    confirm,10@717000 20@729000 30@739500
    confirm,0@400000 10@418000 20@450000 30@481000
    drop,20@130000 0@92000
    void,0@400000

    """
  stdout = """
    Run 1 at 0:10: Ann
       gate    tick  seconds   m/s
        0 m  100000
       10 m  118000   1.8000  5.56
       20 m
       30 m  141000   2.3000  8.70  from 10 m
      total           4.1000
      personal best, the first over this distance

    Run 2 at 0:40: Bo
       gate    tick  seconds   m/s
        0 m  400000
       10 m  418000   1.8000  5.56
       20 m  450000   3.2000  3.13
       30 m  481000   3.1000  3.23
      total           8.1000
      confirmed by the coach
      doubtful: voided by the coach

    Run 3 at 1:11: Cy
       gate    tick  seconds   m/s
        0 m
       10 m  717000
       20 m  729000   1.2000  8.33
       30 m  739500   1.0500  9.52
      total           2.2500        only 10 m to 30 m
      confirmed by the coach
      doubtful: the start gate missed it

    Discarded:
        at  gate    tick  lasted  reason
      0:09   0 m   92000  0.2000  dropped by the coach
      0:09   0 m   99400  0.0200  hand
      0:11  10 m  117700  0.0130  hand
      0:13  20 m  130000  0.0300  dropped by the coach
      1:10   0 m  700000  0.0880  fits no run

    """
  day.play(() => {
    expect day.run_ruled(rulings) == CommandResult { stdout }
    expect read_file("bests") == "{cys_old_best}Ann,0.00,30.00,4.1000\n"
  })
}

test "a best that was saved before its run was voided stays saved" with scenarios {
  day.play(() => {
    expect day.run().exit_code == 0
    expect day.run_ruled("ruling,breaks\nvoid,0@700000\n").stdout
      .contains(" 3.9500\n  doubtful: voided by the coach\n\n")
    expect read_file("bests") == "{bests_header}Cy,0.00,30.00,3.9500\n"
  })
}

test "rulings that are wrong or can't be read give no report, and save nothing" with scenarios {
  day.play(() => {
    expect day.run("--rulings lost") == refused(2, "lost: no such file or folder")
    expect day.run_ruled("ruling,breaks\ndrop,0@92000\ndrop,0@92001\n")
      == refused(1, "rulings: line 3: the dump has no break 0@92001")
    expect day.run_ruled("ruling,breaks\ndrop,\"0@92000\n")
      == refused(1, "rulings: {csv.ErrorKind.unclosed_quote.message()}, on line 2")
    expect read_file("bests") == cys_old_best
  })
}

test "a break that follows a comma is refused, even under a heading" with scenarios {
  fall.play(() => {
    rows = "void,10@718000,fell @ 20 m\nvoid,0@700000,0@120000,false starts\n"
    printed = fall.run_ruled("ruling,breaks,{each("why", "")}\n{rows}")
    expect read_file("bests") == fall.bests
    expect printed == refused(
      1,
      "rulings: line 3: a break belongs under `breaks`, with spaces and not commas between breaks",
    )
  })
}

test "a confirmed break can't be dropped too" with scenarios {
  day.play(() => {
    rulings = "ruling,breaks\nconfirm,0@100000 10@118000 20@130000 30@141000\n\ndrop,20@130000\n"
    expect day.run_ruled(rulings)
      == refused(1, "rulings: line 4: 20@130000 is already dropped or confirmed")
    expect read_file("bests") == cys_old_best
  })
}

test "a run that's too slow can be confirmed only with a lower --min-speed" with scenarios {
  day.play(() => {
    rulings = "ruling,breaks\nconfirm,0@100000 30@481000\n"
    problem = "the speed from 0@100000 to 30@481000 is outside --min-speed and --max-speed"
    expect day.run_ruled(rulings) == refused(1, "rulings: line 2: {problem}")
    expect read_file("bests") == cys_old_best
    expect day.run_ruled(rulings, "--min-speed 0.5").stdout.contains(" 38.1000\n  confirmed by the")
  })
}

test "a void of a break that's in no run is refused, and nothing is saved" with scenarios {
  // These are a hand, a dropped break, and one that the drop leaves by itself.
  (dropped, voided) = each(
    ("0@92000", "10@117700"),
    ("0@92000", "0@92000"),
    ("0@700000 10@717000 20@729000", "30@739500"),
  )
  day.play(() => {
    expect day.run_ruled("ruling,breaks\ndrop,{dropped}\nvoid,{voided}\n")
      == refused(1, "rulings: line 3: {voided} is in no run, so it can't be voided")
    expect read_file("bests") == cys_old_best
  })
}

// Returns the lines at which a file may be refused. The header is line 1.
fn wrong_lines(rows: [Ruling], drawn: Drawn) -> List<Int> {
  var wrong = List<Int>(), named = List<Break>()
  for index, row in rows {
    if row.verdict is not :void { named.extend(row.breaks) }
    is_repeat =
      row.verdict is not :void and row.breaks.any(event => named.count(other => other == event) > 1)
    is_run = row.breaks.size >= 2
      and every i in 1..row.breaks.size { is_section(row.breaks[i - 1], row.breaks[i], drawn) }
    if row.breaks.is_empty() or is_repeat or (row.verdict is :confirm and not is_run) {
      wrong.push(index + 2)
    }
  }

  if not wrong.is_empty() { return wrong }
  others = rows.filter(row => row.verdict is not :void)
  in_runs = session_under(others, drawn).attempts.flat_map(attempt => attempt.run.breaks)
  for index, row in rows {
    if row.verdict is :void and not row.breaks.all(event => in_runs.has(event)) {
      wrong.push(index + 2)
    }
  }

  wrong
}

test "every ruling is obeyed, or the file is refused at a wrong line" (seed: Int) with scenarios {
  drawn = draw(seed)
  var rng = random.new(seed)
  var rows = draw_rulings(edit rng, drawn)
  if rng.chance(0.5) {
    breaks = drawn.given.filter(_ => rng.below(drawn.given.size) < 2)
    rows.insert(rng.below(rows.size + 1), Ruling {
      line: 0,
      verdict: Verdict.all[rng.below(3)],
      breaks,
    })
  }

  scene = Scene.of(drawn)
  scene.play(() => {
    ran = scene.run_ruled(as_csv(rows, drawn))
    wrong = wrong_lines(rows, drawn)
    if not wrong.is_empty() {
      expect ran.exit_code == 1 and ran.stdout == "" and read_file("bests") is none
      expect wrong.any(line => ran.stderr.starts_with("sprintgate: rulings: line {line}: "))
      return
    }

    expect ran.exit_code == 0 and ran.stderr == ""
    printed = report.check_report(ran.stdout, drawn)
    check_saved_bests(printed)
    expect as_shown(breaks_ruled(:drop, rows)).all(place => printed.discards.has(place))
    expect ran.stdout.count("dropped by the coach\n") == breaks_ruled(:drop, rows).size
    confirmed = printed.runs.filter(shown => shown.remarks.first() == "confirmed by the coach")
    expect Set.of(confirmed.map(shown => shown.passed))
      == Set.of(rows.filter(row => row.verdict is :confirm).map(row => as_shown(row.breaks)))
    for shown in printed.runs {
      expect (shown.remarks.last() == "doubtful: voided by the coach")
        == as_shown(breaks_ruled(:void, rows)).any(place => shown.passed.has(place))
    }
  })
}

test "rulings may repeat a spare heading, and have a no-break space in one" with scenarios {
  rulings = "Ruling,breaks\u{a0},why,why\nconfirm,30@18300000 40@18330000 50@18360000 60@18390000\n"
  stdout = """
    Run 1 at 27:55: Ann
       gate      tick  seconds   m/s
       30 m  16750000
       40 m  16768000   1.8000  5.56
       50 m  16780000   1.2000  8.33
       60 m  16791000   1.1000  9.09
      total             4.1000
      doubtful: its breaks could be matched another way

    Run 2 at 29:00: Bo
       gate      tick  seconds   m/s
       30 m  17400000
       40 m  17418500   1.8500  5.41
       50 m  17430500   1.2000  8.33
       60 m  17442000   1.1500  8.70
      total             4.2000
      doubtful: someone stood in its first beam

    Run 3 at 30:00: Di
       gate      tick  seconds   m/s
       30 m  18000000
       40 m  18011500   1.1500  8.70
       50 m  18023500   1.2000  8.33
       60 m  18035000   1.1500  8.70
      total             3.5000
      doubtful: its start doesn't fit the rest

    Run 4 at 30:30: Ed
       gate      tick  seconds   m/s
       30 m  18300000
       40 m  18330000   3.0000  3.33
       50 m  18360000   3.0000  3.33
       60 m  18390000   3.0000  3.33
      total             9.0000
      confirmed by the coach
      personal best, the first over this distance

    Discarded:
         at  gate      tick  lasted  reason
      27:54  30 m  16749200  0.0220  hand
      28:10  60 m  16900000  0.2000  walking back
      28:18  50 m  16980000  0.2000  walking back
      28:26  40 m  17060000  0.2000  walking back
      28:34  30 m  17140000  0.2000  walking back

    """
  saved = "{bests_header}Ann,0.00,30.00,4.0000\n"
  scene = Scene {
    ..late,
    gates: "30,40,50,60",
    list: "athlete,start\nAnn,27:47\nBo,28:52\nDi,29:52\nEd,30:22\n",
    bests: saved,
  }

  scene.play(() => {
    expect scene.run_ruled(rulings) == CommandResult { stdout }
    expect read_file("bests") == "{saved}Ed,30.00,60.00,9.0000\n"
  })
}
