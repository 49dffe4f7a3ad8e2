// What --hundredths changes in the report, and what it leaves exact.
import random
import server/scenarios { CommandResult, read_file, run_command }
import ../drawn { draw }
import ../drawn_rulings { as_csv, draw_rulings }
import ../main { Scene, bests_header }
import ../report

// The gate at 20 m misses Dane, and the first gate misses Tamara.
const three_runs = Scene {
  breaks: "0,99400,231 0,100003,900 1,118003,350 2,130003,300 3,141004,280 "
    + "0,420517,900 1,438402,350 3,460655,280 "
    + "1,740950,350 2,753620,300 3,765900,290",
  list: "athlete,start\nAnn,0:10\nDane,0:42\nTamara,1:12\n",
}

// Returns the report of `three_runs` in hundredths, with these remarks below their totals.
fn rounded_report(ann: Str = "", dane: Str = "", tamara: Str = "") -> CommandResult {
  stdout = """
    Run 1 at 0:10: Ann
       gate    tick  seconds   m/s
        0 m  100003
       10 m  118003     1.80  5.56
       20 m  130003     1.20  8.33
       30 m  141004     1.11  9.09
      total             4.11
    {ann}
    Run 2 at 0:42: Dane
       gate    tick  seconds   m/s
        0 m  420517
       10 m  438402     1.79  5.59
       20 m
       30 m  460655     2.23  8.99  from 10 m
      total             4.02
    {dane}
    Run 3 at 1:14: Tamara
       gate    tick  seconds   m/s
        0 m
       10 m  740950
       20 m  753620     1.27  7.89
       30 m  765900     1.23  8.14
      total             2.50        only 10 m to 30 m
    {tamara}  doubtful: the start gate missed it

    Discarded:
        at  gate   tick  lasted  reason
      0:09   0 m  99400  0.0231  hand

    """
  CommandResult { stdout }
}

test "sections and totals are in hundredths only if that's asked for" with scenarios {
  stdout = """
    Run 1 at 0:10: Ann
       gate    tick  seconds   m/s
        0 m  100003
       10 m  118003   1.8000  5.56
       20 m  130003   1.2000  8.33
       30 m  141004   1.1001  9.09
      total           4.1001

    Run 2 at 0:42: Dane
       gate    tick  seconds   m/s
        0 m  420517
       10 m  438402   1.7885  5.59
       20 m
       30 m  460655   2.2253  8.99  from 10 m
      total           4.0138

    Run 3 at 1:14: Tamara
       gate    tick  seconds   m/s
        0 m
       10 m  740950
       20 m  753620   1.2670  7.89
       30 m  765900   1.2280  8.14
      total           2.4950        only 10 m to 30 m
      doubtful: the start gate missed it

    Discarded:
        at  gate   tick  lasted  reason
      0:09   0 m  99400  0.0231  hand

    """
  three_runs.play(() => {
    command = three_runs.command()
    expect run_command(command) == CommandResult { stdout }
    expect run_command("{command} --hundredths") == rounded_report()
    expect run_command("{command} --hundredths=2").exit_code == 2
  })
}

test "bests are compared and saved exactly, even if they read the same" with scenarios {
  saved = "Ann,0.00,30.00,4.1030\nDane,0.00,30.00,4.0120\n"
  scene = Scene { ..three_runs, bests: "{bests_header}{saved}" }
  scene.play(() => {
    expect scene.run("--hundredths") == rounded_report("  personal best, down from 4.11\n")
    expect read_file("bests") == "{bests_header}Ann,0.00,30.00,4.1001\nDane,0.00,30.00,4.0120\n"
  })
}

test "an exact tie, a void and a confirm are still shown in hundredths" with scenarios {
  saved = "Ann,0.00,30.00,4.1001\nDane,0.00,30.00,4.2000\n"
  rulings = "ruling,breaks\nvoid,0@420517\nconfirm,10@740950 20@753620 30@765900\n"
  scene = Scene { ..three_runs, bests: "{bests_header}{saved}" }
  scene.play(() => {
    expect scene.run_ruled(rulings, "--hundredths") == rounded_report(
      "  equals their personal best\n",
      "  doubtful: voided by the coach\n",
      "  confirmed by the coach\n",
    )
    expect read_file("bests") == scene.bests
  })
}

test "rounding up may carry into the seconds, and leaves a whole hundredth alone" with scenarios {
  stdout = """
    Run 1 at 0:10: Ann
       gate    tick  seconds   m/s
        0 m  100000
       80 m  199901    10.00  8.01
      total            10.00
      personal best, the first over this distance

    Run 2 at 1:10: Bo
       gate    tick  seconds   m/s
        0 m  700000
       80 m  803000    10.30  7.77
      total            10.30
      personal best, down from 10.50

    Nothing was discarded.

    """
  scene = Scene {
    gates: "0,80",
    breaks: "0,100000,900 1,199901,290 0,700000,900 1,803000,300",
    list: "athlete\nAnn\nBo\n",
    bests: "{bests_header}Bo,0.00,80.00,10.5000\n",
  }

  scene.play(() => {
    expect run_command("runs dump --hundredths --gates 0,80 --start-list list --bests bests")
      == CommandResult { stdout }
    expect read_file("bests") == "{bests_header}Bo,0.00,80.00,10.3000\nAnn,0.00,80.00,9.9901\n"
  })
}

test "hundredths change no run, name, doubt, discard or saved best" (seed: Int) with scenarios {
  drawn = draw(seed)
  var rng = random.new(seed)
  rulings = as_csv(draw_rulings(edit rng, drawn), drawn)
  scene = Scene.of(drawn)
  scene.play(() => {
    exact = scene.run_ruled(rulings)
    rounded = run_command("{scene.command()} --rulings rulings --bests other --hundredths")
    expect exact.exit_code == 0 and rounded.exit_code == 0 and rounded.stderr == ""
    _ = report.check_rounded(rounded.stdout, exact.stdout)
    expect read_file("other") == read_file("bests")
  })
}
