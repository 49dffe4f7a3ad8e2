// Which athlete a run is given to, and when that name is a guess.
import server/scenarios { CommandResult, read_file }
import ../main { Scene, bests_header, cys_old_best, fall }

test "each flying sprint's best goes to the athlete who ran it" with scenarios {
  // Each leaves the start line on time, and takes about 8 s to reach the first gate.
  scene = Scene {
    gates: "60,70",
    breaks: "0,175000,270 1,185500,270 0,285000,330 1,298000,330 0,380000,300 1,391500,300",
    list: "athlete,start\nAnn,0:10\nBea,0:20\nCam,0:30\n",
  }

  scene.play(() => {
    _ = scene.run()
    expect read_file("bests")
      == "{bests_header}Ann,60.00,70.00,1.0500\nBea,60.00,70.00,1.3000\nCam,60.00,70.00,1.1500\n"
  })
}

test "an athlete who eases off doesn't stand in for one who is absent" with scenarios {
  // Ann jogs the last 40 m, Bea runs, and Cam has gone home.
  ann = "0,100000,900 1,142000,280 2,175000,280 3,220000,650 4,275000,700"
  bea = "0,400000,900 1,442000,280 2,475000,280 3,497500,280 4,520500,290"
  scene = Scene { gates: "0,30,60,80,100", breaks: "{ann} {bea}", list: "athlete\nAnn\nBea\nCam\n" }
  scene.play(() => {
    printed = scene.run().stdout
    expect read_file("bests") == bests_header
    expect printed.contains(" 12.0500\n  doubtful: the start list doesn't match the runs here\n")
  })
}

const bos_old_best = "{bests_header}Bo,0.00,100.00,12.9000\n"

// Ann runs 12.1 s. Bo leaves 8 s after her, and eases to a jog.
const jog = Scene {
  gates: "0,60,80,100",
  breaks: "0,100000,900 1,177000,300 0,180000,900 2,199000,300 3,221000,300 "
    + "1,260000,300 2,316000,700 3,374000,750",
  list: "athlete\nAnn\nBo\n",
  bests: bos_old_best,
}

const confirming_ann = "ruling,breaks\nconfirm,0@100000 60@177000 80@199000 100@221000\n"

test "a confirmed run that's listed after one that it led sets no best" with scenarios {
  stdout = """
    Run 1 at 0:26: Ann
       gate    tick  seconds   m/s
        0 m
       60 m  260000
       80 m  316000   5.6000  3.57
      100 m  374000   5.8000  3.45
      total          11.4000        only 60 m to 100 m
      doubtful: the start gate missed it
      doubtful: its breaks could be matched another way
      doubtful: the start list doesn't match the runs here

    Run 2 at 0:10: Bo
       gate    tick  seconds   m/s
        0 m  100000
       60 m  177000   7.7000  7.79
       80 m  199000   2.2000  9.09
      100 m  221000   2.2000  9.09
      total          12.1000
      confirmed by the coach
      doubtful: the start list doesn't match the runs here

    Discarded:
        at  gate    tick  lasted  reason
      0:18   0 m  180000  0.0900  fits no run

    """
  jog.play(() => {
    printed = jog.run_ruled(confirming_ann)
    expect read_file("bests") == bos_old_best
    expect printed == CommandResult { stdout }
  })
}

test "confirming both of two swapped runs gives each athlete their own name" with scenarios {
  jog.play(() => {
    rulings = "{confirming_ann}confirm,0@180000 60@260000 80@316000 100@374000\n"
    printed = jog.run_ruled(rulings).stdout
    expect printed.starts_with("Run 1 at 0:10: Ann\n") and printed.contains("Run 2 at 0:18: Bo\n")
    expect not printed.contains("doubtful")
    expect read_file("bests") == "{bos_old_best}Ann,0.00,100.00,12.1000\n"
  })
}

test "one athlete's fall doesn't give an absent athlete a best" with scenarios {
  stdout = """
    Run 1 at 0:12: Ann
       gate    tick  seconds   m/s
        0 m  120000
       10 m  138000   1.8000  5.56
       20 m  150000   1.2000  8.33
       30 m  161000   1.1000  9.09
      total           4.1000
      doubtful: the start list doesn't match the runs here

    Run 2 at 1:10: Bo
       gate    tick  seconds   m/s
        0 m  700000
       10 m  718000   1.8000  5.56
       20 m
       30 m
      total           1.8000        only 0 m to 10 m
      doubtful: the finish gate missed it
      doubtful: more than one gate missed it
      doubtful: the start list doesn't match the runs here

    Run 3 at 1:18: Cy
       gate    tick  seconds   m/s
        0 m
       10 m
       20 m  780000
       30 m  805000   2.5000  4.00
      total           2.5000        only 20 m to 30 m
      doubtful: the start gate missed it
      doubtful: more than one gate missed it
      doubtful: the start list doesn't match the runs here

    Nothing was discarded.

    """
  scene = Scene {
    ..fall,
    list: "athlete,start\nAnn,0:10\nBo,\nCy,\n",
    bests: "{bests_header}Ann,0.00,30.00,4.5000\n",
  }

  scene.play(() => {
    printed = scene.run()
    expect read_file("bests") == scene.bests
    expect printed == CommandResult { stdout }
  })
}

test "a fall doesn't cost the athlete before it a best, if nobody is absent" with scenarios {
  fall.play(() => {
    expect fall.run().stdout.contains(" 4.1000\n  personal best, down from 4.5000\n")
    expect read_file("bests") == "{bests_header}Bo,0.00,30.00,4.1000\n"
  })
}

// Ann's hand leads her through the gates at 10 and 20 m. Bo runs 4.1 s, and Cy is absent.
const swing = Scene {
  breaks: "0,100000,900 1,119750,130 1,120000,240 2,134750,125 2,135000,230 3,150000,230 "
    + "0,400000,900 1,418000,350 2,430000,300 3,441000,280",
  list: "athlete\nAnn\nBo\nCy\n",
  bests: cys_old_best,
}

test "a swinging hand doesn't give a best to an athlete who never ran" with scenarios {
  stdout = """
    Run 1 at 0:10: Ann
       gate    tick  seconds   m/s
        0 m  100000
       10 m  119750   1.9750  5.06
       20 m  134750   1.5000  6.67
       30 m  150000   1.5250  6.56
      total           5.0000
      doubtful: its breaks could be matched another way
      doubtful: the start list doesn't match the runs here

    Run 2 at 0:12: Bo
       gate    tick  seconds   m/s
        0 m
       10 m  120000
       20 m  135000   1.5000  6.67
       30 m
      total           1.5000        only 10 m to 20 m
      doubtful: the start gate missed it
      doubtful: the finish gate missed it
      doubtful: more than one gate missed it
      doubtful: its breaks could be matched another way
      doubtful: the start list doesn't match the runs here

    Run 3 at 0:40: Cy
       gate    tick  seconds   m/s
        0 m  400000
       10 m  418000   1.8000  5.56
       20 m  430000   1.2000  8.33
       30 m  441000   1.1000  9.09
      total           4.1000
      doubtful: the start list doesn't match the runs here

    Nothing was discarded.

    """
  swing.play(() => {
    printed = swing.run()
    expect read_file("bests") == cys_old_best
    expect printed == CommandResult { stdout }
  })
}

test "dropping a swinging hand's breaks makes the names sure" with scenarios {
  scene = Scene { ..swing, list: "athlete\nAnn\nBo\n" }
  scene.play(() => {
    expect not scene.run_ruled("ruling,breaks\ndrop,10@119750 20@134750\n").stdout
      .contains("doubtful")
    expect read_file("bests") == "{cys_old_best}Ann,0.00,30.00,5.0000\nBo,0.00,30.00,4.1000\n"
  })
}
