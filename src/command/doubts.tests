// Sessions in which a bystander or a walker could be taken for the sprinter.
import server/scenarios { CommandResult, read_file, run_command }
import ../main { Scene, bests_header, late }

const contested = "  doubtful: its breaks could be matched another way\n"

test "no best is saved if the finish makes another run with a discarded break" with scenarios {
  scene = Scene { gates: "0,30,60", breaks: "0,1033605,2385 1,1146338,311 2,1183123,304" }
  scene.play(() => {
    expect scene.run().stdout.contains(" 14.9518\n{contested}\n")
    expect read_file("bests") == bests_header
  })
}

test "no best is saved if a flying start was taken for a bystander's hand" with scenarios {
  scene = Scene {
    gates: each("30,40", "0,10"),
    breaks: "0,2526666,3822 0,2536617,385 1,2548984,337",
  }

  scene.play(() => {
    expect scene.run().stdout.contains(" 2.2318\n{contested}\n")
    expect read_file("bests") == bests_header
  })
}

test "no best is timed from or to the hand of a walker who hid the sprinter" with scenarios {
  // Ann runs 4.2 s from tick 193500, and passes one gate while a walker is in its beam.
  breaks = each(
    "2,10000,2500 1,101000,2500 0,192000,2500 0,196000,720 1,212000,350 2,224000,300 3,235500,280",
    "0,193500,900 1,212000,350 2,224000,300 3,234500,2500 3,238200,720 2,325500,2500",
  )
  scene = Scene { breaks }
  scene.play(() => {
    printed = scene.run().stdout
    expect read_file("bests") == bests_header
    expect printed.contains("  doubtful: ") and printed.contains("0.0720  hand\n")
  })
}

test "a blocked beam, an odd start and a slow finish are each given as a doubt" with scenarios {
  stdout = """
    Run 1 at 27:55: Ann
       gate      tick  seconds   m/s
        0 m  16750000
       10 m  16768000   1.8000  5.56
       20 m  16780000   1.2000  8.33
       30 m  16791000   1.1000  9.09
      total             4.1000

    Run 2 at 29:00: Bo
       gate      tick  seconds   m/s
        0 m  17400000
       10 m  17418500   1.8500  5.41
       20 m  17430500   1.2000  8.33
       30 m  17442000   1.1500  8.70
      total             4.2000
      doubtful: someone stood in its first beam

    Run 3 at 30:00: Di
       gate      tick  seconds   m/s
        0 m  18000000
       10 m  18011500   1.1500  8.70
       20 m  18023500   1.2000  8.33
       30 m  18035000   1.1500  8.70
      total             3.5000
      doubtful: its start doesn't fit the rest

    Run 4 at 30:30: Ed
       gate      tick  seconds   m/s
        0 m  18300000
       10 m  18330000   3.0000  3.33
       20 m  18360000   3.0000  3.33
       30 m  18390000   3.0000  3.33
      total             9.0000
      doubtful: its last break could be a walker's

    No run was found for:
      Cy at 29:30

    Discarded:
         at  gate      tick  lasted  reason
      27:54   0 m  16749200  0.0220  hand
      28:10  30 m  16900000  0.2000  walking back
      28:18  20 m  16980000  0.2000  walking back
      28:26  10 m  17060000  0.2000  walking back
      28:34   0 m  17140000  0.2000  walking back

    """
  late.play(() => {
    expect run_command(late.command()) == CommandResult { stdout }
  })
}
