// The options that set the speeds, and those that are given twice.
import server/scenarios { CommandResult, read_file, run_command, write_file }
import ../main { Scene, fall, late, refused, three_gates }

test "the speeds decide what counts as a run" with scenarios {
  scene = Scene { ..three_gates, list: "athlete,start\nKeisha,0:05\n" }
  scene.play(() => {
    expect run_command(scene.command()).stdout.ends_with("3.0500\n\nNothing was discarded.\n")
    limit = each("--min-speed 9", "--max-speed 5")
    expect run_command("{scene.command()} {limit}").stdout
      .starts_with("No runs were found.\n\nNo run was found for:\n  Keisha at 0:05\n")
  })
}

test "a --min-speed that's above --max-speed is refused" with scenarios {
  three_gates.play(() => {
    expect run_command("{three_gates.command()} --min-speed 13")
      == refused(2, "--min-speed must be below --max-speed (see --help)")
  })
}

test "a second file of rulings is refused, even if it's the same one" with scenarios {
  fall.play(() => {
    write_file("other", "ruling,breaks\nvoid,0@700000\n")
    again = each("--rulings other", "--rulings=other", "--rulings rulings")
    printed = fall.run_ruled("ruling,breaks\nvoid,0@120000\n", again)
    expect read_file("bests") == fall.bests
    expect printed == refused(2, "--rulings was given twice (see --help)")
  })
}

test "an option that takes a value is refused if it's given twice" with scenarios {
  (option, value) = each(
    ("--gates", "0,20,40,60"),
    ("--start-list", "list"),
    ("--bests", "other"),
    ("--min-speed", "4"),
  )
  fall.play(() => {
    expect fall.run("--min-speed 3 {option} {value}")
      == refused(2, "{option} was given twice (see --help)")
    expect read_file("bests") == fall.bests
  })
}

test "a higher --min-speed discards a jog, and leaves its athlete with no run" with scenarios {
  stdout = """
    Run 1 at 27:55: Ann
       gate      tick  seconds   m/s
        0 m  16750000
       10 m  16768000   1.8000  5.56
       20 m  16780000   1.2000  8.33
       30 m  16791000   1.1000  9.09
      total             4.1000

    Run 2 at 29:00: Bo
       gate      tick  seconds   m/s
        0 m  17400000
       10 m  17418500   1.8500  5.41
       20 m  17430500   1.2000  8.33
       30 m  17442000   1.1500  8.70
      total             4.2000
      doubtful: someone stood in its first beam

    Run 3 at 30:00: Di
       gate      tick  seconds   m/s
        0 m  18000000
       10 m  18011500   1.1500  8.70
       20 m  18023500   1.2000  8.33
       30 m  18035000   1.1500  8.70
      total             3.5000
      doubtful: its start doesn't fit the rest

    No run was found for:
      Cy at 29:30
      Ed at 30:30

    Discarded:
         at  gate      tick  lasted  reason
      27:54   0 m  16749200  0.0220  hand
      28:10  30 m  16900000  0.2000  walking back
      28:18  20 m  16980000  0.2000  walking back
      28:26  10 m  17060000  0.2000  walking back
      28:34   0 m  17140000  0.2000  walking back
      30:30   0 m  18300000  0.0850  fits no run
      30:33  10 m  18330000  0.0850  fits no run
      30:36  20 m  18360000  0.0850  fits no run
      30:39  30 m  18390000  0.0850  fits no run

    """
  late.play(() => {
    expect run_command("{late.command()} --min-speed 4") == CommandResult { stdout }
  })
}
