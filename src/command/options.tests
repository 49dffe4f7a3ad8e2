// The options that set the speeds, and those that are given twice.
import server/scenarios { read_file, run_command, write_file }
import ../main { Scene, fall, refused, three_gates }

test "the speeds decide what counts as a run" with scenarios {
  scene = Scene { ..three_gates, list: "athlete,start\nKeisha,0:05\n" }
  scene.play(() => {
    expect run_command(scene.command()).stdout.ends_with("3.0500\n\nNothing was discarded.\n")
    limit = each("--min-speed 9", "--max-speed 5")
    expect run_command("{scene.command()} {limit}").stdout
      .starts_with("No runs were found.\n\nNo run was found for:\n  Keisha at 0:05\n")
  })
}

test "a --min-speed that's above --max-speed is refused" with scenarios {
  three_gates.play(() => {
    expect run_command("{three_gates.command()} --min-speed 13")
      == refused(2, "--min-speed must be below --max-speed (see --help)")
  })
}

test "a second file of rulings is refused, even if it's the same one" with scenarios {
  fall.play(() => {
    write_file("other", "ruling,breaks\nvoid,0@700000\n")
    again = each("--rulings other", "--rulings=other", "--rulings rulings")
    printed = fall.run_ruled("ruling,breaks\nvoid,0@120000\n", again)
    expect read_file("bests") == fall.bests
    expect printed == refused(2, "--rulings was given twice (see --help)")
  })
}

test "an option that takes a value is refused if it's given twice" with scenarios {
  (option, value) = each(
    ("--gates", "0,20,40,60"),
    ("--start-list", "list"),
    ("--bests", "other"),
    ("--min-speed", "4"),
  )
  fall.play(() => {
    expect fall.run("--min-speed 3 {option} {value}")
      == refused(2, "{option} was given twice (see --help)")
    expect read_file("bests") == fall.bests
  })
}
