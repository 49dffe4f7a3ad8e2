// Packing a dump, reading it back, and the old reader's check.
import server/scenarios { CommandResult, run_command, write_file }
import ../legacy { Legacy }
import ../main { Scene, late, refused, three_gates }

test "packed events are printed as they were given" with scenarios {
  three_gates.play(() => {
    events = "gate,tick,duration\n0,50000,900\n1,68500,350\n2,80500,300\n"
    expect run_command("events dump") == CommandResult { stdout: events }
  })
}

test "pack never overwrites a dump, and refuses impossible events" with scenarios {
  three_gates.play(() => {
    expect run_command("pack events.csv --out dump") == refused(2, "dump: it already exists")
    write_file("bad.csv", "gate,tick,duration\n0,9,1\n1,8,1\n")
    expect run_command("pack bad.csv --out new")
      == refused(1, "bad.csv: events out of order, or overlapping at one gate")
  })
}

test "a file that's missing or isn't a dump is refused" with scenarios {
  three_gates.play(() => {
    expect run_command("events lost") == refused(2, "lost: no such file or folder")
    expect run_command("events events.csv") == refused(1, "events.csv: this isn't a gate dump")
  })
}

test "nothing is printed if the old reader disagrees" with scenarios {
  three_gates.play(() => {
    Legacy.read_events.answer_next([])
    expect run_command("events dump")
      == refused(3, "dump: the old reader finds 0 beam breaks, and not 3")
  })
}

test "the old reader checks a break even if it's dropped" with scenarios {
  three_gates.play(() => {
    write_file("rulings", "ruling,breaks\ndrop,20@80500\n")
    Legacy.read_events.answer_next([
      legacy.Event { gate: 0, tick: 50_000, duration: 900 },
      legacy.Event { gate: 1, tick: 68_500, duration: 350 },
    ])
    expect run_command("{three_gates.command()} --rulings rulings")
      == refused(3, "dump: the old reader finds 2 beam breaks, and not 3")
  })
}

test "a dump is refused if it has a gate that --gates doesn't place" with scenarios {
  scene = Scene { ..three_gates, gates: "0,20", list: "athlete,start\nKeisha,soon\n" }
  scene.play(() => {
    expect run_command(scene.command())
      == refused(1, "dump: it has gate 2, but --gates only places 0 to 1")
  })
}

test "events are printed as they were given, across a rollover of the clock" with scenarios {
  late.play(() => {
    expect run_command("events dump") == CommandResult { stdout: late.events() }
  })
}

test "a session is refused if --gates leaves out its last gate" with scenarios {
  scene = Scene { ..late, gates: "0,10,20" }
  scene.play(() => {
    expect run_command(scene.command())
      == refused(1, "dump: it has gate 3, but --gates only places 0 to 2")
  })
}

test "a file that only begins like a dump is refused for its size" with scenarios {
  three_gates.play(() => {
    write_file("notes", "SGM1 is how a dump begins\n")
    expect run_command("events notes")
      == refused(1, "notes: the dump has 26 bytes, but its header says 134568")
  })
}
