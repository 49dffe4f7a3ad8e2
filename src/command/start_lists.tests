// Which start lists are read, and that a refused one saves nothing.
import server/scenarios { read_file, run_command, write_file }
import ../drawn { draw }
import ../main {
  Scene, anns_new_row, bests_header, clean_run, first_best, late, refused, reported, three_gates,
}

test "a start list with a start that isn't a time is refused" with scenarios {
  scene = Scene { ..three_gates, list: "athlete,start\nKeisha,soon\n" }
  scene.play(() => {
    expect run_command(scene.command()) == refused(1, "list: line 2: a start must be like 12:05")
  })
}

test "start times under another heading are refused, and nothing is saved" with scenarios {
  problem = "line 2: the column \"Start time\" has a time, but start times belong under `start`"
  scene = Scene {
    ..clean_run,
    list: "athlete,Start time\nBo,0:40\n",
    bests: "{bests_header}Bo,0,30,4.5\n",
  }

  scene.play(() => {
    expect scene.run() == refused(1, "list: {problem}")
    expect read_file("bests") == scene.bests
  })
}

test "times under another heading are refused even if they have hours" with scenarios {
  problem = "line 2: the column \"Left at\" has a time, but start times belong under `start`"
  scene = Scene {
    ..clean_run,
    list: "athlete,Left at\nAnn,0:00:10\nBo,0:00:40\nCy,0:01:10\n",
    bests: bests_header,
  }

  scene.play(() => {
    expect scene.run() == refused(1, "list: {problem}")
    expect read_file("bests") == scene.bests
  })
}

test "other times may be kept beside a start column, even an empty one" with scenarios {
  scene = Scene { ..clean_run, list: "athlete,start,800 m\nAnn Lee,,2:25\n", bests: bests_header }
  scene.play(() => {
    expect scene.run() == reported("Ann Lee", first_best)
    expect read_file("bests") == "{bests_header}{anns_new_row}"
  })
}

test "a spreadsheet's empty rows take no turn" with scenarios {
  scene = Scene { ..clean_run, list: "athlete,start\n , \nAnn Lee,\n,\n", bests: bests_header }
  scene.play(() => {
    expect scene.run() == reported("Ann Lee", first_best)
    expect read_file("bests") == "{bests_header}{anns_new_row}"
  })
}

test "a row with no name is refused by its own line, after an empty one" with scenarios {
  scene = Scene {
    ..clean_run,
    list: "athlete,start\nAnn Lee,0:10\n,\n,0:50\n",
    bests: "{bests_header}Ann Lee,0,30,4.5\n",
  }

  scene.play(() => {
    expect scene.run() == refused(1, "list: line 4: the athlete has no name")
    expect read_file("bests") == scene.bests
  })
}

test "extra spaces and empty rows change no time, doubt or best" (seed: Int) with scenarios {
  scene = Scene.of(draw(seed))
  var padded = ",\n"
  for index, row in scene.list.lines() {
    padded.add("{row.replace(" ", " {"\u{a0}".repeat(index)}")}\n{" ,".repeat(index)}\n")
  }

  scene.play(() => {
    tidy = scene.run()
    expect tidy.exit_code == 0 and tidy.stderr == ""
    write_file("list", padded)
    ran = run_command("{scene.command()} --bests other")
    expect ran.stdout.replace("\u{a0}", "") == tidy.stdout
    expect read_file("other").map(text => text.replace("\u{a0}", "").replace("\"", ""))
      == read_file("bests")
  })
}

test "a start list is refused for a repeated heading, or a no-break space in one" with scenarios {
  (list, problem) = each(
    ("athlete,why,why\nAnn,,\n", "two columns have the same name, on line 1"),
    ("athlete\u{a0}\nAnn\n", "line 1: no column is headed athlete"),
  )
  scene = Scene { ..late, list }
  scene.play(() => {
    expect run_command(scene.command()) == refused(1, "list: {problem}")
  })
}
