// What's saved in the file of bests, and that nothing damages it.
import server/scenarios {
  check_all_or_nothing, check_concurrent, read_file, run_command, write_file,
}
import ../drawn { draw }
import ../legacy { Legacy }
import ../main {
  Scene, anns_new_row, bests_header, check_saved_bests, clean_run, first_best, reported,
  three_gates,
}
import ../report

test "a best is saved and announced, and reading the dump again changes nothing" with scenarios {
  scene = Scene { ..three_gates, bests: "{bests_header}Keisha,0,20,3.1\n" }
  scene.play(() => {
    for ending in ["  personal best, down from 3.1000\n", "  equals their personal best\n"] {
      expect scene.run().stdout.contains(ending)
      expect read_file("bests") == "{bests_header}Keisha,0.00,20.00,3.0500\n"
    }
  })
}

test "no best is saved for a guessed name, or if the old reader disagrees" with scenarios {
  scene = Scene { ..three_gates, list: "athlete\nKeisha\nDane\n" }
  scene.play(() => {
    expect scene.run().stdout.contains("doubtful: the start list")
    write_file("list", "athlete\nKeisha\n")
    Legacy.read_events.answer_next([])
    expect scene.run().exit_code == 3
    expect read_file("bests") == bests_header
  })
}

test "a doubled space doesn't make a second athlete" with scenarios {
  scene = Scene {
    ..clean_run,
    list: "athlete\nann  LEE\n",
    bests: "{bests_header}Ann Lee,0,30,4.0\n",
  }

  scene.play(() => {
    expect scene.run() == reported("ann  LEE")
    expect read_file("bests") == "{bests_header}Ann Lee,0.00,30.00,4.0000\n"
  })
}

test "bests that were split by a doubled space are read as one" with scenarios {
  scene = Scene {
    ..clean_run,
    list: "athlete\nAnn Lee\n",
    bests: "{bests_header}Ann Lee,0.00,30.00,4.3000\nAnn  Lee,0.00,30.00,4.2000\n",
  }

  scene.play(() => {
    expect scene.run() == reported("Ann Lee", "  personal best, down from 4.2000\n")
    expect read_file("bests") == "{bests_header}{anns_new_row}"
  })
}

test "a run leaves alone the bests that share just one of its ends" with scenarios {
  kept = "Ann Lee,10.00,30.00,2.2000\nAnn Lee,0.00,20.00,2.9000\nBo,0.00,30.00,3.9000\n"
  scene = Scene {
    ..clean_run,
    list: "athlete\nAnn Lee\n",
    bests: "{bests_header}Ann Lee,10,30,2.2\nAnn Lee,0,20,2.9\nBo,0,30,3.9\n",
  }

  scene.play(() => {
    expect scene.run() == reported("Ann Lee", first_best)
    expect read_file("bests") == "{bests_header}{kept}{anns_new_row}"
  })
}

test "an input that's named as the bests by mistake is left alone" with scenarios {
  three_gates.play(() => {
    expect run_command("{three_gates.command()} --bests {each("list", "dump")}").exit_code == 1
    expect read_file("list") == "athlete\nKeisha\n"
    expect run_command("events dump").stdout == three_gates.events()
  })
}

test "two sessions that save at once both keep their bests" with scenarios {
  three_gates.play(() => {
    write_file("other", "athlete\nDane\n")
    command = "runs dump --gates 0,10,20 --bests bests --start-list"
    check_concurrent("{command} list", "{command} other")
  })
}

test "whatever fails, the bests are the old ones or the new ones" with scenarios {
  scene = Scene { ..three_gates, bests: "{bests_header}Dane,0,20,3.1\n" }
  scene.play(() => check_all_or_nothing("{scene.command()} --bests bests"))
}

test "the saved bests are the quickest totals printed without a doubt" (seed: Int) with scenarios {
  drawn = draw(seed)
  scene = Scene.of(drawn)
  scene.play(() => {
    ran = scene.run()
    expect ran.exit_code == 0 and ran.stderr == ""
    check_saved_bests(report.check_report(ran.stdout, drawn))
  })
}
