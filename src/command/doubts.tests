// Sessions in which a bystander or a walker could be taken for the sprinter.
import server/scenarios { read_file }
import ../main { Scene, bests_header }

const contested = "  doubtful: its breaks could be matched another way\n"

test "no best is saved if the finish makes another run with a discarded break" with scenarios {
  scene = Scene { gates: "0,30,60", breaks: "0,1033605,2385 1,1146338,311 2,1183123,304" }
  scene.play(() => {
    expect scene.run().stdout.contains(" 14.9518\n{contested}\n")
    expect read_file("bests") == bests_header
  })
}

test "no best is saved if a flying start was taken for a bystander's hand" with scenarios {
  scene = Scene {
    gates: each("30,40", "0,10"),
    breaks: "0,2526666,3822 0,2536617,385 1,2548984,337",
  }

  scene.play(() => {
    expect scene.run().stdout.contains(" 2.2318\n{contested}\n")
    expect read_file("bests") == bests_header
  })
}

test "no best is timed from or to the hand of a walker who hid the sprinter" with scenarios {
  // Ann runs 4.2 s from tick 193500, and passes one gate while a walker is in its beam.
  breaks = each(
    "2,10000,2500 1,101000,2500 0,192000,2500 0,196000,720 1,212000,350 2,224000,300 3,235500,280",
    "0,193500,900 1,212000,350 2,224000,300 3,234500,2500 3,238200,720 2,325500,2500",
  )
  scene = Scene { breaks }
  scene.play(() => {
    printed = scene.run().stdout
    expect read_file("bests") == bests_header
    expect printed.contains("  doubtful: ") and printed.contains("0.0720  hand\n")
  })
}
