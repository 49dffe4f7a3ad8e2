// Sets the scene for the tests in command/, which has a file for each subject. They run the real
// main, and the real C code, on a simulated machine. Each makes a Scene and plays it:
//
//   test "a list of one athlete names the one run" with scenarios {
//     scene = Scene { ..three_gates, list: "athlete\nBo\n" }
//     scene.play(() => {
//       expect scene.run().stdout.starts_with("Run 1 at 0:05: Bo\n")
//     })
//   }
import server/scenarios { CommandResult, read_file, run_command, write_file }
import ./drawn { Drawn }

// What the coach has after a session. Each break is written as gate,tick,duration, with white space
// between one break and the next.
pub data Scene {
  gates: Text = "0,10,20,30",
  breaks: Text,
  list: Text = "athlete\nAnn\n",
  bests: Text? = none,
}

pub fn Scene.of(drawn: Drawn) -> Scene {
  starters = drawn.starters.map(starter => {
    "{starter.athlete},{starter.start.map(start => report.minutes_and_seconds(start)) else ""}\n"
  })

  Scene {
    gates: drawn.metres.join(","),
    breaks: drawn.given.map(event => "{event.gate},{event.tick},{event.duration}").join(" "),
    list: "athlete,start\n{starters.join("")}",
  }
}

pub fn Scene.events(self) -> Text {
  "gate,tick,duration\n{@breaks.words().map(event => "{event}\n").join("")}"
}

// Takes the steps on a machine that has the files events.csv, dump, list and perhaps bests.
pub fn Scene.play(self, steps: fn()) {
  scenarios.run(main, autostart: false, () => {
    write_file("events.csv", @events())
    write_file("list", @list)
    if @bests is some(saved) { write_file("bests", saved) }
    expect run_command("pack events.csv --out dump") == CommandResult {}
    steps()
  })
}

// Returns the command that prints the scene's report, and keeps no bests.
pub fn Scene.command(self) -> Text { "runs dump --gates {@gates} --start-list list" }

// Prints the report, and updates the bests.
pub fn Scene.run(self, options: Str = "") -> CommandResult {
  run_command("{@command()} --bests bests {options}")
}

pub fn Scene.run_ruled(self, rulings: Str, options: Str = "") -> CommandResult {
  write_file("rulings", rulings)
  @run("--rulings rulings {options}")
}

pub fn refused(exit_code: u8, message: Str) -> CommandResult {
  CommandResult { exit_code, stderr: "sprintgate: {message}\n" }
}

pub const bests_header = "athlete,from_m,to_m,seconds\n"
pub const anns_new_row = "Ann Lee,0.00,30.00,4.1000\n"
pub const cys_old_best = "{bests_header}Cy,0.00,30.00,4.5000\n"
pub const first_best = "  personal best, the first over this distance\n"

// Keisha runs 3.05 s at 0:05.
pub const three_gates = Scene {
  gates: "0,10,20",
  breaks: "0,50000,900 1,68500,350 2,80500,300",
  list: "athlete\nKeisha\n",
}

// Bo runs 4.1 s at 0:12. Cy falls after 10 m, gets up and finishes.
pub const fall = Scene {
  breaks: "0,120000,900 1,138000,350 2,150000,300 3,161000,280 "
    + "0,700000,900 1,718000,350 2,780000,600 3,805000,600",
  list: "athlete,start\nBo,0:12\nCy,\n",
  bests: "{bests_header}Bo,0.00,30.00,4.5000\n",
}

// The clock rolls over during Ann's run, and she walks back. Someone stands in Bo's first beam, Cy
// is absent, Di's start is odd, and Ed jogs.
pub const late = Scene {
  breaks: "0,16749200,220 0,16750000,900 1,16768000,350 2,16780000,300 3,16791000,280 "
    + "3,16900000,2000 2,16980000,2000 1,17060000,2000 0,17140000,2000 "
    + "0,17400000,4095 1,17418500,350 2,17430500,300 3,17442000,280 "
    + "0,18000000,2000 1,18011500,350 2,18023500,300 3,18035000,280 "
    + "0,18300000,850 1,18330000,850 2,18360000,850 3,18390000,850",
  list: "athlete,start\nAnn,27:55\nBo,29:00\nCy,29:30\nDi,30:00\nEd,30:30\n",
}

// One run of 4.1 s, at 0:10.
pub const clean_run = Scene { breaks: "0,100000,900 1,118000,350 2,130000,300 3,141000,280" }

// Returns the report of `clean_run`.
pub fn reported(athlete: Str, remark: Str = "") -> CommandResult {
  stdout = """
    Run 1 at 0:10: {athlete}
       gate    tick  seconds   m/s
        0 m  100000
       10 m  118000   1.8000  5.56
       20 m  130000   1.2000  8.33
       30 m  141000   1.1000  9.09
      total           4.1000
    {remark}
    Nothing was discarded.

    """
  CommandResult { stdout }
}

// Holds the file of bests against a report, if there was no such file before it.
pub fn check_saved_bests(printed: report.Printed) {
  var quickest = Map<Text, Int>()
  for shown in printed.runs {
    is_doubtful = shown.remarks.any(remark => remark.starts_with("doubtful"))
    is_best = not is_doubtful and shown.total < (quickest.get(shown.name) else Int.max_value())
    expect shown.remarks.any(remark => remark.starts_with("personal best")) == is_best
    if is_best { quickest[shown.name] = shown.total }
  }

  text = read_file("bests") else panic("the bests should be saved")
  saved = text.lines()[1..].map(line => line.split(',').list())
  expect saved.map(cells => "{cells[0]}") == quickest.keys()
  expect saved.map(cells => report.ticks_in(cells[3])) == quickest.values()
}
