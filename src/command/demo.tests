// The examples in demo/.
import server/scenarios { CommandResult, run_command }
import ../main { Scene }

const events: [u8] = embed "../../demo/events.csv"
const list: [u8] = embed "../../demo/start-list.csv"
const expected: [u8] = embed "../../demo/report.txt"

test "the demo's report has its runs, blanks and discards" with scenarios {
  scene = Scene { breaks: events.utf8_lossy().lines()[1..].join(" "), list: list.utf8_lossy() }
  scene.play(() => {
    expect scene.events() == events.utf8_lossy()
    expect run_command(scene.command()) == CommandResult { stdout: expected.utf8_lossy() }
  })
}
