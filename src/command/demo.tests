// The sessions in demo/, and the examples in README.md that use them.
import server/scenarios { CommandResult, run_command, write_file }
import ../main { Scene }

const readme: [u8] = embed "../../README.md"
const demo = embed "../../demo/"

fn demo_file(wanted: Str) -> Text {
  (_, bytes) = demo.first_where(((name, _)) => name == wanted) else panic("demo/ has that file")
  bytes.utf8_lossy()
}

fn demo_scene() -> Scene {
  Scene {
    breaks: demo_file("events.csv").lines()[1..].join(" "),
    list: demo_file("start-list.csv"),
  }
}

test "the demo's report has its runs, blanks and discards" with scenarios {
  scene = demo_scene()
  scene.play(() => {
    expect scene.events() == demo_file("events.csv")
    expect run_command(scene.command()) == CommandResult { stdout: demo_file("report.txt") }
  })
}

// Returns the README's indented blocks, without their indentation.
fn examples() -> List<Text> {
  text = readme.utf8_lossy()
  text.split_text("\n\n")
    .filter(block => block.starts_with("    "))
    .map(block => { block.lines().map(line => "{line[4..]}\n").join("") })
}

test "the README's commands run, and it shows just what they print or demo/ holds" with scenarios {
  demo_scene().play(() => {
    write_file("tmp/main", "")
    for (name, bytes) in demo { write_file("demo/{name}", bytes) }

    var printed = "", reports_shown = 0
    for example in examples() {
      if example.starts_with("Run ") {
        expect printed.contains("{example}\n")
        reports_shown += 1
      } else if example.contains("tmp/main ") {
        for line in example.replace("\\\n", "").lines() {
          ran = run_command(line.strip_prefix("tmp/main ") else continue)
          expect ran.exit_code == 0 and ran.stderr == ""
          printed = ran.stdout
        }
      } else {
        expect demo.any(((_, bytes)) => bytes == example.bytes)
      }
    }

    expect reports_shown > 0
  })
}
