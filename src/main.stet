// The command line: it reads the files, calls the other modules and chooses the exit code.
import cli
import csv
import io
import system
import ./bests { Achievement, Bests }
import ./breaks { Break }
import ./dump
import ./precision { Precision }
import ./report
import ./ruling_file
import ./session { Session }
import ./start_list { Starter }
import ./track { MetresPerSecond, Speeds, Track, sprint_speeds }

// No time is shown or saved unless a dump was read, which needs the old reader to agree.
claim before io.write_stdout(_) { dump.read returned _ }
claim before io.update(_, _) { dump.read returned _ }
claim never uses Stdout except [io.write_stdout, cli.read, cli.report]
claim never uses files except [io.read, io.read_text, io.update, pack]

// A refused start list gets no report, and leaves the file of bests as it was.
claim before report.render(_, _, _, _) { start_list.parse returned _ }
claim before io.update(_, _) { start_list.parse returned _ }

// So do refused rulings. What's shown and recorded is the session that obeys them.
claim before report.render(shown, _, _, _) {
  last work_out(_, _, _) returned found and found == shown
}

claim before update_bests(_, recorded) {
  last work_out(_, _, _) returned found and found == recorded
}

claim before io.update(_, _) { work_out returned _ }

// Reads the memory dumps of sprint timing gates.
type Command =
  | runs(dump: cli.File, Runs)    // print each athlete's section times, and what was discarded
  | events(dump: cli.File)        // print a dump's raw beam breaks as CSV
  | pack(events: cli.File, Pack)  // make a dump from such a CSV, with the old writer

data Runs {
  gates: Track,  // each gate's distance in metres, such as 0,10,20,30
  start_list: cli.File,  // a CSV of the athletes, in running order
  rulings: cli.File?,  // a CSV of the coach's rulings on breaks and runs
  bests: cli.File?,  // a CSV of personal bests to update, which is made if it's missing
  hundredths: Bool,  // show times rounded up to hundredths of a second
  min_speed: MetresPerSecond = sprint_speeds.slowest,  // the slowest section of a run, in m/s
  max_speed: MetresPerSecond = sprint_speeds.fastest,  // the fastest
} where min_speed < max_speed, "--min-speed must be below --max-speed"

data Pack {
  out: cli.File,  // the new dump, which mustn't exist yet
}

Command is cli.Cli

Runs is cli.Cli {
  gates as "--gates METRES",
  start_list as "--start-list FILE",
  rulings as "--rulings FILE",
  bests as "--bests FILE"
}

Pack is cli.Cli { out as "--out DUMP" }

table Cause      | exit_code: u8 {
  bad_input      | 1
  file_access    | 2
  readers_differ | 3
}

type Failure { cause: Cause, message: Text }

fn bad_input(file: cli.File, message: Str) -> Failure {
  Failure { cause: :bad_input, message: "{file}: {message}" }
}

fn load_dump(file: cli.File) -> List<Break> {
  bytes = io.read(file.path())
  dump.read(bytes) catch e {
    fail match e {
      dump.Damage(damage) => bad_input(file, damage.message())
      dump.Disagreement(how) => Failure {
        cause: :readers_differ,
        message: "{file}: {how.message()}",
      }
    }
  }
}

fn load_start_list(file: cli.File) -> List<Starter> {
  text = io.read_text(file.path())
  start_list.parse(text) catch e { fail bad_input(file, "{e}") }
}

fn work_out(given: [Break], starters: [Starter], options: Runs) -> Session {
  proved require every event in given { event.gate <= options.gates.finish() }
  claim if succeeds and options.rulings is not none {
    last ruling_file.parse(_, _, _) returned rows and every row in rows { result.obeys(row) }
  }

  track = options.gates
  speeds = Speeds { slowest: options.min_speed, fastest: options.max_speed }
  file = options.rulings else return Session(given, starters, track, speeds)
  text = io.read_text(file.path())
  (Session.under(ruling_file.parse(text, given, track), given, starters, track, speeds)) catch e {
    fail bad_input(file, "{e}")
  }
}

// Returns what each run achieved. Without a file of bests, none achieves anything.
fn update_bests(options: Runs, found: Session) -> List<Achievement?> {
  var achievements = List.filled<Achievement?>(found.attempts.size, none)
  file = options.bests else return achievements
  io.update(file.path(), saved => {
    text = (saved else "".bytes).utf8() else fail bad_input(file, "it isn't UTF-8 text")
    var standing = Bests.from_csv(text) catch e { fail bad_input(file, "{e}") }
    achievements = standing.record(found.attempts, options.gates)
    standing.to_csv().into_bytes()
  })

  achievements
}

fn print_runs(file: cli.File, options: Runs) {
  given = load_dump(file)

  // If a distance was left out of --gates, the later ones would all be wrong.
  if given.first_where(event => event.gate > options.gates.finish()) is some(event) {
    fail bad_input(
      file,
      "it has gate {event.gate}, but --gates only places 0 to {options.gates.finish()}",
    )
  }

  found = work_out(given, load_start_list(options.start_list), options)
  achievements = update_bests(options, found)
  precision: Precision = if options.hundredths { :hundredths } else { :exact }
  io.write_stdout(report.render(found, achievements, options.gates, precision))
}

fn print_events(file: cli.File) {
  var output = "gate,tick,duration\n"
  for found in load_dump(file) { output.add("{found.gate},{found.tick},{found.duration}\n") }
  io.write_stdout(output)
}

fn pack(file: cli.File, options: Pack) {
  text = io.read_text(file.path())
  packed = dump.write(csv.decode<Break>(text, ',')) catch e { fail bad_input(file, "{e}") }
  io.save_new(options.out.path(), packed)
}

fn run(command: Command) {
  match command {
    :runs(file, options) => print_runs(file, options)
    :events(file) => print_events(file)
    :pack(file, options) => pack(file, options)
  }
}

fn complain(cause: Cause, message: Str) -> u8 {
  io.report(cause.exit_code, "sprintgate: {system.unquoted_line(message)}")
}

fn main() -> u8 {
  command = cli.read<Command>("sprintgate", reject_repeats: true) catch e { return cli.report(e) }
  run(command) catch e {
    return match e {
      Failure(failure) => complain(failure.cause, failure.message)
      io.Error(error) => complain(:file_access, error.unquoted())
    }
  }

  0
}
