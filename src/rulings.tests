import ./samples { hit, in_time_order, sprint, thirty_metres }
import ./track { sprint_speeds }

// Semicolons separate the rows. The sprint is 0@10000 10@28500 20@40500 30@52000.
fn refusal_of(rows: Str, others: [Break] = [], speeds: Speeds = sprint_speeds) -> Text? {
  text = "ruling,breaks\n{rows.replace(";", "\n")}\n"
  given = in_time_order(sprint(1000) + others)
  _ = Rulings(ruling_file.parse(text, given, thirty_metres()), thirty_metres(), speeds) catch e {
    return "{e}"
  }

  none
}

test "a break that's named twice is refused at the later line" {
  earlier = each("drop,0@10000 10@28500", "confirm,0@10000 10@28500")
  later = each("drop,30@52000 10.0@28500", "confirm,10@28500 20@40500")
  rows = each("{earlier};;{later}", ";drop,0@10000;drop,10@28500 10@28500")
  expect refusal_of(rows) == "line 4: 10@28500 is already dropped or confirmed"
}

test "a confirmed run has two or more breaks, whose gates and ticks rise as written" {
  expect refusal_of("confirm,0@10000") == "line 2: a run needs at least two breaks"
  expect refusal_of("confirm,0@10000 30@52000") is none
  next = each("10@28500", "10@55000", "20@55000", "30@40500", "30@30000")
  others: List<Break> = [hit(1, 5500, 30), hit(2, 5500, 30), hit(3, 4050, 30), hit(3, 3000, 30)]
  expect refusal_of("confirm,0@10000 20@40500 {next}", others)
    == "line 2: the gate and the tick must both rise from 20@40500 to {next}"
}

test "each confirmed section is within the speeds, which may be met exactly" {
  (tick, is_allowed) = each((48_499, false), (48_500, true), (65_500, true), (65_501, false))
  others: List<Break> = [Break { gate: 3, tick, duration: 300 }]
  refusal =
    refusal_of("confirm,10@28500 20@40500 30@{tick}", others, Speeds { slowest: 4, fastest: 12.5 })
  problem = "the speed from 20@40500 to 30@{tick} is outside --min-speed and --max-speed"
  expect refusal == if is_allowed { none } else { "line 2: {problem}" }
}
