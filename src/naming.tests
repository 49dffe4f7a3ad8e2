// Names each run, given its departure in seconds. A ? marks a guess, and a - a run with no name.
fn names(rows: Str, seconds: [Int]) -> Text {
  starters = start_list.parse("athlete,start\n" + rows.replace(" ", "\n"))
  var found = List.filled<Text>(seconds.size, "-")
  for pairing in pair(starters, seconds.map(second => second * 10_000)) {
    mark = if pairing.is_sure { "" } else { "?" }
    found[pairing.run] = "{starters[pairing.starter].athlete}{mark}"
  }

  found.join(" ")
}

test "without times, names are sure only if the numbers agree" {
  expect names("A, B, A,", [10, 40, 70]) == "A B A"
  expect names("A, B, C,", [10, 70]) == "A? B?"
  expect names("A, B,", [10, 40, 70]) == "A? B? -"
  expect names("", [10]) == "-"
  expect names("A,", []) == ""
}

test "a start time keeps a mistake from spreading" {
  expect names("A, B,1:10 C,", [10, 40, 72, 100]) == "A? - B C"
  expect names("A,0:10 B,0:40 C,1:10", [5, 75, 90]) == "A C -"
}

test "a pinned run may be an untimed neighbour's, if a run is lacking" {
  expect names("A, B, C,1:10 D,", [10, 72, 100]) == "A? C? D"
  expect names("A,0:10 B,", [12]) == "A?"
}

test "a time that could mean two runs, or a run that two could have made, pins nothing" {
  expect names("A,0:10", [8, 12]) == "A? -"
  expect names("A,0:10 B,0:14", [13]) == "A?"
  expect names("A,0:10 B,0:14", [10, 14]) == "A B"
}

test "a time that fits no run leaves its neighbours unsure" {
  expect names("A,0:20 B,", [10, 40]) == "B? -"
  expect names("A,0:20 B,", [10]) == "B?"
}

type Gap = Int where 1 <= it <= 15

test "when one athlete doesn't run, no sure name is wrong" (turns: List<(Gap, Bool)>, skips: u8) {
  var starters = List<Starter>(), departures = List<Int>(), runners = List<Int>(), tick = 0
  for index, (gap, is_timed) in turns {
    tick += gap * 10_000
    starters.push(Starter { athlete: "{index}", start: if is_timed { tick } else { none } })
    if index != Int(skips) % turns.size {
      departures.push(tick)
      runners.push(index)
    }
  }

  for pairing in pair(starters, departures) {
    expect not pairing.is_sure or runners[pairing.run] == pairing.starter
  }
}
