fn separate(ticks: [Int]) -> List<Departure> { ticks.map(tick => Departure { tick }) }

// Names each run, given its departure in seconds. A ? marks a guess, and a - a run with no name.
// The runs that left at `parts` may be one athlete's, and are given in the order that they began.
// Those at `swapped` are out of order.
fn names(rows: Str, seconds: [Int], parts: [Int] = [], swapped: [Int] = []) -> Text {
  departures = seconds.map(second => Departure {
    tick: second * 10_000,
    first_in_group: if parts.has(second) { seconds.find(parts[0]) } else { none },
    is_swapped: swapped.has(second),
  })

  starters = start_list.parse("athlete,start\n" + rows.replace(" ", "\n"))
  var found = List.filled<Text>(seconds.size, "-")
  for pairing in pair(starters, departures, 0) {
    mark = if pairing.is_sure { "" } else { "?" }
    found[pairing.run] = "{starters[pairing.starter].athlete}{mark}"
  }

  found.join(" ")
}

test "without times, names are sure only if the numbers agree" {
  expect names("A, B, A,", [10, 40, 70]) == "A B A"
  expect names("A, B, C,", [10, 70]) == "A? B?"
  expect names("A, B,", [10, 40, 70]) == "A? B? -"
  expect names("", [10]) == "-"
  expect names("A,", []) == ""
}

test "a start time keeps a mistake from spreading" {
  expect names("A, B,1:10 C,", [10, 40, 72, 100]) == "A? - B C"
  expect names("A,0:10 B,0:40 C,1:10", [5, 75, 90]) == "A C -"
}

test "a pinned run may be an untimed neighbour's, if a run is lacking" {
  expect names("A, B, C,1:10 D,", [10, 72, 100]) == "A? C? D"
  expect names("A,0:10 B,", [12]) == "A?"
}

test "a time that could mean two runs, or a run that two could have made, pins nothing" {
  expect names("A,0:10", [8, 12]) == "A? -"
  expect names("A,0:10 B,0:14", [13]) == "A?"
  expect names("A,0:10 B,0:14", [10, 14]) == "A B"
}

test "a time that fits no run leaves its neighbours unsure" {
  expect names("A,0:20 B,", [10, 40]) == "B? -"
  expect names("A,0:20 B,", [10]) == "B?"
}

test "a run that may be part of another leaves names unsure as far as the nearest pins" {
  expect names("A, B, C,", [10, 20, 70], parts: [20]) == "A? B? C?"
  expect names("A, B, C,1:10 D,", [10, 20, 70, 100], parts: [20]) == "A? B? C D"
}

test "beside a pin, runs that may be one athlete's count as one" {
  expect names("A,0:10 B, C,", [12, 70, 78], parts: [70, 78]) == "A? B? C?"
  expect names("A,0:10 B, C,", [12, 70, 78, 85], parts: [70, 78, 85]) == "A? B? C? -"
  expect names("A, B, C,1:10", [10, 18, 70], parts: [10, 18]) == "A? B? C?"
  expect names("A,0:10 B,", [12, 70, 78], parts: [70, 78]) == "A B? -"
}

test "part of a pinned athlete's run is nobody else's" {
  expect names("A,0:10 B, C,0:40", [10, 18, 40], parts: [10, 18]) == "A? B? C?"
  expect names("A,0:10 B, C,0:40", [10, 32, 40], parts: [32, 40]) == "A? B? C?"
}

test "runs on both sides of a pin count where the first of them began" {
  expect names("A, B,0:20 C, D,1:10", [10, 20, 30, 70], parts: [10, 30]) == "A? B? C? D?"
  expect names("A, B,0:20 C, D,1:10", [10, 20, 30, 70], parts: [30, 10]) == "A? B? C? D"
  expect names("A, B,0:20 C,", [10, 20, 30, 70], parts: [10, 30]) == "A? B C? -"
}

test "a swapped run's name is a guess unless it's pinned, and no other name changes" {
  expect names("A, B, C, D, E,", [10, 40, 42, 44, 70], swapped: [40, 44]) == "A B? C D? E"
  expect names("A, B,0:40 C,", [10, 40, 50], swapped: [40, 50]) == "A B C?"
  expect names("A,0:10 B,0:14", [10, 14], swapped: [10, 14]) == "A? B?"
}

type Gap = Int where 1 <= it <= 15

test "when one athlete doesn't run, no sure name is wrong" (turns: List<(Gap, Bool)>, skips: u8) {
  var starters = List<Starter>(), departures = List<Int>(), runners = List<Int>(), tick = 0
  for index, (gap, is_timed) in turns {
    tick += gap * 10_000
    starters.push(Starter { athlete: "{index}", start: if is_timed { tick } else { none } })
    if index != Int(skips) % turns.size {
      departures.push(tick)
      runners.push(index)
    }
  }

  for pairing in pair(starters, separate(departures), 0) {
    expect not pairing.is_sure or runners[pairing.run] == pairing.starter
  }
}

fn is_near(starter: Starter, departure: Int, run_up_ticks: Int) -> Bool {
  starter.start is some(start) and start - 50_000 <= departure <= start + run_up_ticks + 50_000
}

// Returns each row and run that are sure of each other, as README.md words it under "When a name is
// a guess", and NOTES.md under "Names". `swapped` has the runs that are listed out of order. Each
// group may be one athlete's runs, in the order they began.
pub fn model_sure_names(
  starters: [Starter],
  departures: [Int],
  run_up_ticks: Int,
  swapped: [Int] = [],
  groups: [List<Int>] = [],
) -> List<(Int, Int)> {
  // The two ends of the lists count as pins too.
  var pins: List<(Int, Int)> = [(-1, -1)]
  for row, starter in starters {
    for run, departure in departures {
      is_pin = is_near(starter, departure, run_up_ticks)
        and departures.count(other => is_near(starter, other, run_up_ticks)) == 1
        and starters.count(other => is_near(other, departure, run_up_ticks)) == 1
      if is_pin { pins.push((row, run)) }
    }
  }

  var sure = copy pins[1..]
  pins.push((starters.size, departures.size))
  for i in 1..pins.size {
    (above, below) = (pins[i - 1], pins[i])
    (rows, run_count) = (starters[above.0 + 1..below.0], below.1 - above.1 - 1)

    // A group counts once, as its pinned run if it has one, and otherwise as its first.
    var athlete_count = run_count
    for group in groups {
      counted = group.first_where(run => pins.any(pin => pin.1 == run)) else group[0]
      athlete_count -= group.count(run => above.1 < run < below.1 and run != counted)
    }

    if rows.size > athlete_count {
      if rows[0].start is none { sure.retain(pin => pin != above) }
      if rows[rows.size - 1].start is none { sure.retain(pin => pin != below) }
    } else if rows.size == run_count {
      stretch = List.filled_by(run_count, turn => (above.0 + 1 + turn, above.1 + 1 + turn))
      times_agree = stretch.all(((row, run)) => {
        starters[row].start is none or is_near(starters[row], departures[run], run_up_ticks)
      })

      has_part = stretch.any(((_, run)) => groups.any(group => group.has(run)))
      if times_agree and not has_part {
        sure.append(stretch.filter(((_, run)) => not swapped.has(run)))
      }
    }
  }

  sure.sorted()
}

test "on every short list, the sure names are those of a plain model" {
  run_up_ticks = each(0, 40_000)

  // At each of these moments there may be a run, and a row with or without a time.
  moments = [0, 40_000, 90_000, 140_001, 170_000, 400_000]
  for world in 0..6.pow(moments.size) {
    var starters = List<Starter>(), departures = List<Int>()
    for place, tick in moments {
      choice = world / 6.pow(place) % 6
      if choice % 2 == 1 { departures.push(tick) }
      if choice >= 2 {
        starters.push(Starter { athlete: "A", start: if choice >= 4 { tick } else { none } })
      }
    }

    sure = pair(starters, separate(departures), run_up_ticks).filter(pairing => pairing.is_sure)
    expect sure.map(pairing => (Int(pairing.starter), Int(pairing.run)))
      == model_sure_names(starters, departures, run_up_ticks)
  }
}
