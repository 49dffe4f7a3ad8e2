import ./samples { sprint, thirty_metres, without_gate }

test "the section after a missed gate spans it" {
  [start, ten, _, finish] = sprint(0) else panic("a sprint has four breaks")
  run = Run([start, ten, finish])
  expect run.splits(4)
    == [:first(start), :section(start, ten, 18_500), :missed, :section(ten, finish, 23_500)]
  expect run.total() == 42_000
}

test "a missed start is estimated for the running order, but not timed" {
  run = Run(without_gate(sprint(0), 0))
  expect run.splits(4)[0] == :missed
  expect run.total() == 23_500
  expect run.departure(thirty_metres()) == 6500
}

fn rounded_sections(start: Int, elapsed: [Int]) -> List<Int> {
  given =
    List.filled_by(elapsed.size, gate => Break { gate, tick: start + elapsed[gate], duration: 300 })
  Run(given).splits(given.size, :hundredths).filter_map(split => {
    if split is :section(_, _, ticks) { ticks } else { none }
  })
}

test "sections in hundredths add up to the rounded total, whenever the run began" {
  // Rounded one by one, these would be 1.81, 1.21 and 1.11, under a total of 4.11.
  expect rounded_sections(each(0, 1, 98, 99), [0, 18_001, 30_002, 41_003])
    == [18_100, 12_000, 11_000]
}

test "a section of under a hundredth may round to nothing" {
  expect rounded_sections(0, [0, 10, 20, 101]) == [100, 0, 100]
}

test "only the first gate that two runs share says which was ahead" {
  (early, late) = (Run(sprint(0)[..3]), Run(sprint(1)[1..]))
  overtaking = Run([sprint(1)[1], sprint(0)[3]])
  expect early.is_ahead_of(late) and not late.is_ahead_of(early)
  expect Run(sprint(0)[1..2] + sprint(9)[3..]).is_ahead_of(overtaking)
  expect not Run(sprint(0)[..2]).is_ahead_of(Run(sprint(1)[2..]))
}
