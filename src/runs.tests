import ./samples { sprint, thirty_metres, without_gate }

test "the section after a missed gate spans it" {
  [start, ten, _, finish] = sprint(0) else panic("a sprint has four breaks")
  run = Run([start, ten, finish])
  expect run.splits(4)
    == [:first(start), :section(start, ten, 18_500), :missed, :section(ten, finish, 23_500)]
  expect run.total() == 42_000
}

test "a missed start is estimated for the running order, but not timed" {
  run = Run(without_gate(sprint(0), 0))
  expect run.splits(4)[0] == :missed
  expect run.total() == 23_500
  expect run.departure(thirty_metres()) == 6500
}
