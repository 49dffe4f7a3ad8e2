// These tests call the real C code.

test "a dump has the bytes that gatemem.h describes" {
  events = [
    Event { gate: 0, tick: 0x123456, duration: 0x384 },
    Event { gate: 14, tick: 0x1000007, duration: 0xfff },
  ]
  dump = concat([
    "SGM1",
    [3, 0],
    [0x56, 0x34, 0x12, 0x84, 0x03],
    [0, 0, 0, 0, 0xf0],
    [7, 0, 0, 0xff, 0xef],
    [0x8e, 0x56],  // This checksum comes from Python's binascii.crc_hqx.
  ])
  expect Legacy.write_dump(events) == dump
  expect Legacy.read_events(dump) == events
}

test "the writer refuses what the gates can't record" {
  first = Event { gate: 0, tick: 100, duration: 50 }
  second = each(
    Event { gate: 15, tick: 200, duration: 1 },
    Event { gate: 1, tick: 200, duration: 0 },
    Event { gate: 1, tick: 200, duration: 4096 },
    Event { gate: 1, tick: 99, duration: 1 },
    Event { gate: 0, tick: 149, duration: 1 },
    Event { gate: 0, tick: u64.max_value(), duration: 1 },
  )
  expect Legacy.write_dump([first, second]) fails glue.LibraryError { .. }
}

test "the memory holds 65,535 records" {
  events = List.filled_by(65_536, tick => Event { gate: 0, tick: u64(tick), duration: 1 })
  expect Legacy.read_events(Legacy.write_dump(events[1..])) == events[1..]
  expect Legacy.write_dump(events) fails glue.LibraryError { message: "gate memory full" }
}
