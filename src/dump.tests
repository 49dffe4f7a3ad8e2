const sample: List<Break> = [
  Break { gate: 0, tick: 50_000, duration: 900 },
  Break { gate: 1, tick: 68_500, duration: 350 },
]

// Wraps any records in a good header and checksum.
fn sealed(records: [[u8; 5]]) -> List<u8> {
  var dump = copy "SGM1".bytes
  dump.put_le16(u16(records.size))
  for record in records { dump.extend(record) }
  dump.put_le16(u16.wrap(ccitt.update_raw(0xffff, dump)))
  dump
}

type Pause = Int where 0 <= it <= 3 << 24

test "whatever the old writer packs is read back" (steps: List<(Gate, Pause, BreakTicks)>) {
  var given = List<Break>(), tick = 0
  for (gate, pause, duration) in steps {
    given.push(Break { gate, tick: tick + pause, duration })
    tick += pause + duration
  }

  expect read(write(given)) == given
}

test "both readers accept and refuse the same records" (records: List<[u8; 5]>) {
  dump = sealed(records)
  ours = some(decode(dump).map(as_event)) catch _ { none }
  theirs = some(Legacy.read_events(dump)) catch _ { none }
  expect ours == theirs
}

test "both readers notice any flipped bit or missing tail" {
  whole = write(sample)
  for at in 0..whole.size {
    expect decode(whole[..at]) fails _
    expect Legacy.read_events(whole[..at]) fails _
    for bit in 0..8 {
      var flipped = copy whole
      flipped[at] ^= u8(1) << bit
      expect decode(flipped) fails _
      expect Legacy.read_events(flipped) fails _
    }
  }
}

test "a record that the gates couldn't have made is named" {
  expect decode(sealed([[1, 0, 0, 0, 0]])) fails Damage.bad_record(1)
  expect decode(sealed([[0, 0, 0, 1, 0xf0]])) fails Damage.bad_record(1)
  expect decode(sealed([[9, 0, 0, 5, 0], [8, 0, 0, 5, 0x10]])) fails Damage.out_of_order(2)
  expect decode(sealed([[9, 0, 0, 5, 0], [13, 0, 0, 5, 0]])) fails Damage.out_of_order(2)
  expect read(sealed([[9, 0, 0, 5, 0], [9, 0, 0, 5, 0x10], [14, 0, 0, 5, 0]])).size == 3
}

test "a dump is refused if the old reader differs by a tick or a break" {
  dump = write(sample)
  late = Event { gate: 1, tick: 68_501, duration: 350 }
  Legacy.read_events.answer_next([as_event(sample[0]), late])
  expect read(dump) fails Disagreement.event(Break { tick: 68_500, .. }, Event { tick: 68_501, .. })
  Legacy.read_events.answer_next([as_event(sample[0])])
  expect read(dump) fails Disagreement.count(2, 1)
}
