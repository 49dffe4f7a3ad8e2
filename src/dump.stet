// Reads a dump of the gates' memory. legacy/gatemem.h describes the format.
import crc
import ./breaks { Break, BreakTicks, Gate, max_gates }
import ./legacy { Event, Legacy }

const header_size = 6
const record_size = 5
const checksum_size = 2
const rollover_gate = 15
const rollover_ticks = 1 << 24
const ccitt = crc.HighCrc.of(0x1021, 16)

pub type Damage =
  | not_a_dump
  | wrong_size(expected: Int, found: Int)
  | bad_checksum
  | bad_record(number: Int)
  | out_of_order(number: Int)

pub fn Damage.message(self) -> Text {
  match self {
    :not_a_dump => "this isn't a gate dump"
    :wrong_size(expected, found) => "the dump has {found} bytes, but its header says {expected}"
    :bad_checksum => "the dump's checksum is wrong"
    :bad_record(number) => "record {number} is neither a beam break nor a clock rollover"
    :out_of_order(number) => "record {number} is out of order, or overlaps its gate's last break"
  }
}

// Checks the header and the checksum, and returns the bytes between them.
fn records_in(dump: [u8]) -> [u8] {
  if not dump.starts_with("SGM1") { fail Damage.not_a_dump }
  count = dump.le16(4) else fail Damage.not_a_dump
  end = header_size + record_size * Int(count)
  if dump.size != end + checksum_size { fail Damage.wrong_size(end + checksum_size, dump.size) }
  if dump.le16(end) != u16.wrap(ccitt.update_raw(0xffff, dump[..end])) { fail Damage.bad_checksum }
  dump[header_size..end]
}

fn decode(dump: [u8]) -> List<Break> {
  claim if succeeds { breaks.are_as_recorded(result) }

  records = records_in(dump)
  var found = List<Break>(), base = 0, latest = 0, clear_at = [0; max_gates]
  for index in 0..records.size / record_size {
    invariant every event in found { event.tick <= latest and event.tick < clear_at[event.gate] }

    record = records[index * record_size..]
    low_ticks = Int(record[0]) | (Int(record[1]) << 8) | (Int(record[2]) << 16)
    duration_field = Int(record[3]) | (Int(record[4] & 0x0f) << 8)
    gate_field = Int(record[4] >> 4)
    if gate_field == rollover_gate and low_ticks == 0 and duration_field == 0 {
      base += rollover_ticks
      continue
    }

    gate = Gate.of(gate_field) else fail Damage.bad_record(index + 1)
    duration = BreakTicks.of(duration_field) else fail Damage.bad_record(index + 1)
    tick = base + low_ticks
    if tick < latest or tick < clear_at[gate] { fail Damage.out_of_order(index + 1) }
    latest = tick
    clear_at[gate] = tick + duration
    found.push(Break { gate, tick, duration })
  }

  found
}

pub type Disagreement =
  | refused(reason: Text)
  | count(ours: Int, theirs: Int)
  | event(ours: Break, theirs: Event)

pub fn Disagreement.message(self) -> Text {
  match self {
    :refused(reason) => "the old reader refuses the dump: {reason}"
    :count(ours, theirs) => "the old reader finds {theirs} beam breaks, and not {ours}"
    :event(ours, theirs) =>
      "the old reader finds gate {theirs.gate}, tick {theirs.tick}, duration {theirs.duration}, "
        + "and not gate {ours.gate}, tick {ours.tick}, duration {ours.duration}"
  }
}

// Returns a dump's breaks in order of time, if the old reader finds just the same ones.
pub fn read(dump: [u8]) -> List<Break> {
  claim if succeeds {
    last Legacy.read_events(dump) returned events and agree(result, events)
  }

  claim if succeeds { breaks.are_as_recorded(result) }

  found = decode(dump)
  theirs = Legacy.read_events(dump) catch e { fail Disagreement.refused(e.message) }
  compare(found, theirs)
  found
}

spec fn agree(ours: [Break], theirs: [Event]) -> Bool {
  ours.size == theirs.size and every i, our in ours {
    our.gate == theirs[i].gate and our.tick == theirs[i].tick and our.duration == theirs[i].duration
  }
}

fn compare(ours: [Break], theirs: [Event]) {
  claim succeeds == agree(ours, theirs)

  if ours.size != theirs.size { fail Disagreement.count(ours.size, theirs.size) }
  for i, our in ours {
    if as_event(our) != theirs[i] { fail Disagreement.event(our, theirs[i]) }
  }
}

fn as_event(given: Break) -> Event {
  Event { gate: u8(given.gate), tick: u64(given.tick), duration: u16(given.duration) }
}

// Packs breaks with the old writer, as the gates would have.
pub fn write(given: [Break]) -> List<u8> { Legacy.write_dump(given.map(as_event)) }
