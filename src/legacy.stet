// The older C dump writer and event reader, in legacy/. legacy.c connects them to this port.
import glue

// A beam break as the C code sees it. Nothing here is trusted to be in range.
pub data Event { gate: u8, tick: u64, duration: u16 }

pub port Legacy {
  write_dump(events: [Event]) readonly -> List<u8> fails glue.LibraryError
  read_events(dump: [u8]) readonly -> List<Event> fails glue.LibraryError
}
