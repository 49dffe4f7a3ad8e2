// Answers the port in legacy.stet by calling the code in legacy/.
// files: legacy
// cc: -Ilegacy legacy/gatemem.c
#include <stdlib.h>
#include "gatemem.h"
#include "stet.h"

static void *allocate(size_t count, size_t size) {
  void *memory = calloc(count + 1, size);  // With a count of 0, calloc may return NULL.
  if (!memory) abort();
  return memory;
}

static StetOutcome legacy_write_dump(EventList events, StetOutcome ok(Bytes result)) {
  gm_event *given = allocate(events.size, sizeof *given);
  for (size_t i = 0; i < events.size; i++) {
    Event event = events.data[i];
    given[i] = (gm_event){.gate = event.gate, .tick = event.tick, .duration = event.duration};
  }

  uint8_t *memory = allocate(GM_DUMP_SIZE(GM_MAX_RECORDS), 1);
  size_t size = 0;
  gm_status status = gm_write(given, events.size, memory, &size);
  Bytes dump = stet_bytes(memory, size);
  free(memory);
  free(given);
  return status == GM_OK ? ok(dump) : stet_fail("%s", gm_message(status));
}

static StetOutcome legacy_read_events(Bytes dump, StetOutcome ok(EventList result)) {
  gm_event *found = allocate(dump.size / GM_RECORD_SIZE, sizeof *found);
  size_t count = 0;
  gm_status status = gm_read(dump.data, dump.size, found, &count);

  EventList events = {0};
  for (size_t i = 0; i < count; i++) {
    Event event = {.gate = found[i].gate, .tick = found[i].tick, .duration = found[i].duration};
    stet_push(&events, event);
  }
  free(found);
  return status == GM_OK ? ok(events) : stet_fail("%s", gm_message(status));
}
