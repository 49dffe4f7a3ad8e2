#include "gatemem.h"

#include <string.h>

#define MAGIC "SGM1"
#define MAGIC_SIZE 4
#define ROLLOVER_TICKS ((uint64_t)1 << 24)
#define ROLLOVER_RECORD ((uint64_t)15 << 36)

static void put_le(uint8_t *at, uint64_t value, int size) {
  for (int i = 0; i < size; i++) at[i] = (uint8_t)(value >> (8 * i));
}

static uint64_t get_le(const uint8_t *at, int size) {
  uint64_t value = 0;
  for (int i = 0; i < size; i++) value |= (uint64_t)at[i] << (8 * i);
  return value;
}

static uint16_t crc16(const uint8_t *bytes, size_t size) {
  uint16_t crc = 0xffff;
  for (size_t i = 0; i < size; i++) {
    crc ^= (uint16_t)(bytes[i] << 8);
    for (int bit = 0; bit < 8; bit++) crc = (uint16_t)((crc << 1) ^ (crc & 0x8000 ? 0x1021 : 0));
  }
  return crc;
}

/* What the events so far say about when the next one can be. */
typedef struct {
  uint64_t latest;
  uint64_t clear_at[GM_GATES];
} history;

static gm_status admit(history *seen, gm_event event) {
  if (event.gate >= GM_GATES) return GM_BAD_EVENT;
  if (event.duration == 0 || event.duration > GM_MAX_DURATION) return GM_BAD_EVENT;
  if (event.tick < seen->latest || event.tick < seen->clear_at[event.gate]) return GM_OUT_OF_ORDER;
  seen->latest = event.tick;
  seen->clear_at[event.gate] = event.tick + event.duration;
  return GM_OK;
}

/* Returns 0 if the memory is full. */
static int append(uint8_t *dump, size_t *records, uint64_t record) {
  if (*records == GM_MAX_RECORDS) return 0;
  put_le(dump + GM_HEADER_SIZE + GM_RECORD_SIZE * (*records)++, record, GM_RECORD_SIZE);
  return 1;
}

gm_status gm_write(const gm_event *events, size_t count, uint8_t *dump, size_t *size) {
  history seen = {0};
  uint64_t base = 0;
  size_t records = 0;
  for (size_t i = 0; i < count; i++) {
    gm_event event = events[i];
    gm_status status = admit(&seen, event);
    if (status != GM_OK) return status;
    for (; event.tick - base >= ROLLOVER_TICKS; base += ROLLOVER_TICKS) {
      if (!append(dump, &records, ROLLOVER_RECORD)) return GM_FULL;
    }
    uint64_t record = (event.tick - base) | (uint64_t)event.duration << 24 | (uint64_t)event.gate << 36;
    if (!append(dump, &records, record)) return GM_FULL;
  }

  memcpy(dump, MAGIC, MAGIC_SIZE);
  put_le(dump + MAGIC_SIZE, records, 2);
  *size = GM_DUMP_SIZE(records);
  put_le(dump + *size - GM_CRC_SIZE, crc16(dump, *size - GM_CRC_SIZE), GM_CRC_SIZE);
  return GM_OK;
}

gm_status gm_read(const uint8_t *dump, size_t size, gm_event *events, size_t *count) {
  if (size < GM_HEADER_SIZE || memcmp(dump, MAGIC, MAGIC_SIZE) != 0) return GM_NOT_A_DUMP;
  size_t records = get_le(dump + MAGIC_SIZE, 2);
  if (size != GM_DUMP_SIZE(records)) return GM_WRONG_SIZE;
  size_t crc_at = size - GM_CRC_SIZE;
  if (get_le(dump + crc_at, GM_CRC_SIZE) != crc16(dump, crc_at)) return GM_BAD_CRC;

  history seen = {0};
  uint64_t base = 0;
  *count = 0;
  for (size_t i = 0; i < records; i++) {
    uint64_t record = get_le(dump + GM_HEADER_SIZE + GM_RECORD_SIZE * i, GM_RECORD_SIZE);
    if (record == ROLLOVER_RECORD) {
      base += ROLLOVER_TICKS;
      continue;
    }
    gm_event event = {
        .tick = base + (record & 0xffffff),
        .duration = (record >> 24) & 0xfff,
        .gate = (uint8_t)(record >> 36),
    };
    gm_status status = admit(&seen, event);
    if (status != GM_OK) return status;
    events[(*count)++] = event;
  }
  return GM_OK;
}

const char *gm_message(gm_status status) {
  switch (status) {
    case GM_OK: return "ok";
    case GM_NOT_A_DUMP: return "not a gate dump";
    case GM_WRONG_SIZE: return "wrong size";
    case GM_BAD_CRC: return "bad checksum";
    case GM_BAD_EVENT: return "gate or duration out of range";
    case GM_OUT_OF_ORDER: return "events out of order, or overlapping at one gate";
    case GM_FULL: return "gate memory full";
  }
  return "unknown status";
}
