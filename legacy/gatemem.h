/* The timing gates' memory dump: the logger's writer, and the original event reader.
 *
 * Numbers are little-endian. The clock starts at power-on, and ticks 10,000 times a second.
 *
 *   4 bytes   "SGM1"
 *   2 bytes   the number of records
 *   5 bytes   for each record:
 *               bits 0-23   the low 24 bits of the clock when the beam was broken
 *               bits 24-35  how many ticks it stayed broken, from 1. 4095 means that or more.
 *               bits 36-39  the gate, from 0 at the start line to 14
 *   2 bytes   CRC-16/CCITT-FALSE of all that comes before
 *
 * The 24 bits roll over about every 28 minutes. Each time, the logger stores a record with gate 15
 * and every other bit zero.
 *
 * Records are in the order that the beams were broken, and a beam can't be broken again before its
 * last break has ended.
 */
#ifndef GATEMEM_H
#define GATEMEM_H

#include <stddef.h>
#include <stdint.h>

#define GM_GATES 15
#define GM_MAX_DURATION 4095
#define GM_MAX_RECORDS 65535
#define GM_HEADER_SIZE 6
#define GM_RECORD_SIZE 5
#define GM_CRC_SIZE 2
#define GM_DUMP_SIZE(records) (GM_HEADER_SIZE + GM_RECORD_SIZE * (size_t)(records) + GM_CRC_SIZE)

typedef struct {
  uint64_t tick; /* since power-on, with the rollovers counted in */
  uint16_t duration;
  uint8_t gate;
} gm_event;

typedef enum {
  GM_OK,
  GM_NOT_A_DUMP,
  GM_WRONG_SIZE,
  GM_BAD_CRC,
  GM_BAD_EVENT,
  GM_OUT_OF_ORDER,
  GM_FULL
} gm_status;

/* Packs the events into `dump`, which needs room for GM_DUMP_SIZE(GM_MAX_RECORDS) bytes. */
gm_status gm_write(const gm_event *events, size_t count, uint8_t *dump, size_t *size);

/* Unpacks a dump into `events`, which needs room for size / GM_RECORD_SIZE of them. */
gm_status gm_read(const uint8_t *dump, size_t size, gm_event *events, size_t *count);

const char *gm_message(gm_status status);

#endif
