#!/bin/sh
# Takes a dump of all 65,535 records through each command.
set -eu

# 7,000 runs, each with a hand and a walk back, are 63,000 records. With 250 rollovers of the clock,
# 2,285 flickers of one beam fill the rest.
awk 'function hit(gate, after, duration) { printf "%d,%.0f,%d\n", gate, start + after, duration }
BEGIN {
  print "gate,tick,duration"
  print "athlete" > "list.csv"
  for (run = 0; run < 7000; run++) {
    print "Athlete " run > "list.csv"
    start = run * 600000
    hit(0, 0, 220); hit(0, 800, 900); hit(1, 19300, 350); hit(2, 31300, 300); hit(3, 42800, 280)
    for (gate = 3; gate >= 0; gate--) hit(gate, 400000 - gate * 80000, 2000)
  }
  for (flicker = 0; flicker < 2285; flicker++) hit(2, 500000 + flicker * 10, 3)
}' > events.csv

"$PROGRAM" pack events.csv --out full.dump
[ "$(wc -c < full.dump)" -eq $((6 + 5 * 65535 + 2)) ]
"$PROGRAM" events full.dump | cmp - events.csv

"$PROGRAM" runs full.dump --gates 0,10,20,30 --start-list list.csv --bests bests.csv > report
[ "$(grep -c 'total  *4.2000$' report)" -eq 7000 ]
[ "$(grep -c 'hand$' report)" -eq 9285 ]
[ "$(grep -c 'walking back$' report)" -eq 28000 ]
[ "$(grep -c ',0.00,30.00,4.2000$' bests.csv)" -eq 7000 ]

"$PROGRAM" runs full.dump --gates 0,10,20,30 --start-list list.csv --bests rounded.csv \
  --hundredths > report
[ "$(grep -c 'total  *4.20$' report)" -eq 7000 ]
cmp bests.csv rounded.csv

# A ruling on every break but the flickers and the hands: each walk is dropped, each run is
# confirmed, and every other one is voided too.
awk 'function at(metres, after) { return sprintf("%d@%.0f ", metres, start + after) }
BEGIN {
  print "ruling,breaks"
  for (run = 6999; run >= 0; run--) {
    start = run * 600000
    if (run % 2) print "void," at(20, 31300)
    print "confirm," at(0, 800) at(10, 19300) at(20, 31300) at(30, 42800)
    for (gate = 0; gate < 4; gate++) print "drop," at(10 * gate, 400000 - gate * 80000)
  }
}' > rulings.csv

"$PROGRAM" runs full.dump --gates 0,10,20,30 --start-list list.csv --rulings rulings.csv \
  --bests ruled.csv > report
[ "$(grep -c 'confirmed by the coach$' report)" -eq 7000 ]
[ "$(grep -c 'voided by the coach$' report)" -eq 3500 ]
[ "$(grep -c 'dropped by the coach$' report)" -eq 28000 ]
[ "$(grep -c 'hand$' report)" -eq 9285 ]
[ "$(grep -c ',0.00,30.00,4.2000$' ruled.csv)" -eq 3500 ]

# In another full memory, each of 10,000 sprinters has a hand that makes a second run. Every other
# one has a start time, which both of their runs fit, so no name is sure.
awk 'function hit(gate, after, duration) { printf "%d,%.0f,%d\n", gate, start + after, duration }
BEGIN {
  print "gate,tick,duration"
  print "athlete,start" > "list.csv"
  for (run = 0; run < 10000; run++) {
    print "Athlete " run "," (run % 2 ? run ":00" : "") > "list.csv"
    start = run * 600000
    hit(0, 0, 900); hit(1, 19750, 130); hit(1, 20000, 240)
    hit(2, 34750, 125); hit(2, 35000, 230); hit(3, 50000, 230)
  }
  for (flicker = 0; flicker < 5178; flicker++) hit(2, 100000 + flicker * 10, 3)
}' > events.csv

"$PROGRAM" pack events.csv --out hands.dump
[ "$(wc -c < hands.dump)" -eq $((6 + 5 * 65535 + 2)) ]
"$PROGRAM" runs hands.dump --gates 0,10,20,30 --start-list list.csv > report
[ "$(grep -c 'match the runs here$' report)" -eq 20000 ]
