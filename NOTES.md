# Notes

## Open questions
- SPEC.md gives no dump format, and there was no real dump to look at. The format in
  legacy/gatemem.h is our own. Does it match the gates?
- The limits that tell hands, walkers and sprinters apart come from the size and speed of a body,
  and not from measurements. Do they suit these gates and these athletes?
- Should a run that missed one gate in the middle count for a personal best? Here it does, since
  its start and its finish were both timed.

## Rules that must always hold
1. No beam break belongs to two runs.
2. Every run passes its gates in order.
3. Section times add up exactly to the total, in ticks.
4. A missed gate is left blank. No time is ever made up.
5. A doubtful run never sets a personal best, and a best is never lost or made slower.
6. No beam break vanishes: each is in a run or is listed as discarded.
7. No time is shown or saved unless the old reader finds the same raw ticks.
