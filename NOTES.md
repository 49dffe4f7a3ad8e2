# Notes

## Rules that must always hold
1. Each beam break is in just one run, or else is listed just once as discarded. None is made up.
2. Every run passes its gates in order.
3. Section times add up exactly to the total, in ticks, and as they're shown in hundredths.
4. A missed gate is left blank. No time is ever made up.
5. Rounding changes only how a time is shown, and by less than a hundredth. A total is never shown
   as quicker than it was run.
6. No time is shown or saved unless the old reader finds the same raw ticks.
7. Each row of the start list names one run or is listed as having none, and names keep the list's
   order.
8. Without start times, a name is a guess if its run and another are listed out of order for the
   first gate they share, or if any two runs may be one athlete's.
9. A doubtful run never sets a personal best. Any other is compared only with its own athlete's best
   over the same two distances, and changes no other. A best is never lost or made slower.
10. Every ruling that's given is obeyed, or else the command is refused. A dropped break is in no
    run, a confirmed run has exactly its breaks, and a voided run sets no best.
11. A command that's refused for its start list or its rulings leaves the file of bests as it was.
12. How a file is laid out never changes a time, a doubt or a best. That covers extra spaces where a
    name has one, blank rows, the order of the rulings, and a file of rulings that has none.

## Other rules
These are the rules that neither SPEC.md nor README.md gives.

### Hands, walks and runs
- There's one lane, and athletes start one at a time. Several may be on the track at once.
- A time runs from the moment that a body first breaks a beam.
- A break under 12 ms is a hand. So is one within arm's reach of one twice as long, which leaves a
  blank for a sprinter who passes a gate right beside a walker. At the first gate, it also has to
  last 60 ms or less, or be beside a walk back and under 10 cm deep at the walk's speed.
- A walk back passes two or more gates at 0.5 to 3 m/s, with similar breaks of 80 ms or more.
- A run passes two or more gates. Unless it's confirmed, each section is from 0.6 to 3 times as fast
  as the one before, and each break after the first is brief enough to be a body at that speed.
- If the start or the finish was missed, the total covers only the gates that were passed, and says
  so.
- In hundredths, a section that took under a hundredth may read 0.00.

### Doubts
- A start is odd if the first section is over 2 s slower than at the second's speed, or is 30 m or
  less and about as fast as the second after a slow first break.
- A run's breaks could be matched another way if:
  - one of them is within arm's reach of a longer break, so it may be that body's hand
  - one of them fits a walk or another run, even a run of two gates with a break that "fits no run"
  - the run has a rival, which is another break that fits it too.
- A walk's break is a rival only if it lasts 150 ms or less, so that it may be a sprinter's start.
- A hand of 12 ms or more is a rival:
  - in place of the run's own break, if it's over half as long, or is 10 cm deep at the section's
    speed. Depth doesn't count within 0.25 s of a standing start, which is one before 5 m whose
    first section takes 0.4 s more than 12.5 m/s would
  - at a gate that the run missed, if it's that deep in another run, and doesn't just fill the
    blank.
- A confirmed run casts no doubt on a run whose breaks it could have used, and its own breaks are in
  no walk and are nobody's rivals. They're still bodies, so a briefer break beside one is a hand, or
  may be one.
- A void is listed last among a run's doubts.

### Names
- A start time fits a run that passes the first gate from 5 s before it to 5 s after, plus a second
  for every 3 m of run-up. So a time that's noted at a flying sprint's first gate fits too. With
  gates at 60 and 70 m, times then pin names only if starts are about 20 s apart or more.
- In judging whether a name may lack a run, runs that may be one athlete's count as one, even if
  they're only linked through others. If one of them is pinned, they count for no other name.
  Otherwise they count where the first of them to begin is listed, which matters if a pin lies
  among them.

### Bests
- Tabs and no-break spaces in a name count as spaces. Names are shown and saved as typed, and a tie
  leaves the best as it was.
- Of saved bests that differ in name only by the spaces inside, the quickest stands, or the upper on
  a tie. It alone is saved, where the first of them was. Rows that are spaced alike are repeats.

### Files
- A damaged dump is refused whole. So is one with a gate that `--gates` doesn't place, and a file of
  bests with other columns or a repeated row.
- In a start list or a file of rulings, a blank row is skipped whatever its width, and even above
  the header. It still counts in line numbers.
- A start list is refused if any heading is repeated, if a row isn't as wide as the header, or if a
  row has something in it but no name. A no-break space beside a heading is part of that heading.
- A list with times but no `start` column is refused at the first, reading row by row, and spaces
  may come before a time. The message gives its line and its heading as typed, or the column's
  number if it has none. A heading is never taken for a time.
- A file of rulings needs its header even if it has no rulings. It may repeat any heading but
  `ruling` and `breaks`, and a no-break space beside a heading is ignored. A row may be shorter or
  longer than the header, and a heading may show a break as an example.
- A break that's named twice in one drop or confirm is refused, as it is in two.
