# Notes

## Rules that must always hold
1. No beam break belongs to two runs.
2. Every run passes its gates in order.
3. Section times add up exactly to the total, in ticks, and as they're shown in hundredths.
4. A missed gate is left blank. No time is ever made up.
5. A doubtful run never sets a personal best, and a best is never lost or made slower.
6. No beam break vanishes: each is in a run or is listed as discarded, just once. None is made up.
7. No time is shown or saved unless the old reader finds the same raw ticks.
8. Each row of the start list names one run or is listed as having none, and names keep the list's
   order.
9. A run is compared only with its own athlete's best over the same two distances, and changes no
   other best.
10. Extra spaces where a name has one, and empty rows in a start list, never change a time, a doubt
    or whether a best is announced.
11. A refused start list leaves the file of bests as it was.
12. Every ruling that's given is obeyed, or the command is refused and the bests stay as they were.
    A dropped break is in no run, a confirmed run has exactly its breaks, and a voided run sets no
    best.
13. The order of the rulings never changes a report, and a file with none changes nothing.
14. A total is never shown as quicker than it was run, and no time is shown a hundredth or more from
    its exact value.
15. `--hundredths` changes no run, name, doubt or discard, and nothing that's saved.
16. Without start times, a name is a guess if its run and another are listed out of order for the
    first gate they share, or if any two runs may be one athlete's.

## Other rules
- There's one lane, and athletes start one at a time. Several may be on the track at once.
- A time runs from the moment that a body first breaks a beam.
- A break under 12 ms is a hand. So is one within arm's reach of one twice as long, which leaves a
  blank for a sprinter who passes a gate right beside a walker. At the first gate, it also has to
  last 60 ms or less, or be beside a walk back and under 10 cm deep at the walk's speed.
- A walk back passes two or more gates at 0.5 to 3 m/s, with similar breaks of 80 ms or more.
- A run passes two or more gates. Unless it's confirmed, each section is from 0.6 to 3 times as fast
  as the one before, and each break after the first is brief enough to be a body at that speed.
- The section after a missed gate spans it. If the start or the finish was missed, the total covers
  only the gates that were passed, and says so.
- In hundredths, the time from a run's first break to each gate is rounded up, and a section is the
  difference of two such times. So one that took under a hundredth may read 0.00.
- A run is doubtful if:
  - its start, its finish or more than one gate was missed
  - its first break is as long as the gates can count, or its last is 80 ms or more
  - its first section is over 2 s slower than at its second's speed, or is 30 m or less and about as
    fast as its second after a slow first break
  - another break fits it too, or one of its own fits another run or a walk. That includes a run of
    just two gates, made with a break that "fits no run"
  - one of its breaks is within arm's reach of a longer one, so it may be that body's hand
  - its name is a guess
  - the coach voided it, which is listed last.
- A confirmed run is doubted only for missed gates, a first break as long as the gates can count, a
  guessed name or a void. It casts no doubt on a run whose breaks it could have used.
- A confirmed break is in no other run or walk, and is no other run's rival. It's still a body, so a
  briefer break beside it is a hand, or may be one. A dropped break isn't even that.
- A walk's break of up to 150 ms can be such a break, since it may be a sprinter's start.
- So can a hand of 12 ms or more:
  - in place of the run's own, if it's over half as long, or is 10 cm deep at the section's speed.
    Depth doesn't count within 0.25 s of a standing start, which is one before 5 m whose first
    section takes 0.4 s more than 12.5 m/s would
  - at a gate that the run missed, if it's that deep in another run, and doesn't just fill the
    blank.
- A start time fits a run that passes the first gate from 5 s before it to 5 s after, plus a second
  for every 3 m of run-up. So a time that's noted at a flying sprint's first gate fits too. With
  gates at 60 and 70 m, times then pin names only if starts are about 20 s apart or more.
- A start time pins a name to a run if each is the only one that fits the other. Between pins,
  names go in order, and are guesses unless the numbers and any times agree. A pin is a guess too if
  the name beside it has no time and may lack a run.
- Runs are listed by when they passed the first gate, which is estimated if it missed them. If one
  is listed before another that was ahead at the first gate they share, each one's name is a guess
  unless it's pinned. No other name changes.
- An athlete who slows sharply is shown as two runs. So the numbers never agree where they include a
  run that shares no gate with another, and began within a second of it for each metre of track.
  Confirming part of a track doesn't make it a whole run, so those names stay guesses.
- A swinging hand can make a second run. So two runs that begin to break the same gate at most
  0.25 s apart may be one athlete's too, confirmed or not, and the same goes for their names.
- In judging whether a name may lack a run, runs that may be one athlete's count as one, even if
  they're only linked through others. If one of them is pinned, they count for no other name.
  Otherwise they count where the first of them to begin is listed, which matters if a pin lies
  among them.
- A best is kept for each athlete and each pair of first and last distances. Case doesn't count in a
  name, and any stretch of white space inside one is one space, tabs and no-break spaces included.
  Names are shown and saved as typed, and a tie leaves the best as it was.
- Of saved bests that differ in name only by the spaces inside, the quickest stands, or the upper on
  a tie. It alone is saved, where the first of them was. Rows that are spaced alike are repeats.
- A best needs neither a start time nor three gates, and its run may have missed one middle gate.
- A list with times but no `start` column is refused at the first, reading row by row. A time is a
  cell that begins with digits, a colon and a digit, after any spaces. The message gives its line
  and its heading as typed, or the column's number if it has none. A heading is never taken for one.
- A start list's blank row is skipped whatever its width, and even above the header. It still counts
  in line numbers. A row that has something in it but no name is refused.
- A damaged dump is refused whole. So is one with a gate that `--gates` doesn't place, and a file of
  bests with other columns or a repeated row.
- A file of rulings needs its header even if it has no rulings, and is refused if two columns are
  headed `ruling`, or two `breaks`. Blank rows are skipped as in a start list.
- A row of rulings may be shorter or longer than the header. But it's refused if a cell past the
  last heading has an `@`, or if any cell outside `breaks` has a digit, `@` and a digit together,
  since a break there would be lost. A heading may have those, unless quotes carry it on to a later
  line that does.
- A break that's named twice in one drop or confirm is refused, as it is in two.
