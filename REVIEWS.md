# Reviews

## 2027-01-08, at 4598b1c
Two bugs were found. Each saves a wrong best with no warning.

Below, a break is written `gate,tick,duration`, as in the CSV that `pack` takes. Unless a case says
otherwise, the command is `runs DUMP --gates 0,10,20,30 --start-list LIST --bests BESTS`.

### What was tried
All of it was on the built program.
- 30,000 simulated sessions on 13 tracks, with hands, walkers, bystanders, missed gates, absences
  and athletes who ease off. No trusted run mixed two people's breaks. Ten sessions gave one a wrong
  name, and one of those led to bug 1.
- 1,000 sessions with and without `--hundredths`, and with drops against a dump that lacks those
  breaks. Nothing was wrong. Nor was it at the limits of speed and duration, or across a rollover.
- Odd names, quotes, byte-order marks, line endings and blank rows in the three kinds of CSV.
- Dumps that were empty, cut short or doubled, `events` piped into `pack`, bests behind a link, a
  full output disk, and 20 commands saving at once. No best was lost.
- A full memory, which takes under a second, and one of flickering beams, which took up to 7.5 s.

### Bug 1: one sprinter's swinging hand gives a later run to an athlete who never ran
Ann runs at 0:10, and her hand leads her through the gates at 10 and 20 m. Bo runs 4.1 s at 0:40. Cy
is listed but doesn't run. Nobody else is on the track, and no gate misses anything.

    Ann: 0,100000,900  1,119750,130  1,120000,240  2,134750,125  2,135000,230  3,150000,230
    Bo:  0,400000,900  1,418000,350  2,430000,300  3,441000,280

The start list has the rows `Ann`, `Bo` and `Cy`, with no times.

- **Right:** Cy gets no best. SPEC.md says that runs are sorted out despite swinging arms, and
  README.md that, without times, one run too few puts every name in doubt. That's what happens if
  the two hand breaks, at 119750 and 134750, are left out. "What can still fool it" has a false run
  only from bystanders and joggers.
- **Seen:** Ann's sprint is shown as two doubtful runs, Ann's and Bo's. Bo's run is `Run 3 at 0:40:
  Cy`, with no doubt, and `Cy,0.00,30.00,4.1000` is saved. The exit code is 0.

At Ann's speed, that's a hand of 8 cm and a chest of 15 cm, which are the program's own figures. A
chest of 21 cm with a hand 60 cm ahead does the same, and so replaces Ann's breaks above:

    0,100000,900  1,119100,130  1,120000,340  2,134100,125  2,135000,320  3,149100,125  3,150000,320

### Bug 2: a break after a comma is silently left out of a ruling, if the file has a `why` column
Ann and Bo both false-start. The list has `Ann` and `Bo`, and the bests have `Bo,0,30,4.5`.

    0,100000,900  1,118000,350  2,130000,300  3,141000,280
    0,400000,900  1,418000,350  2,430000,300  3,441000,280

`--rulings` is given this file, whose header is the one in README.md:

    ruling,breaks,why
    void,0@100000,0@400000,false starts

- **Right:** the file is refused and the bests stay as they were, or else both runs are voided.
  That's rule 12 in NOTES.md, and badly written breaks are to be refused. Under the header
  `ruling,breaks`, it is refused, with "breaks must be separated by spaces, and not commas".
- **Seen:** the exit code is 0, and only Ann's run is voided. Bo's false start is a `personal best,
  down from 4.5000`, and overwrites his real best. Mending the ruling afterwards doesn't restore it.

The same happens without the remark. "Other columns are ignored" could excuse that, but the row
above also has more cells than its header.

### For the owner to decide
Each of these saved or announced something wrong with no doubt. They may be as you want them.

Not yet under "What can still fool it":
- **Raising `--min-speed`,** as README.md advises, can make a time too quick though every gate saw
  the runner. With `--gates 0,40 --min-speed 6` and `0,100000,900 0,115000,2000 1,170000,400`, a run
  of 7.0 s is timed from a bystander, and saved as 5.5 s.
- **Ditto marks lose a ruling.** If the `why` of two rows in a row is `"`, CSV reads the second row
  as part of the first's remark. Its void is ignored, and the run sets a best.
- **People who only walk back can make a false run too,** as one walker's body and another's hand
  did on gates 0,40 in the simulation. Another run was lost, so the names between them shifted.
- **Reading a dump twice with `--bests`,** say to pin it up in hundredths, turns each new best into
  `equals their personal best`. So does a second try after the report couldn't be written.
- **`O'Neil` and `O’Neil` are two athletes,** so a 4.1 was announced as a best beside a saved 4.0.
- **Start times can still be ignored.** `Bo,0.40` under `athlete,time`, and `Bo,,0:40` under
  `athlete,start,time`, each gave Bo a best for someone's run at 0:10.

Already in README.md, and seen to happen:
- Gate 0 misses a sprinter, and sees a bystander 1.5 s later. On gates 0,40, `0,115000,2000
  1,155000,300` saves 4.0 s for a run of 5.5 s. No honest run will then beat it.
- A bystander 0.1 s after a brief start saved 4.0 s for a run of 4.1 s, and someone who was still in
  the first beam made it 4.4 s. A confirm that named a bystander's break saved 3.6 s.
- Two bystanders on gates 0,40 gave an absent athlete a best of 8.0 s.
- A best stays saved after its run is voided, and the report doesn't say so.

## 2027-01-08, second review, at 60ffc4c
Two more bugs were found. Each saves one athlete's time over another's real best, with no doubt.
Bugs 1 and 2 are still open. Breaks and the command are written as in the review above.

### What was tried
All of it was on the built program.
- 30,000 simulated sessions on 17 tracks of up to 400 m, with correct start lists, some of them
  partly timed, and some with `--min-speed 2`. Each was read again with a coach who confirms only
  true runs. One session gave a trusted run the wrong name without rulings, and 59 did with them,
  which led to bug 3. Of the other wrong times, 31 had two people in a beam at once, and one joined
  two athletes' breaks where gates had missed them.
- Partly timed lists with absences and falls, by hand, which led to bug 4.
- 40,000 odd names, such as formulas, codes and quotes, saved as bests and read back. None changed.
- Bests edited by hand, or at a dangling link, a folder, the dump or the start list. No best was lost.
- Repeated options, piped input, and the program behind a link or without main.foreign.
- Full memories of flickering beams, on up to 15 gates or 400 m. The slowest took 15 s.

### Bug 3: a correct confirm saves the run under the next athlete's name
The gates are `0,60,80,100`. Ann runs 12.1 s at 0:10. Bo leaves 8 s after her, and eases to a jog
at 60 m. No gate misses anything, and nobody else is on the track.

    Ann: 0,100000,900  1,177000,300  2,199000,300  3,221000,300
    Bo:  0,180000,900  1,260000,300  2,316000,700  3,374000,750

The list is correct, with `Ann` and `Bo` and no times. The bests have `Bo,0,100,12.9`. The report
says that the 12.1 s run "could be matched another way", so the coach confirms its true breaks:

    ruling,breaks
    confirm,0@100000 60@177000 80@199000 100@221000

- **Right:** the run is Ann's, or its name is doubted, and Bo's best stays. She is first on the list
  and first through every gate. README.md has the list in running order, and warns only of a ruling
  that names the wrong break.
- **Seen:** `Run 1 at 0:26: Ann` has Bo's breaks, and `Run 2 at 0:10: Bo` has Ann's. That one has no
  doubt, and is a `personal best, down from 12.9000`. `Bo,0.00,100.00,12.1000` is saved, and the exit
  code is 0.

The names are swapped without the ruling too, and neither is called a guess, but no best is saved.
They're right if Bo's run is confirmed as well.

### Bug 4: one athlete's fall gives an absent athlete someone else's run
Ann is down for 0:10 but doesn't run, so Bo goes at 0:12 and runs 4.1 s. A minute later Cy falls
after 10 m, gets up and finishes.

    Bo: 0,120000,900  1,138000,350  2,150000,300  3,161000,280
    Cy: 0,700000,900  1,718000,350  2,780000,600  3,805000,600

The bests have `Ann,0,30,4.5`, and the list is:

    athlete,start
    Ann,0:10
    Bo,
    Cy,

- **Right:** the first run's name is a guess, and Ann's best stays. NOTES.md says that a pin is a
  guess "if the name beside it has no time and may lack a run", and that the numbers never agree
  where they include what may be two parts of one run. So Bo may lack a run. The name is doubted if
  Cy doesn't fall, or if the list has no times.
- **Seen:** Bo's run is `Run 1 at 0:12: Ann`, with no doubt, and a `personal best, down from 4.5000`.
  `Ann,0.00,30.00,4.1000` is saved, and the exit code is 0.

Easing off does the same as a fall. On gates `0,10,20,30,40,50`, it was enough to jog from 30 m.

### For the owner to decide
Each of these saved something wrong with no doubt, and none is under "What can still fool it".
- **`--rulings` given twice uses only the last file,** and doesn't say so. A false start that the
  first file voided replaced a best of 4.5 s. Rule 12 in NOTES.md could be read as ruling that out.
- **A name beside a guessed pin is still trusted.** The list is `Ann,` `Bo,0:40` `Cy,` `Di,`. Only Cy
  and Di run, at 0:10 and 0:40, and Ann gets Cy's time. With no times, both runs would be doubted.
- **Start times that are all one turn out shift the names,** as when a stopwatch is started 30 s
  after the gates. With `Ann,0:10` `Bo,0:40` `Cy,1:10` and runs at 0:40, 1:10 and 1:40, Bo gets Ann's
  time and Cy gets Bo's. The report shows a spare run and a spare name, but trusts those two.
- **A start of over 150 ms can be given to a walker,** a limit that NOTES.md names. A walker makes
  `3,40000,1900 2,106000,1900 1,172000,1900` and steps aside. Ann runs `0,240000,1600 1,262000,400
  2,275000,340 3,287500,330`, and a bystander makes `0,246000,1000`. Her 4.75 s is saved as 4.15 s.
- **Invisible characters matter.** `Ann` with a zero-width space is a second athlete, so 4.1 s was a
  best beside her saved 4.0. Under `athlete,time`, `0:40` is refused after a space but ignored after
  a no-break space, so Bo got a best for a run at 0:10.

Bug 2 also happens under the header `ruling,breaks,`, whose last heading is empty.
