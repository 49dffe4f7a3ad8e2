# Sprint Gate Memory Reader

Reads a dump of a school's light gates, and sorts its beam breaks into runs, despite swinging arms,
missed gates and athletes walking back. It prints each athlete's section times and every discarded
break, and can keep personal bests. The older C reader, in legacy/, reads each dump too, and the two
have to agree.

## Try it
Building needs a C compiler. Keep the folder main.foreign beside the program.

    stet build
    tmp/main pack demo/events.csv --out tmp/demo.dump
    tmp/main runs tmp/demo.dump --gates 0,10,20,30 --start-list demo/start-list.csv

That prints demo/report.txt. In this part of it, the gate at 20 m missed Dane:

    Run 2 at 0:42: Dane Brown
       gate    tick  seconds   m/s
        0 m  420517
       10 m  438402   1.7885  5.59
       20 m
       30 m  460655   2.2253  8.99  from 10 m
      total           4.0138

## Commands
- `runs DUMP --gates METRES --start-list FILE` prints the report.
  - `--gates` has each gate's distance, from the first to the last.
  - The start list is a CSV with an `athlete` column, and a row for each run, in running order. An
    optional `start` column has the time since the gates were switched on, such as `12:05`, to
    within 5 s. Without times, one run too many or too few puts every name in doubt.
  - `--bests FILE` updates a CSV of personal bests, or makes one. Look over the names without it
    first, since a list in the wrong order can't be noticed.
  - `--min-speed` and `--max-speed` bound each section's speed, and are 3 and 12.5 m/s unless given.
    If the gates are far apart and many runs "could be matched another way", raise the minimum or
    leave longer between athletes.
- `events DUMP` prints the raw breaks as CSV, in ticks of 0.1 ms.
- `pack EVENTS --out DUMP` makes a new dump from such a CSV, with the old C writer.

The exit code is 1 for a damaged dump or a mistake in a file, 2 for a wrong option or a file that
can't be read or written, and 3 if the two readers disagree. Doubtful runs aren't errors.

## What's proved
- No beam break belongs to two runs. Each is in a run or is discarded, and never both.
- Every run passes its gates in order, and has only breaks that were read from the dump.
- Section times add up exactly to the total, in ticks.
- A gate at which a run has no break is left blank, and any other has the run's own break.
- A run that's marked doubtful never sets a personal best, and a named run that isn't always counts.
  Recording a session never loses a best or makes one slower.
- A run that lacks its start or its finish is given a doubt.

## What's checked on every call
The old reader finds the same gates, ticks and durations. If it doesn't, no times are printed or
saved.

## What's only tested
Unpacking a dump, the C code, laying out the report, and reading and saving the CSV files, even with
a power cut or two commands at once.

So is all of the judgement: what's a hand or a walker, which breaks make a run, whose run it is, and
the other reasons for doubt. It's tested on simulated sessions (src/simulation.tests), and has never
seen a real dump. If a gate misses a runner just as a bystander breaks it in the same way, nothing
can tell them apart.
