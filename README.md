# Sprint Gate Memory Reader

This command gives a school's coach the times of a sprint session. Light gates along the track
record each *break* of their beams, and a *dump* is a copy of their memory. The command sorts a
dump's breaks into runs, despite swinging arms, missed gates and athletes walking back. It prints
each athlete's section times and every break that it discarded, and it can keep personal bests.

If it isn't sure of a run, it says why, and that run sets no best. It replaces an older C reader,
which is in legacy/. That one still reads each dump too, and the two have to agree.

## Timing a session
You need a dump, the distance of each gate from the start line, and a start list of who ran in what
order. This is the demo's list, in which two athletes also have a rough start time:

    athlete,start
    Keisha Campbell,0:12
    Dane Brown,
    Tamara Reid,1:12

Run these commands from the project's folder. The first builds the program, and needs a C compiler.
The second makes a dump in place of the gates, and is needed only once. The third prints the report.

    stet build
    tmp/main pack demo/events.csv --out tmp/demo.dump
    tmp/main runs tmp/demo.dump --gates 0,10,20,30 --start-list demo/start-list.csv

The whole report is in demo/report.txt. It lists the runs in the order that they passed the first
gate. A *tick* is 0.1 ms on the gates' clock. The gate at 20 m missed Dane, so it's left blank, and
his next section spans it:

    Run 2 at 0:42: Dane Brown
       gate    tick  seconds   m/s
        0 m  420517
       10 m  438402   1.7885  5.59
       20 m
       30 m  460655   2.2253  8.99  from 10 m
      total           4.0138

Look over the names, and settle any doubts that you can. Then run the command again with
`--bests FILE` to save the personal bests. If you move the program, keep the folder main.foreign
beside it.

## Commands
`runs DUMP --gates METRES --start-list FILE` prints the report.
- `--gates` has each gate's distance from the start line, first to last. Give a flying 10 m as
  `30,40` and not `0,10`, so that a bystander at its first gate isn't taken for a standing start.
- `--start-list` names a CSV with an `athlete` column, and a row for each run, in running order. A
  row whose cells are all blank is skipped, and takes no turn.
  - An optional `start` column has when the athlete left the start line, to within 5 s. It's the
    time since the gates were switched on, such as `12:05`. Without times, one run too many or too
    few puts every name in doubt.
  - A list with no `start` column is refused if any cell outside `athlete` begins with digits, a
    colon and a digit, as `0:40`, `0:00:40` and `0:40.5` do. If it has a `start` column, even an
    empty one, its other columns are ignored, so you can keep 800 m times there.
- `--rulings FILE` has what you saw for yourself, as "Settling a doubt" explains.
- `--bests FILE` updates a CSV of personal bests, or makes one. Each athlete has a best for each
  pair of first and last distances. Look over the names without it first, since a list in the wrong
  order can't be noticed. `Ann Lee` and `ann  LEE` are one athlete, and `AnnLee` is another.
- `--hundredths` shows sections and totals with two decimals, as "Times in hundredths" explains.
- `--min-speed` and `--max-speed` bound each section's speed, and are 3 and 12.5 m/s unless given.
  If the gates are far apart and many runs "could be matched another way", leave longer between
  athletes. You can also raise the minimum, but keep it below your slowest athlete's speed, or their
  run may be timed from a bystander.

`events DUMP` prints a dump's raw breaks as CSV, and `pack EVENTS --out DUMP` makes a new dump from
such a CSV, with the old C writer. It never overwrites a file.

An option that takes a value may be given only once, so put all of a session's rulings in one file.

The exit code is 1 for a damaged dump or a mistake in a file, 2 for a wrong or repeated option or a
file that can't be read or written, and 3 if the two readers disagree. Doubtful runs aren't errors.

## Times in hundredths
With `--hundredths`, a total is rounded up as at a meet, even over part of the track. So 4.1000 is
4.10, and 4.1001 is 4.11.

    tmp/main runs tmp/demo.dump --gates 0,10,20,30 --start-list demo/start-list.csv --hundredths

Keisha ran 4.2054 s in the demo, which is now shown like this:

    Run 1 at 0:12: Keisha Campbell
       gate    tick  seconds   m/s
        0 m  120034
       10 m  138561     1.86  5.40
       20 m  150610     1.20  8.30
       30 m  162088     1.15  8.71
      total             4.21

The sections still add up to the total, because it's the time to each gate that's rounded up. So a
section may be rounded down, as her 1.2049 is here, but it's always less than a hundredth out.

Bests are still compared and saved exactly. The old best is rounded like a total, so a run of 4.11
may be a `personal best, down from 4.11`, and only an exact tie `equals their personal best`. Speeds
come from the exact times, and ticks and the discards' `lasted` column aren't rounded.

## Settling a doubt
In this session, a bystander crossed the start line just before Ann left:

    tmp/main pack demo/bystander/events.csv --out tmp/bystander.dump
    tmp/main runs tmp/bystander.dump --gates 0,10,20,30 --start-list demo/bystander/start-list.csv

The report can't tell who was who:

    Run 1 at 0:09: Ann
       gate    tick  seconds   m/s
        0 m   92000
       10 m  118000   2.6000  3.85
       20 m  130000   1.2000  8.33
       30 m  141000   1.1000  9.09
      total           4.9000
      doubtful: its breaks could be matched another way

You saw what happened, so you write a *ruling* on it. This one is in demo/bystander/rulings.csv:

    ruling,breaks,why
    drop,0@92000,a bystander

Then you run the command again with that file, and this time keep the bests:

    tmp/main runs tmp/bystander.dump --gates 0,10,20,30 --start-list demo/bystander/start-list.csv \
      --rulings demo/bystander/rulings.csv --bests tmp/bests.csv

Her own start, which had been discarded, is now used, and the run counts:

    Run 1 at 0:10: Ann
       gate    tick  seconds   m/s
        0 m  100000
       10 m  118000   1.8000  5.56
       20 m  130000   1.2000  8.33
       30 m  141000   1.1000  9.09
      total           4.1000
      personal best, the first over this distance

A break is its gate's distance, `@` and its tick, and a row may have several with spaces between
them. Other columns and blank rows are ignored, and so are case and the order of the rows.
- `drop` says that the breaks are nobody's run. They're listed as discarded, and the rest is worked
  out as if they had never been recorded.
- `confirm` says that exactly these breaks are one run, as in
  `confirm,0@100000 10@118000 20@130000 30@141000`. That settles "could be matched another way",
  "its start doesn't fit" and "could be a walker's". Any other doubt stays.
- `void` says that the run which holds the break doesn't count, as after a false start. It keeps its
  times, its name and its turn, but sets no best.

**A best that was saved earlier stays saved,** even if you then void its run or drop its breaks. So
make your rulings before you use `--bests`, or else correct that file by hand.

The whole file is refused, with the line at fault and nothing saved, for:
- a missing column, an unknown ruling, or breaks that are missing or badly written
- a digit, `@` and a digit together in any cell of a row outside `breaks`, even in a remark. So
  `void,0@700000,0@120000` is refused under any header, but `fell @ 20 m` is a remark
- an `@` past the last heading, or a stray quote that joins a ruling to the header
- a break that isn't in the dump, or is named twice among the drops and confirms
- a confirm with fewer than two breaks, with gates or ticks that don't rise as written, or with a
  section outside `--min-speed` and `--max-speed`
- a void of a break that's in no run, once the other rulings are applied.

## When a name is a guess
A run whose name is a guess says "the start list doesn't match the runs here", and sets no best. A
start time *pins* a name to a run if each is the only one that fits the other. Between pins, names
go in order, and are guesses if the numbers or the times don't agree. They're also guesses in these
cases.

**Two runs are out of order.** A run that has no break at the first gate is listed by an estimate of
when it left. If a run is listed before another that was ahead of it at the first gate they share,
each one's name is a guess unless it's pinned. No other name changes. Say that Bo leaves 8 s after
Ann and eases to a jog, so his start is discarded and his run is listed first. Confirming her run
doesn't settle that. Confirm his whole run too, with its start, as demo/jog/rulings.csv does:

    ruling,breaks
    confirm,0@100000 60@177000 80@199000 100@221000
    confirm,0@180000 60@260000 80@316000 100@374000

Each of them then gets their own name:

    tmp/main pack demo/jog/events.csv --out tmp/jog.dump
    tmp/main runs tmp/jog.dump --gates 0,60,80,100 --start-list demo/jog/start-list.csv \
      --rulings demo/jog/rulings.csv

If the first gate never saw him, give her a start time. That settles her name if it pins it.

**Two runs may be one athlete's.** Then no name is sure by the count, as far as the nearest pins, or
on the whole list if it has no times. That's so, even for confirmed runs, if they:
- share no gate, and began within a second of each other for each metre of track, as after a fall.
  Confirm the whole run, or drop one part.
- begin to break the same gate at most 0.25 s apart, as when a hand swings ahead of the body. Drop
  the hand's breaks, which are the briefer ones at those gates. They may be in either run, and
  confirming a run doesn't settle it. If two athletes really were that close, the other names need
  start times.

The numbers then still have to agree, so take anyone who didn't run off the list.

**A pinned athlete may not have run.** A pin is a guess if the name beside it has no time and may
lack a run, since that athlete could have gone in their place. For this, runs that may be one
athlete's count as one. A start time for that neighbour can settle it.

## What's proved
A rule that's proved holds for every input, and one that's tested has held for those that were
tried. The rules below are proved of the code that works out runs, names, doubts and bests. Reading
the files, handing on what was read and found, laying out the report and saving the bests are only
tested. The proofs don't rule out a crash, and don't say that a run or its name is what really
happened on the track.

Breaks and times:
- No beam break belongs to two runs. Each is in a run or is discarded, and never both.
- No discard is made up, or listed twice.
- Every run passes its gates in order, and has only breaks that were read from the dump.
- Section times add up exactly to the total, in ticks.
- A gate at which a run has no break is left blank, and any other has the run's own break.

Hundredths:
- A total or an old best is rounded up, by less than a hundredth.
- A section may be rounded up or down, by less than a hundredth. A run's rounded sections add up to
  its rounded total.

Names, where a trusted run is one with no doubt:
- Each row of the start list names one run or is listed as having none, and never both. Names keep
  the list's order. That the runs are put in running order is only tested.
- If its row has a start time, a trusted run broke the first gate within 5 s of it. It may be later
  by another second for every 3 m of run-up to that gate.
- If the list has no times, a run is trusted only if as many runs were found as there are rows. The
  first run then has the first name, and so on.
- If the list has no times, a name is a guess if its run and another are listed out of order for the
  first gate they share. Every name is a guess if any two runs may be one athlete's, in either of
  the ways above. That these rules leave other names alone is only tested.
- A start list that's refused gets no report, and no bests are saved. Which lists are refused is
  only tested.

Rulings:
- Every ruling that's read from the file is obeyed, or else there's no report and no bests are
  saved. That none is lost in reading, which files are refused, and that a second `--rulings` is
  refused, are only tested.
- A dropped break is in no run, and is discarded as dropped. A confirmed run has exactly its breaks.
  A voided break is in a run that's doubted as voided, and so sets no best.

Doubts:
- A run is doubted in just these cases. Apart from a void, the reason that's given is only tested.
  - It has no break at the start, at the finish, or at two of the gates.
  - Its first break is as long as the gates can count.
  - Its name is missing or a guess, or it was voided.
  - It isn't confirmed, and its last break is 80 ms or more, its start was judged odd, or another
    way to match its breaks was found.
- An unconfirmed run is doubted if one of its breaks could make a run with a discard that "fits no
  run". That goes by the program's own test of a plausible section.

Bests:
- A doubted run never sets a personal best or is announced as one. A trusted run always counts.
- Recording a session never loses a best or makes one slower.
- A best gives way only to a quicker run by the same athlete, over the same first and last
  distances. Which names are one athlete's, and what's announced for a trusted run, are only tested.

## What's checked on every call
The old reader finds the same gates, ticks and durations. It's proved that the command prints no
times and saves no bests until a dump has passed that check.

## What's only tested
**The program's judgement** is tested on simulated sessions, and has never seen a real dump. That
covers what's a hand, a walker or a plausible section, which breaks make a run, which starts are
odd, and whether a run's breaks could be matched another way. Which names are guesses on a list with
times is compared with a plain model, on thousands of crowded sessions.

**The files** are only tested too. That covers unpacking a dump, the C code, reading the CSV files,
and saving the bests, even with a power cut or two commands at once.

**The printed report** is read back for over a thousand random sessions, both exact and in
hundredths. Its times have to add up, its doubts have to be shown, and each break and each row has
to appear once. Other sessions go through the whole command, and the saved bests have to agree with
the report.

**That nothing else changes** is tested on random sessions too. A drop has to give what a dump
without those breaks would, and a void has to leave the other runs alone. Extra spaces, blank rows,
the order of the rulings and `--hundredths` have to change no run, doubt or best.

## What can still fool it
Each of these is known to give a wrong time or name with no doubt, and so a wrong best.

A time can be wrong in these cases:
- A ruling names the wrong break. A confirmed run is taken at your word if its speeds are in range.
- A gate misses a runner's body, and sees their hand or someone else at a plausible time. That can
  be seconds away if the gates are far apart. A gate at 10 m narrows it at the start.
- Someone is still in the first beam as the sprinter enters it. The gate records one break, so the
  time is up to 0.4 s slow.
- The first gate is given as less than 5 m, and a bystander breaks it within 0.25 s of a sprinter
  who is through in 60 ms. That looks just like a standing start with a swinging hand.
- `--min-speed` is raised above a runner's speed. Their own start no longer fits, so the run can be
  timed from a bystander who crossed after it.
- A sprinter is in the first beam for over 150 ms, and that break is given to someone who was
  walking back. The run can then be timed from a bystander.

A name can be wrong in these:
- Bystanders, or people who walk or jog back, make a false run, and another run is lost or never
  happens. The count is then right, but the names between them shift. This is mostly a risk with two
  or three gates. Start times stop the shift, unless flying sprints are close together.
- Several athletes are on a long track at once, and some ease off. One's breaks may be shared out
  among doubtful runs while another's make two, which shifts a confirmed run's name in the same way.
- One athlete makes two runs that share a gate, but are over 0.25 s apart at each one that they
  share. They count as two, and so can make up for an absent athlete.
- A run that missed the first gate is listed in the wrong place, but is in order at the first gate
  that it shares with its neighbour, because one had overtaken the other by then.
- A pin is a guess, and is wrong. The names on its other side are still trusted if their numbers
  agree.
- The start times are all one turn out, as when a stopwatch is started late. Each then pins its name
  to a neighbour's run.

What you type can be misread in these:
- A start time is under another heading than `start`, and is written `0.40`, follows a no-break
  space, or stands beside an empty `start`. It's then ignored, and the list isn't refused.
- A name has a curly apostrophe where the saved one is straight, or has an invisible character. That
  makes a second athlete, with bests of their own.
- A break outside `breaks` is written with spaces, as in `0 @ 120000`. It's taken for a remark, and
  so is left out of its ruling.

## Other limits
- If you read a dump again with `--bests`, each best that it set is shown as a tie.
- A full memory usually takes under a second. One of flickering beams on 15 gates takes tens of
  seconds.

## Changing the program
NOTES.md has the rules that must always hold, and the finer ones that aren't given here. Start
reading at src/main.stet, which handles the files, and then at `Session.new` in src/session.stet,
which sorts, names and doubts the runs.

Each module's tests are beside it. Tests of the whole command are in src/command/, by subject, and
src/main.tests shows how to write one. The scripts in test/ run the built program. A change has to
pass `stet prove --thorough` and `stet test --thorough --scripts`.
