# Reviews

## 2027-01-06, at 00d85d5

One bug, which takes a record with repeated lines. I found none in a record that only the program
had written.

### Bug: lines that are in the record twice count twice, and certify a pile that's a turning short
Take one pile `n` whose probe always answers 60 C, and run

    windrow run --record yard --piles piles.json --minimum 55 --hours 0.0003 --slot 360ms --turns 2

1. After 1.5 s, run `turned --record yard --pile n`, and stop the worker 0.5 s later. `status` says
   `n: stretch 2 of 3, 0 of 0.0003 h`.
2. Join a backup to the record, as someone might who wants to be sure that nothing is missing:
   `cp yard/record.jsonl backup; cat backup >> yard/record.jsonl`.
3. Run `status`, and then the worker for 2.5 s.

**Right answer:** no certificate, whether the repeated lines are skipped or the record is refused.
The pile was turned once and has had two stretches. Rule 1 in NOTES.md asks for two turnings and
three stretches, and NOTES.md says that the same heat never counts twice.

**What it did:** with no warning, `status` said `stretch 3 of 3`, and the worker certified the pile
for good, giving one stretch and one turning twice (dates and hours left out here):

    n is certified: at least 55 C for 0.0003 h, from 32:15.141 to 32:16.221, turned 32:16.639, from 32:15.141 to 32:16.221, turned 32:16.639, from 32:17.301 to 32:18.381, ...

It also happens while the worker runs. Take the backup after the turning, and append it once the log
says `stretch 2 of 3 done, ready to turn`. The old turning is taken for a new one, and a certificate
follows, though nobody turned the pile between its last two stretches:

    ... from 51:02.756 to 51:03.836, turned 51:04.251, from 51:04.556 to 51:05.636, turned 51:04.251, from 51:06.716 to 51:07.796, ...

### For the owner to decide
README.md or NOTES.md allows each of these. I tried them, and they could hurt a user.

1. **Two turnings that are typed in together can certify a stretch with a turning inside.** With
   `--turns 1`, the pile finishes a stretch, is turned at T1, cools, heats up, and is turned again at
   T2 without a cold reading. T1 is entered with `--at`, and the open slot ends before T2 is. The
   certificate's second stretch then runs across T2, although it had too few hours on either side.
   T2 is refused, so the record never shows it, and the certificate is permanent. This is NOTES.md's
   open question, and it takes no typo, only a slot's end between the two commands.
2. **A true turning can be impossible to enter.** A kept streak's stretch ends with the slot in which
   T1 is typed in, and not when it had the hours. With `--turns 2`, a T2 from after it had the hours
   was refused as inside that stretch, and `status` said `ready to turn`. The operator has to turn
   the pile again, or give a false time.
3. **A new batch under an old name is shown as certified.** `status` said `n: certified` of a pile
   that had been at 20 C for several slots, and nothing warns that the name is used up.
4. **One thermometer can vouch for two places,** if it's listed as both 127.0.0.1 and localhost. The
   certificate said `at a, b`.
5. **After a crash, `status` shows hours that are gone,** until the next run finishes a slot.
6. **Short freezes earn credit.** A worker that was suspended for 1.9 s of every 2 s was certified on
   time. It did get every reading.

### What else I tried
- **TIME:** 24 spellings and edges, including year 0, leap seconds, offsets, a stretch's two ends and
  a streak's start.
- **Turnings:** three random 70 s runs of 40 piles on real sockets, with cold spells, restarts and
  about 1,860 turnings, most of them late, from up to four commands at once. No turning was lost.
  All 120 certificates had hot stretches with no turning inside, and the first-recorded turnings.
- **Probes:** 28 odd answers, such as redirects, repeated names, slow and cut-off bodies and extreme
  numbers, and every tenth of a degree from 40 to 100. None was misread.
- **The record:** written over while in use, reached through links, and used by two workers.
- **Size:** 3,000 piles, across a restart, and a 1.2 GB record, on which each command took 3 to 5 s.
  A SIGTERM while the worker is still reading the record ends it by the signal, and not with 0. It
  has written nothing by then, so I don't count that.

I didn't try a real change of the clock, a restart of the machine or a power cut.
