# Reviews

## 2027-01-06, at 00d85d5

One bug, which takes a record with repeated lines. I found none in a record that only the program
had written.

### Bug: lines that are in the record twice count twice, and certify a pile that's a turning short
Take one pile `n` whose probe always answers 60 C, and run

    windrow run --record yard --piles piles.json --minimum 55 --hours 0.0003 --slot 360ms --turns 2

1. After 1.5 s, run `turned --record yard --pile n`, and stop the worker 0.5 s later. `status` says
   `n: stretch 2 of 3, 0 of 0.0003 h`.
2. Join a backup to the record, as someone might who wants to be sure that nothing is missing:
   `cp yard/record.jsonl backup; cat backup >> yard/record.jsonl`.
3. Run `status`, and then the worker for 2.5 s.

**Right answer:** no certificate, whether the repeated lines are skipped or the record is refused.
The pile was turned once and has had two stretches. Rule 1 in NOTES.md asks for two turnings and
three stretches, and NOTES.md says that the same heat never counts twice.

**What it did:** with no warning, `status` said `stretch 3 of 3`, and the worker certified the pile
for good, giving one stretch and one turning twice (dates and hours left out here):

    n is certified: at least 55 C for 0.0003 h, from 32:15.141 to 32:16.221, turned 32:16.639, from 32:15.141 to 32:16.221, turned 32:16.639, from 32:17.301 to 32:18.381, ...

It also happens while the worker runs. Take the backup after the turning, and append it once the log
says `stretch 2 of 3 done, ready to turn`. The old turning is taken for a new one, and a certificate
follows, though nobody turned the pile between its last two stretches:

    ... from 51:02.756 to 51:03.836, turned 51:04.251, from 51:04.556 to 51:05.636, turned 51:04.251, from 51:06.716 to 51:07.796, ...

### For the owner to decide
README.md or NOTES.md allows each of these. I tried them, and they could hurt a user.

1. **Two turnings that are typed in together can certify a stretch with a turning inside.** With
   `--turns 1`, the pile finishes a stretch, is turned at T1, cools, heats up, and is turned again at
   T2 without a cold reading. T1 is entered with `--at`, and the open slot ends before T2 is. The
   certificate's second stretch then runs across T2, although it had too few hours on either side.
   T2 is refused, so the record never shows it, and the certificate is permanent. This is NOTES.md's
   open question, and it takes no typo, only a slot's end between the two commands.
2. **A true turning can be impossible to enter.** A kept streak's stretch ends with the slot in which
   T1 is typed in, and not when it had the hours. With `--turns 2`, a T2 from after it had the hours
   was refused as inside that stretch, and `status` said `ready to turn`. The operator has to turn
   the pile again, or give a false time.
3. **A new batch under an old name is shown as certified.** `status` said `n: certified` of a pile
   that had been at 20 C for several slots, and nothing warns that the name is used up.
4. **One thermometer can vouch for two places,** if it's listed as both 127.0.0.1 and localhost. The
   certificate said `at a, b`.
5. **After a crash, `status` shows hours that are gone,** until the next run finishes a slot.
6. **Short freezes earn credit.** A worker that was suspended for 1.9 s of every 2 s was certified on
   time. It did get every reading.

### What else I tried
- **TIME:** 24 spellings and edges, including year 0, leap seconds, offsets, a stretch's two ends and
  a streak's start.
- **Turnings:** three random 70 s runs of 40 piles on real sockets, with cold spells, restarts and
  about 1,860 turnings, most of them late, from up to four commands at once. No turning was lost.
  All 120 certificates had hot stretches with no turning inside, and the first-recorded turnings.
- **Probes:** 28 odd answers, such as redirects, repeated names, slow and cut-off bodies and extreme
  numbers, and every tenth of a degree from 40 to 100. None was misread.
- **The record:** written over while in use, reached through links, and used by two workers.
- **Size:** 3,000 piles, across a restart, and a 1.2 GB record, on which each command took 3 to 5 s.
  A SIGTERM while the worker is still reading the record ends it by the signal, and not with 0. It
  has written nothing by then, so I don't count that.

I didn't try a real change of the clock, a restart of the machine or a power cut.

## 2027-01-06, a second review, at f7cdd33

The code is the same, and I looked where the review above didn't. Three more bugs, worst first. None
takes an edit of the record.

### Bug: an unread log and one long wait for the record freeze the worker, and lose finished slots
Take two piles whose probes answer 60 C, and a third with 400 cold probes, which fill the log quickly.

1. Start `run --record yard --piles piles.json --minimum 55 --hours 0.01 --slot 1s`, with standard
   error going to a pipe that nobody reads.
2. After 7 s, hold the record for 12 s, as a careful backup might:
   `flock -s yard/record.jsonl sleep 12`.
3. Wait 80 s more, and then read the pipe.

**Right answer:** polling goes on, the slots are saved once the record is free, and the hot piles are
certified at 36 s. NOTES.md says that output that isn't being read holds nothing up, and that a save
may wait for a minute. Its exception doesn't apply, since the unread log alone held nothing up. Nor
did the 12 s wait alone, or both together with a wait of 6 s.

**What it did:** from 18 s on, it asked no probe and saved nothing, though the record was free from
19 s. It stayed alive and certified nothing. Once the pipe was read, it exited with 1, saying `gave up
waiting for the disk`. Only the first 6 slots were on record, and the dozen that had finished since
were lost. It also freezes with no `flock`, if a `turned` command's sync takes 12 s.

### Bug: a clock that's set back during a stop hides the stop, and a broken streak is certified
Take one pile `n` whose probe answers 60 C, with `--minimum 55 --hours 0.001 --slot 1200ms`.

1. Run the worker for 2.7 s, and stop it with SIGTERM.
2. Set the clock back by 10 s. Wait 10.3 s, with the pile at 20 C.
3. With the pile at 60 C again, run the worker for 2.3 s.

**Right answer:** the pile starts from zero, as it does without the change of the clock. README.md
says that of a stop that misses a whole slot, and this one lasts for over eight. NOTES.md says it of
a clock that's set back by more than 2 s. The machine neither slept nor restarted, so README.md's two
limits don't apply.

**What it did:** with no warning, it logged `goes on with 0.0006 h of credit`, and certified the pile
for good, although no probe was asked for 11 s in the middle of what reads as a stretch of 4.8 s:

    n is certified: at least 55 C for 0.001 h, from 31:27.816 to 31:32.616, read every 1.2 s at a

By the new clock, the restart has to come after the stop, and within that slot or the next. With
10-minute slots, that's a window of 10 to 20 minutes.

### Bug: `certified` and `status` sometimes call a sound record damaged
Run the worker with 50 piles of 4 hot probes and `--slot 250ms`, and run `certified` and `status` in
loops beside it.

**Right answer:** no warning. Both may be used while the worker runs, and no line is damaged.

**What it did:** 6 calls of about 90,000 printed `line N of the record is damaged, and is skipped`.
Afterward the same records read without a warning. It's rare and loses nothing, but it's the same
warning that tells an operator that a certificate or a turning may be gone.

### For the owner to decide
1. **Abandoned terms can keep a true turning out of the present streak.** A pile was certified under
   `--hours 0.0005`, and went on after a quick restart with `--hours 0.0015`. `turned --at` with a time
   in the short stretch was refused, so the streak lived on, and earned a second certificate across
   that turning. Under the present terms, no stretch was finished when the turning was typed in.
2. **Typing in yesterday's turning and then today's loses a whole stretch.** With `--turns 2`, after
   the `--at`, `status` said `stretch 2 of 3, 0.0007 of 0.0005 h`. A plain `turned` in the same slot
   sent that to 0. The ticket asks for this, but nothing warns the operator to wait for the slot's end.
3. **While the worker is stopped, the order of typing decides a certificate.** With `--turns 1`, T1 is
   before a streak that has the hours, and T2 is during the stop, after the open slot. Entered as T1,
   T2, the pile is certified at the restart. Entered as T2, T1, it starts from zero. Before the restart,
   `status` says `stretch 2 of 2, 0 of 0.0003 h` both times.
4. **After a fast clock is put right, a true `--at` is recorded and doesn't count.** The first stretch
   was dated an hour ahead. `turned` said `turning recorded`, and the pile stayed `ready to turn`.
   Plain `turned` worked, at the cost of the new hours.
5. **The piles file can't be in the record's folder,** which README.md doesn't say. Both `--record .`
   and `--piles yard/piles.json` exit with 2 and `access is denied`.
6. **A starting worker waits for a locked record for longer than NOTES.md's minute.** It had logged
   the wait, and was still waiting after 75 s. It went on when the record was free.

### What else I tried
- **Stops:** 160 runs on one record, with changing hours, each ended at a random moment by SIGTERM,
  SIGINT, SIGHUP or SIGKILL, sometimes twice. Each exited within 10 ms. All 60 certificates had
  unbroken hot slots and the hours without the stops, and each was printed once.
- **The disk:** a record cut at each of its 2,944 bytes always gave the `status` of its whole lines.
  A limit on the file's size, at 35 places, always gave exit 1 and left no damaged line. `touch`,
  `chmod` and a hard link don't stop the worker.
- **The clock:** steps of 1.5 s and 1 h, each way, while running. For these and the cases above, I
  shifted the time that the built program saw, and not the machine's.
- **Input:** about 40 odd options, and 21 piles files with repeated, empty and odd names and URLs.
- **Output:** closed, full and shared streams, `nohup`, and the output appended to the record.
- **A long run:** memory and open files stayed level over 3,750 slots with stuck and refused probes.

I didn't try slow DNS, or a real restart of the machine or power cut.
