# Notes

## Rules that must always hold
1. A certificate with N turns rests on N + 1 unbroken stretches of hot slots, each of which covers the
   hours required. There's a recorded turning between each and the next, and none inside any. A pile
   is certified as soon as it has them, provided that the record still holds those slots.
2. One cold or missing reading from any probe sends that pile back to zero, and no other pile.
   Neither a retry nor a restart can hide a cold reading.
3. An answer counts only in the slot in which it was asked for, so a late one fills no gap. No answer
   above 100 C ever helps to earn a certificate.
4. One stuck probe never delays another.
5. Time during which the worker was stopped earns no credit. No streak goes on across a restart of
   the machine, or across a stop that missed a whole slot, even if the clock was set back meanwhile.
6. When told to stop, the worker exits promptly, and no finished slot or certificate is lost.
7. A turning that was reported as recorded is never lost, and affects no other pile. Entering it late
   takes no credit from a streak that began after it.
8. Repeating lines of the record never changes an answer.
9. Output that isn't being read never holds up polling or saving. The one exception is a terminal
   that the worker may not reopen.

## Other rules

### Piles and readings
- An empty yard, a pile with no probes, a repeated name and a URL that's listed twice are refused. A
  name that's all spaces isn't empty. Two URLs are the same if they have the same host, in any case,
  and the same port, path and query. Two names for one machine aren't noticed.
- Readings are read as 64-bit floats, which have about 16 digits, and then rounded down to a
  thousandth of a degree. One that equals the minimum is hot, and so is exactly 100. There's no lower
  limit, so -999 is cold. Only a number below about -9e15, which the record can't hold, is garbled.
- A probe's first reading in a slot is final. An error, a garbled answer, one of over 64 KB and one
  above 100 C are retried like a timeout. An answer to a try that has timed out, or that a stop cut
  off, is never read.
- The log's line for a missing reading gives the last failure, such as "850 C is too hot to believe".
  It says "no answer in time" of a body that came too slowly, and of a slot that ended during a stop.

### Slots, stretches and certificates
- Slots run back to back from the worker's start, and keep their places across a quick restart. A
  slot or a stretch includes its start and not its end.
- Credit comes in whole slots, at each one's end, so the hours required are rounded up to whole slots.
- A stretch ends with the slot in which its streak reaches the hours. More heat makes no second one
  without a turning, and several turnings count as one.
- The terms are the minimum, the hours, the slot length and `--turns`. Earlier terms keep their
  stretches, and a turning counts for those too, whatever terms were in force.
- A pile is certified once, but can earn a further certificate with other terms or other probe names.
  `status` dates the one for its present terms and probes, even if it has a later one, by the end of
  its last stretch.
- A certificate is permanent, since a pile is meant to cool afterward. It stays listed even if its
  slots are later lost, or its names, terms or readings would now be refused.
- A certificate lists its probes in the record's order. It prints a control character in a name as �,
  though the record has it as it is. A probe's name may have a comma, so one probe can read like two.
- `status` shows a streak whose slots are lost or damaged as 0 h. Otherwise it shows what the last
  slot left, even if a crash has since broken the streak.

### Stops and the clock
- A stop breaks a pile's streak if it costs one of its probes the reading for a slot. A failed save
  counts as a crash, and so does a stop that can't save within 10 s.
- A streak goes on after a stop only with the same minimum and slot length, and the same names for
  the pile and its probes. The hours, `--turns` and the URLs may change. New terms first apply at the
  end of the slot that was open, so a pile that's cold in that slot finishes no stretch under them.
- If the worker is held up, or the clock jumps forward, by more than 2 to 3 s, that counts as a stop.
  A worker that's frozen for less, again and again, earns in full as long as it gets every reading.
- A step back of 2 s or less breaks every streak only if it leaves the clock behind the last stop, or
  hides that a stop missed a whole slot. Otherwise it loses no reading: one that it dates before its
  slot gets the slot's start. A clock that stands still while the machine sleeps counts as set back.
- When a restart of the machine or a step back of the clock breaks the streaks, the log says which.
- If the clock has been set back, a certificate prints each time as the clock gave it, so they can be
  out of order. The record's order says what came first, except that a time from `--at` goes by its
  date.

### Turnings
- Without `--at`, a turning is dated when `turned` gets to write it, and sends its pile to zero even
  with `--turns 0`. One that's made between slots, while the worker is stopped, costs no slot.
- A turning that's entered with `--at` falls in the open slot, unless it's dated later. A streak that
  began by its time is lost, along with that slot. If there's no streak and it's from before that
  slot, it costs nothing.
- If any turning is over 2 s ahead of the clock when a slot is saved, it falls in that slot.
- `--at` takes any RFC 3339 time, even from before the record began, and rounds it down to the
  millisecond. It's refused if it's ahead of the clock by any amount.
- Of several turnings between two stretches, a certificate gives the one that was recorded first,
  whatever their dates. If that one's line is lost, another can't take its place if it's dated no
  later, and was entered before the first one's slot was saved.

### The record and the output
- Only one worker can use a record at a time. It counts even an exact copy of its record as a
  replacement, but lines that another program adds between saves don't stop it. Once it finds the
  record lost, it says so, adds nothing and prints no further certificate.
- A slot's line has the terms, every reading, each pile's streak, any turnings that fell in it and any
  new certificates. A turning that was entered late also has the time of its entry, as `entered_at`.
- If `turned` is kept waiting for the record for a minute, its save has failed. A starting worker
  logs its wait after 10 s. `status` and `certified` wait only if the last line is damaged, since a
  save may yet finish it, and exit with 1 after a minute.
- A damaged line is reported and skipped, along with any certificate or turning in it. It's only a
  warning, so `certified`, `status` and `turned` go on. After a stop, it breaks every streak as a
  crash does, unless it's plainly a turning that was cut off as it was written.
- A line is a repeat if it has the same bytes as an earlier one, even if it runs on from a line that
  was cut off. A damaged line's repeat is reported too, but breaks no streak. A new turning whose line
  would be a repeat, after the clock was set back, is dated a millisecond later.
- The worker's unread output waits in memory. Log lines past 100,000 are dropped, and so is all
  that's still unread 1 s after a stop. `turned` waits for its reader, but only after its save.
