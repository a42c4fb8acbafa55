# Notes

## Open questions
- **Must rule 14 also hold on a terminal that the worker may not reopen,** such as another user's,
  after `sudo -u`? There Stet's runtime can only write in a way that blocks, so a terminal that has
  filled up holds the worker until it's read, which counts as a stop. A pipe, a socket or a file in
  its place is safe. Closing the gap would take a thread for the output, and an exit that abandons it.

## Rules that must always hold
1. A certificate with N turns rests on N + 1 unbroken stretches of hot slots on record, each of which
   covers the hours required. There's a recorded turning between each and the next, and none inside
   any. A pile is certified as soon as it has them.
2. One cold or missing reading from any probe sends that pile back to zero, and no other pile.
   Neither a retry nor a restart can hide a cold reading.
3. An answer counts only in the slot in which it was asked for. A late one fills no gap.
4. One stuck probe never delays another.
5. Time during which the worker was stopped earns no credit.
6. When told to stop, the worker exits promptly, and no finished slot or certificate is lost.
7. No streak goes on across a restart of the machine.
8. No answer above 100 C ever helps to earn a certificate.
9. A certificate is printed only when the record still holds the slots behind it.
10. A turning that was reported as recorded is never lost, and affects no other pile.
11. Entering a turning late takes no credit from a streak that began after it.
12. No streak goes on across a stop that missed a whole slot, even if the clock was set back meanwhile.
13. Repeating lines of the record never changes an answer.
14. Output that isn't being read never holds up polling or saving.

## Other rules
- A reading equal to the minimum is hot. Readings are read as 64-bit floats, which have about 16
  digits, and then rounded down to a thousandth of a degree.
- A probe's first reading in a slot is final. An error or a garbled answer is retried like a timeout,
  and so is an answer of over 64 KB. An answer to a try that has timed out, or that a stop cut
  off, is never read.
- An answer that's above 100 C once it's rounded is retried too, and exactly 100 is hot. There's no
  lower limit, so -999 is cold and final. Only a number too large for the record to hold, below about
  -9e15, counts as garbled.
- The log's line for a missing reading gives the last failure, such as "850 C is too hot to believe".
  It says "no answer in time" of a body that came too slowly. Failures aren't saved, so it says that
  too if the slot ended during a stop.
- Slots run back to back from the worker's start, and keep their places across a quick restart. Each
  includes its start and not its end.
- Credit comes in whole slots, at each one's end, so the hours required are rounded up to whole slots.
- A stop breaks a streak if it costs any probe its reading for a slot. A stop that costs none keeps
  the streak, unless the machine has restarted, and the slots that it touched earn nothing.
- After a crash, a power cut or a failed save, every streak starts again, since a cold reading may
  have been lost. Finished stretches and certificates stay.
- A streak goes on after a stop only with the same minimum and slot length, and the same names for
  the pile and its probes. The hours and `--turns` may change, and so may the URLs, since
  thermometers get replaced. New terms first apply at the end of the slot that was open, so a pile
  that's cold in that slot finishes no stretch under them.
- A stretch ends with the slot in which its streak reaches the hours, and outlasts anything but the
  loss of one of its slots. More heat makes no second one without a turning, and several turnings
  count as one.
- Stretches add up only under the same minimum, hours, slot length, `--turns` and probe names. Earlier
  terms keep theirs, and a turning counts for those too, whatever terms were in force.
- Without `--at`, a turning sends its pile's streak to zero, even with `--turns 0`, and the slot that
  it falls in earns that pile nothing. One that's made between slots, while the worker is stopped,
  costs no slot.
- A turning that's entered with `--at` falls in the open slot, unless it's dated later. It costs
  nothing if the streak began after it, or if there's no streak and it's from before that slot. A
  kept streak that has the hours finishes its stretch at the end of that slot, if that's hot.
- Such a turning follows a stretch only if that had ended by TIME. One from before a finished stretch
  is recorded, and brings the pile no further, so the same heat never counts twice.
- A stretch includes its start and not its end, so TIME may be its very end. The stretches of every
  set of terms and probes count when a TIME is refused, since the pile may go back to them.
- TIME may be any RFC 3339 time, and is rounded down to the millisecond. It's refused if it's ahead
  of the clock by any amount. It may be from before the record began.
- Without `--at`, a turning's time is when `turned` gets to write it. If any turning is over 2 s ahead
  of the clock when a slot is saved, the clock has been set back, and the turning falls in that slot.
- Of several turnings between two stretches, a certificate gives the one that was recorded first,
  whatever their dates. If that one's line is lost, another can't take its place if it's dated no
  later, and was entered before the first one's slot was saved. A recorded turning can't be undone.
- If the clock has been set back, a certificate prints each time as the clock gave it, so they can be
  out of order. The record's order says what came first, except that a TIME goes by its date.
- `turned` and the worker take turns at the record. If either is kept waiting for a minute, its save
  has failed. Only a starting worker waits for longer, and logs that after 10 s.
- `status` shows a streak whose slots are lost or damaged as 0 h, since it can't finish a stretch.
  Otherwise it shows what the last slot left, even if a crash has since broken the streak.
- A pile is certified once. With other terms or other probes it can earn a further certificate.
- `status` dates the pile's certificate for its present terms and probes, even if it has a later one.
- A certificate is permanent, since a pile is meant to cool afterward. It stays listed even if its
  slots are later lost, so rule 9 holds at the moment that it's saved.
- If the worker is held up, or the clock jumps forward, by more than 2 to 3 s, that counts as a stop.
  If the clock is set back by more than 2 s, or to before the last stop, every streak starts again.
  So it does after a smaller step that hides that a stop missed a whole slot. Otherwise such a step
  loses no reading: one that it dates before its slot gets the slot's start.
- A clock that stands still while the machine sleeps counts as set back.
- A freeze of under 2 to 3 s isn't a stop, so that a busy machine loses no credit. A worker that's
  frozen again and again earns in full, as long as it gets every reading.
- The worker's unread output waits in memory. Log lines past 100,000 are dropped, and so is all
  that's still unread 1 s after a stop. `turned` waits for its reader, but only after its save.
- A stop that can't save within 10 s ends the worker as a crash does.
- A damaged line in the record is reported and skipped, along with any certificate or turning in it.
  It's only a warning, so `certified`, `status` and `turned` go on. After a stop, it breaks every
  streak as a crash does, unless it's plainly a turning that was cut off as it was written.
- `status` and `certified` wait for a locked record only if its last line is damaged, since a save may
  yet finish it. After a minute they give up, and exit with 1.
- A line is a repeat if it has the same bytes as an earlier one, even if it runs on from a line that
  was cut off. A damaged line's repeat is reported too, but breaks no streak. A new turning whose line
  would be a repeat, after the clock was set back, is dated a millisecond later.
- A running worker counts even an exact copy of its record as a replacement. Lines that another
  program adds between saves don't stop it.
- A control character in a pile's or a probe's name is printed as � in a certificate. The record has
  it as it is. A probe's name may have a comma, so one probe can read like two.
- A certificate on record is listed even if its names, terms or readings would now be refused.
- More probes than the open-file limit allows are refused, even if all are healthy, since taking turns
  would let stuck probes delay the rest. Inherited files aren't counted, and README.md gives their limit.
- Only one worker can use a record at a time.
- An empty yard, a pile with no probes, an empty or repeated name and a URL that's listed twice are
  refused. A name that's all spaces isn't empty. Two URLs are the same if they have the same host, in
  any case, and the same port, path and query. Two names for one machine aren't noticed.
