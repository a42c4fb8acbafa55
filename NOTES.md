# Notes

## Open questions
- **Should `certified` list a certificate whose slots were later lost or damaged?** Here it does,
  since a certificate is permanent and a damaged line is only a warning. So rule 9 is kept for the
  certificates that `run` gives, at the moment that it saves them.
- **May a probe's name have a comma in it?** Here it may, so one probe named "head, tail" reads like
  two in a certificate. The record tells them apart.

## Rules that must always hold
1. A pile is certified only after an unbroken stretch of hot slots that covers the hours required,
   and it's certified as soon as it has one.
2. One cold or missing reading from any probe sends that pile back to zero, and no other pile.
   Neither a retry nor a restart can hide a cold reading.
3. An answer counts only in the slot in which it was asked for. A late one fills no gap.
4. One stuck probe never delays another.
5. Time during which the worker was stopped earns no credit.
6. When told to stop, the worker exits promptly, and no finished slot or certificate is lost.
7. No streak goes on across a restart of the machine.
8. No answer above 100 C ever helps to earn a certificate.
9. A certificate is printed only when the record still holds the slots behind it.

## Other rules
- A reading equal to the minimum is hot. Readings are read as 64-bit floats, which have about 16
  digits, and then rounded down to a thousandth of a degree.
- A probe's first reading in a slot is final. An error or a garbled answer is retried like a timeout,
  and so is an answer of over 64 KB. An answer to a try that has timed out, or that a stop cut
  off, is never read.
- An answer that's above 100 C once it's rounded is retried too, and exactly 100 is hot. There's no
  lower limit, so -999 is cold and final. Only a number too large for the record to hold, below about
  -9e15, counts as garbled.
- The log's line for a missing reading gives the last failure, such as "850 C is too hot to believe".
  Failures aren't saved, so if the slot ended during a stop, it says "no answer in time".
- Slots run back to back from the worker's start, and keep their places across a quick restart. Each
  includes its start and not its end.
- Credit comes in whole slots, at each one's end, so the hours required are rounded up to whole slots.
- A stop breaks a streak if it costs any probe its reading for a slot. A stop that costs none keeps
  the streak, unless the machine has restarted, and the slots that it touched earn nothing.
- After a crash, a power cut or a failed save, every streak starts again, since a cold reading may
  have been lost. Certificates stay.
- A streak goes on after a stop only with the same minimum and slot length, and the same names for
  the pile and its probes. The hours may change, and so may the URLs, since thermometers get
  replaced. New hours first apply at the end of the slot that was open, so a pile that's cold in that
  slot isn't certified under them.
- A pile is certified once. With other terms or other probes it can earn a further certificate.
- A certificate is permanent, since a pile is meant to cool afterward. So a new batch needs a new
  name, even if it lies in the same place.
- If the worker is held up, or the clock jumps forward, by more than 2 to 3 s, that counts as a stop.
  If the clock is set back by more than 2 s, or to before the last stop, every streak starts again.
  A smaller step back loses no reading: one that it dates before its slot gets the slot's start.
- A freeze of under 2 to 3 s isn't a stop, so that a busy machine loses no credit. A worker that's
  frozen again and again earns in full, as long as it gets every reading.
- Output that isn't being read waits in memory, and holds nothing up. Log lines past 100,000 are
  dropped, and so is all that's still unread 1 s after a stop. If the system won't let the worker
  reopen its standard error, a log that isn't read does hold it up, which counts as a stop.
- A stop that can't save within 10 s ends the worker as a crash does.
- A damaged line in the record is reported and skipped, along with any certificate in it. It's only
  a warning, so `certified` exits with 0.
- A running worker counts even an exact copy of its record as a replacement. Lines that another
  program adds between saves don't stop it.
- A control character in a pile's or a probe's name is printed as � in a certificate. The record has
  it as it is.
- A certificate on record is listed even if its terms or its readings would now be refused.
- More probes than the open-file limit allows are refused, even if all are healthy, since taking turns
  would let stuck probes delay the rest. Inherited files aren't counted, and README.md gives their limit.
- Only one worker can use a record at a time.
- An empty yard, a pile with no probes, a repeated name and a URL that's listed twice are refused. Two
  URLs are the same if they have the same host, in any case, and the same port, path and query. Two
  names for one machine aren't noticed.
