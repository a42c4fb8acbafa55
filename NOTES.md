# Notes

## Open questions
- **Does a stop break a streak?** SPEC.md says only that stopped time earns no credit. Here a stop
  breaks a streak if it costs any probe its reading for a slot, since that's a missing reading. A
  shorter stop keeps the streak, and the slots that it touched earn nothing.
- **Can a reading be too hot to believe?** SPEC.md gives no upper limit, so a faulty probe that
  reports 850 °C counts as hot.
- **Can a pile lose its certificate?** Here it can't, since a pile is meant to cool afterward. So a
  new batch needs a new name, even if it lies in the same place.

## Rules that must always hold
1. A pile is certified only after an unbroken stretch of hot slots that covers the hours required,
   and it's certified as soon as it has one.
2. One cold or missing reading from any probe sends that pile back to zero, and no other pile.
   Neither a retry nor a restart can hide a cold reading.
3. An answer counts only in the slot in which it was asked for. A late one fills no gap.
4. One stuck probe never delays another.
5. Time during which the worker was stopped earns no credit.
6. When told to stop, the worker exits promptly, and no finished slot or certificate is lost.
