# Notes

## Open questions
- **What happens within one instant?** The spec doesn't say, and records that have only a date tie
  often. We take the worst order, since a needless recheck costs less than a missed one. An
  instrument counts as suspect both at the instant when its period starts and at the one when it
  ends, so a chain never goes back in time, but two of its links may have the same time.
- **Can a calibration be corrected or withdrawn?** The spec speaks only of entering them, so a stored
  one never changes.

## Rules that must always hold
1. Every certificate that was issued from a suspect reference is reported, and no other is.
2. Every chain starts at the faulty gauge, runs forward in time, and uses each instrument only while
   it was suspect.
3. Only a later calibration from a sound reference ends a suspicion, and the first such one does.
4. The sweep and the probes give the same answer, whatever order the calibrations were entered in.
5. A saved trace is never called current if tracing again would give another answer.
6. What a command said it stored survives a crash or a power cut, and a command that's cut short
   stores all of its work or none.
7. A damaged file is reported, and never gives a wrong answer.
