# Notes

## Open questions
- **What happens within one instant?** The spec doesn't say, and records that have only a date tie
  often. We take the worst order, since a needless recheck costs less than a missed one. An
  instrument counts as suspect both at the instant when its period starts and at the one when it
  ends, so a chain never goes back in time, but two of its links may have the same time.
  Nor does a sound calibration put an instrument right if it had an affected one in that instant,
  since the two may be one calibration with two references. So a gauge that's put right and checked
  against itself on the same date stays suspect, though in either order it would be sound.
- **Can a calibration be corrected or withdrawn?** The spec speaks only of entering them, so a stored
  one never changes. But a mistyped reference or year can clear a suspect for good, and so can an
  import that's cut off in its last cell, as `gau` for `gauge`. The only cure is to edit what `list`
  prints and import it into a new store. Withdrawing one would mark traces as entering one does.
- **Should a date stand for its whole day?** It's taken as its midnight in UTC. So where dates and
  timestamps are mixed, a calibration with only a date comes before the others of that day.
  That can miss certificates: a fault since 2026-03-10T09:00:00Z doesn't reach a use of the gauge
  that's dated 2026-03-10. We could take the worst time in that day, or refuse to mix the two forms.
- **Are names that look alike one instrument?** They're compared exactly, so `gauge` with a zero-width
  space after it is another one, and so is `Gauge`, or `ä` typed as two characters. A chain through
  such a name is missed without warning. We could refuse a new name that looks like a known one.
- **Should one fault's trace know of the others?** It doesn't, so "cleared by" can name a certificate
  that another saved trace lists as affected. We could trace several faults together.
- **Should a damaged segment be repaired?** It's only reported, though each calibration is in it four
  times. Merges that need it fail with a warning, so each entry then leaves one more file, and entries
  stop at the system's limit on open files.

## Rules that must always hold
1. Every certificate that was issued from a suspect reference is reported once, and no other is.
2. Every chain starts at the faulty gauge, runs forward in time, and uses each instrument only while
   it was suspect.
3. Only a later calibration from a sound reference ends a suspicion, and the first such one does.
4. The sweep and the probes give the same answer, whatever order the calibrations were entered in.
5. A saved trace is never called current if tracing again would give another answer.
6. What a command said it stored survives a crash or a power cut, and a command that's cut short
   stores all of its work or none.
7. A damaged file is reported, and never gives a wrong answer.

## Other rules
- The faulty gauge is put right like any other instrument, by its first sound calibration after the
  time that `--since` gives. If it was wrong again after that, that's another fault to trace.
- If several calibrations put an instrument right in one instant, "cleared by" names the one that
  `list` prints first. That goes by reference, and then by certificate.
- A reference is sound if the fault being traced hasn't made it suspect. Other traces don't count.
- A calibration has one reference. To record one that used two, enter two certificates with the same
  time. An instrument may be its own reference, which never puts it right.
- An option that's given twice, such as a second `--reference`, is a wrong command line.
- Instruments aren't declared, but tracing one that no calibration names is refused.
- Names are compared exactly, including case. One can't be empty, have control characters, or start
  or end with a space.
- Times are kept to the microsecond and printed in UTC. Any in the years 0 to 9999 is accepted, even
  in the future.
- Entering the same calibration again changes nothing. A different one under a certificate that's
  already used is refused, with the rest of its import.
- An import finds its four columns by name, and ignores any others.
- Any new calibration of an instrument, or from it, during one of its suspect periods marks that
  trace, whether or not it's backdated. The mark stays until the trace is refreshed or saved again.
- Saving under a name that's in use replaces that trace if it's of the same fault, and is otherwise
  refused.
- While a current saved trace's periods can't be read, no calibration can be entered. Refreshing or
  forgetting that trace mends it.
- Only `init` makes a store, in an empty or missing folder. It leaves an existing store as it is.
- Names such as `12.segment` and `12.trace` in its folder are the store's, and it removes those that
  it doesn't use. But if one is numbered later than a crash could explain, as after an old manifest
  is restored, every command exits with 3 until that file is moved or a later manifest is restored.
  A manifest that's only one file behind looks like a crash, so that last change is dropped.
- A command waits for one that's changing the store. If it can't merge or remove old files after its
  own change, it warns and still exits with 0, and the next change tries again.
- A change or a merge that fills the disk gives that space back.
