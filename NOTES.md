# Notes

## Open questions
- **Should rule 16 cover a manifest that's swapped for another intact one?** Nothing else in a store says which
  manifest is right, so `check` goes by the one that's there. It names the files that don't fit, and not the
  manifest. One that's just a change behind passes if its files are all there, since a crash leaves the same.
  That's gap 6 in REVIEWS.md, which the owner left as it is, so README.md only warns of it.

## Rules that must always hold
1. Every certificate that was issued from a suspect reference is reported once, and no other is.
2. Every chain starts at the faulty gauge, runs forward in time, and uses each instrument only while
   it was suspect.
3. Only a later calibration from a sound reference ends a suspicion, and the first such one does.
4. The sweep and the probes give the same answer, whatever order the calibrations were entered in.
5. A saved trace is never called current if tracing again would give another answer.
6. What a command said it stored survives a crash or a power cut, and a command that's cut short
   stores all of its work or none.
7. A damaged file is reported, and never gives a wrong answer.
8. An entry, a correction or a reinstatement that succeeds warns of each new reference, and of no other.
9. `list` and every trace print just what they would from a new store of the calibrations that stand.
   The line from `--explain` may differ, since it tells how the answer was found.
10. The record only grows, and leads from each calibration as first entered to what stands now. A
    change, its record and its marks are stored together or not at all.
11. Entering a row never undoes a change.
12. A change that's undone straight away leaves every trace that was current before it current.
13. The record keeps both a slip and its undoing, and a mark comes off together with the change that
    undoes it, or not at all.
14. A trace that lacks a certificate which a later `--since` would report always warns.
15. Whenever a damaged store can be listed, README.md's steps back from a backup show each change that's
    still needed, and end with the same list. Damage to a numbered file that the backup has costs nothing.
16. `check` names each file in use that has a changed or missing byte, or that was swapped for a different one.
17. If `check` passes, no command finds that store damaged.

## Other rules
- Within one instant, the worst order counts. An instrument is suspect both at the instant when its
  period starts and at the one when it ends, so two links of a chain may have the same time. A sound
  calibration doesn't put an instrument right if it had an affected one in that instant. So a gauge
  that's put right and checked against itself on one date stays suspect.
- The faulty gauge is put right like any other instrument, by its first sound calibration after the
  time that `--since` gives. If it was wrong again after that, that's another fault to trace.
- If several calibrations put an instrument right in one instant, "cleared by" names the one that
  `list` prints first. That goes by reference, and then by certificate.
- A trace is of one fault, and a reference is sound if that fault hasn't made it suspect. So "cleared
  by" can name a certificate that another trace lists as affected.
- A calibration has one reference. To record one that used two, enter two certificates with the same
  time. An instrument may be its own reference, which never puts it right.
- A printed chain follows each instrument's latest affected calibration, and then leaves out every
  self-check but one that's its last link. `--short-chains` takes its three links from what's left,
  and prints dots only if there are more. That goes for saved traces too, whenever they were saved.
- An option that's given twice, such as a second `--reference`, is a wrong command line.
- Instruments aren't declared, but tracing one that no standing calibration names is refused. So is
  refreshing its saved trace, which can still be shown or forgotten.
- Names are compared exactly, including case. One can't be empty, have control characters, or start
  or end with a space. That goes for `--by` and `--reason` too.
- A reference is new if no calibration that stood before names it, as instrument or as reference, and no
  row of the same entry has it as its instrument. Each gets one line on standard error, in the entry's
  order, with its name in quotes and the entry's first certificate that uses it. A refused entry gives
  no such warning. A correction or a reinstatement counts as an entry of the row that it leaves standing.
- If a page that a warning needs is damaged, the command exits with 3 and changes nothing.
- Times are kept to the microsecond and printed in UTC. Any in the years 0 to 9999 is accepted, even
  in the future.
- A date means its midnight in UTC. If `--since` is later in its UTC day than that, `trace` and
  `refresh` write one line on standard error that names each certificate that used the gauge as its
  reference at that midnight, if there are any. `show` doesn't. A timestamp of exactly midnight counts
  as a date.
- If a trace leaves out a use of its gauge after `--since`, even a self-check, `trace` and `refresh` write
  one line on standard error, after the midnight warning and before the line from `--explain`. It names the
  first such use in `list`'s order, and what ended the gauge's last period before it, and when. `show`
  doesn't, and the warning plays no part in marks.
- Entering the same calibration again changes nothing. A different one under a certificate that's
  already used is refused, with the rest of its import, even if that certificate is withdrawn.
- But a row that once stood and no longer does is skipped, counts as a repeat, and plays no part in
  finding new references. If the entry succeeds, each such certificate gets one line on standard error,
  in the entry's order. It says "withdrawn" if the certificate is withdrawn now, and else "corrected".
- A change to a certificate that was never stored is refused. So is correcting a withdrawn one, even to
  the values that it had.
- Withdrawing a withdrawn calibration, reinstating one that stands and correcting one to the values that
  it has all leave it unchanged. They exit with 0, and record, mark and warn of nothing.
- `--on` may be any time, and has no effect on what stands or on the record's order.
- An import finds its four columns by name, and ignores any others.
- Any new calibration of an instrument, or from it, during one of its suspect periods marks that
  trace, whether or not it's backdated. The mark stays until it's undone, or the trace is refreshed or
  saved again.
- A change marks each current trace that entering its calibration would, either as it stood or as it now
  stands, and each whose gauge no standing calibration names any more. It marks no other.
- A change takes a mark off if it puts the mark's certificate back as it was just before it made the mark,
  and tracing again would print the saved report. "As it was" means standing with the same time, instrument
  and reference, or else not standing. Nothing else is an undoing: not an entry, a change that leaves its
  calibration unchanged, or a change to another certificate.
- A mark that stays goes on naming its first certificate, and never passes to another.
- An import's mark names one of its rows. If others alter the trace too, withdraw the named one last.
- A mark that an earlier build made stays until its trace is refreshed or saved again.
- After its own line, a change names the traces that it marks and those that are current again, in one
  list in order of their names.
- Saving under a name that's in use replaces that trace if it's of the same fault, and is otherwise
  refused.
- While a current saved trace's periods can't be read, no calibration can be entered or changed.
  Refreshing or forgetting that trace mends it. The same goes for a change that has to compare a marked
  trace with a new one, and can't read it.
- Only `init` makes a store, in an empty or missing folder. It leaves an existing store as it is.
- Names such as `12.segment`, `12.trace` and `12.record` in its folder are the store's, and it removes those that
  it doesn't use. But if one is numbered later than a crash could explain, as after an old manifest
  is restored, every command exits with 3 until that file is moved or a later manifest is restored.
  A manifest that's only one file behind looks like a crash, so that last change is dropped. But
  if the record that it names is gone, the store can't be listed, traced or changed, which gives 3.
- A command waits for one that's changing the store. If it can't merge or remove old files after its
  own change, it warns and still exits with 0, and the next change tries again.
- A change or a merge that fills the disk gives that space back.
- `check` gives one line on standard error for each file in use that's damaged, missing or can't be read, and
  then exits with 3. A byte that's been added is damage too. It ignores any file that the manifest doesn't
  name. A store that can't be opened fails as it does for `list`, so a damaged manifest is the only file named.
  A change waits for a check to finish.
- A damaged segment is reported and not repaired. Merges that need it fail with a warning, so each
  entry then leaves one more file, and entries stop at the system's limit on open files.
- A damaged record isn't repaired either. While its changes can't be read, no calibration can be entered
  or changed.
