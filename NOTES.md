# Notes

README.md explains the words that these rules use.

## Rules that must always hold
1. Every certificate that was issued from a suspect reference is reported once, and no other is.
2. Every chain starts at the faulty gauge, runs forward in time, and uses each instrument only while
   it was suspect.
3. Only a later calibration from a sound reference ends a suspicion, and the first such one does.
4. `list` and every trace depend only on the calibrations that stand: not on the strategy, the order of
   entry or the changes that led there. The line from `--explain` may differ, since it tells how the
   answer was found.
5. A trace that lacks a certificate which a later `--since` would report always warns.
6. An entry, a correction or a reinstatement that succeeds warns of each new reference, and of no other.
7. A saved trace is never called current if tracing again would give another answer.
8. A change that's undone straight away leaves every trace that was current before it current.
9. The record only grows, so it keeps both a slip and its undoing. It leads from each calibration as
   first entered to what stands now.
10. Entering a row never undoes a change.
11. A command stores all of its work or none, including its line in the record and each mark that it
    puts on or takes off. What it said it stored survives a crash or a power cut.
12. A damaged file is reported, and never gives a wrong answer.
13. `check` names each file in use that has a changed or missing byte, or that was swapped for a different
    one, and if it passes, no command finds that store damaged. It goes by the manifest that's there, so
    this doesn't cover a manifest that was swapped for another intact one.
14. Whenever a damaged store can be listed, README.md's steps back from a backup show each change that's
    still needed, and end with the same list. Damage to a numbered file that the backup has costs nothing.

## Other rules

### Names, times and entries
- A name can't be empty, have control characters, or start or end with a space. That goes for `--by` and
  `--reason` too.
- Times are kept to the microsecond and printed in UTC. Any in the years 0 to 9999 is accepted, even
  in the future.
- An option that's given twice, such as a second `--reference`, is a wrong command line.
- An import finds its four columns by name, and ignores any others.
- A calibration has one reference. To record one that used two, enter two certificates with the same time.
- Entering the same calibration again does nothing. A different one under a certificate that's
  already used is refused, with the rest of its import.
- An old row that's skipped plays no part in finding new references. If the entry succeeds, each such
  certificate gets one line on standard error, in the entry's order. It says "withdrawn" if the certificate
  is withdrawn now, and else "corrected".
- Each new reference gets one line on standard error, in the entry's order, with its name in quotes and the
  entry's first certificate that uses it. A refused entry gives no such warning.

### Traces
- Within one instant, the worst order counts. An instrument is suspect both at the instant when its
  period starts and at the one when it ends, so two links of a chain may have the same time. A sound
  calibration doesn't put an instrument right if it had an affected one in that instant. So a gauge
  that's put right and checked against itself on one date stays suspect.
- A self-check never puts its instrument right.
- If several calibrations put an instrument right in one instant, "cleared by" names the one that
  `list` prints first. That goes by reference, and then by certificate.
- A printed chain follows each instrument's latest affected calibration. `--short-chains` takes its three
  links once the self-checks are left out, and prints dots only if there are more.
- Instruments aren't declared, but tracing one that no standing calibration names is refused. So is
  refreshing its saved trace, which can still be shown or forgotten.
- The midnight warning is one line. A timestamp of exactly midnight counts as a date.
- The warning of a later use is one line, after the midnight warning and before the line from `--explain`.
  It names the first use that's left out in `list`'s order, even a self-check, and what ended the gauge's
  last period before it, and when.

### Changes
- A change to a certificate that was never stored is refused. So is correcting a withdrawn one, even to
  the values that it had.
- Withdrawing a withdrawn calibration, reinstating one that stands and correcting one to the values that
  it has all leave it unchanged. They exit with 0, and record, mark and warn of nothing.
- `--on` may be any time, and has no effect on what stands or on the record's order.

### Saved traces and marks
- Saving under a name that's in use replaces that trace if it's of the same fault, and is otherwise
  refused.
- A calibration marks a trace whether or not it's backdated.
- A mark's certificate is back as it was if it stands with the same time, instrument and reference as just
  before the mark, or if it stood neither then nor now. Only a change that puts it back is an undoing: not
  an entry, a change that leaves its calibration unchanged, or a change to another certificate.
- An import's mark names one of its rows. If others alter the trace too, withdraw the named one last.
- After its own line, a change names the traces that it marks and those that are current again, in one
  list in order of their names.

### The store's files
- Only `init` makes a store, in an empty or missing folder. It leaves an existing store as it is.
- Names such as `12.segment`, `12.trace` and `12.record` in its folder are the store's, and it removes those
  that it doesn't use. But if one is numbered later than a crash could explain, as after an old manifest
  is restored, every command exits with 3 until that file is moved or a later manifest is restored.
- A manifest that's only one file behind looks like a crash, so that last write is dropped. But if the
  record that it names is gone, the store can't be listed, traced or written to, which gives 3.
- A command waits for one that's writing to the store, and a write waits for a `check` to finish.
- If a command can't merge or remove old files after its own write, it warns and still exits with 0, and
  the next write tries again. A write or a merge that fills the disk gives that space back.
- `check` gives one line on standard error for each file in use that's damaged, missing or can't be read, and
  then exits with 3. A byte that's been added is damage too. It ignores any file that the manifest doesn't
  name. A store that can't be opened fails as it does for `list`, so a damaged manifest is the only file named.
- Merges that need a damaged segment fail with a warning, so each entry then leaves one more file, and
  entries stop at the system's limit on open files.
- No calibration can be entered or changed while the record's changes or a current saved trace's periods
  can't be read. Nor can a change be made that has to compare a marked trace with a new one, and can't
  read it. Refreshing or forgetting a damaged trace mends it.
