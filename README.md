# caltrace

caltrace keeps a laboratory's calibrations in a folder. When a reference gauge turns out to have been
wrong, it traces how far the fault could have spread before each instrument was put right.

## Using it

`stet build -o caltrace` builds it. With that on your PATH:

```sh
caltrace lab init
caltrace lab import - <<END
certificate,at,instrument,reference
C1,2026-03-01,jig,mic
C2,2026-03-10,mic,gauge
C3,2026-04-02,caliper,mic
C4,2026-05-01,gauge,NPL
C5,2026-05-04,mic,gauge
END
caltrace lab trace gauge --since 2026-02-01 --save recall
caltrace lab add C6 --instrument scale --reference gauge --at 2026-02-15
```
```text
caltrace: the reference "NPL" of certificate C4 is new, so check its spelling
Stored 5 calibrations.
caltrace: C4 is taken to have put gauge right, so later uses such as C5 are left out; if it was still wrong, also trace --since 2026-05-01
Fault: gauge was wrong from 2026-02-01.

Suspect periods: 3
  instrument  from        until          cleared by  chain
  gauge       2026-02-01  2026-05-01     C4          gauge
  mic         2026-03-10  2026-05-04     C5          gauge > mic (C2)
  caliper     2026-04-02  still suspect  -           gauge > mic (C2) > caliper (C3)

Affected certificates: 2
  certificate  at          instrument  reference  chain
  C2           2026-03-10  mic         gauge      gauge > mic (C2)
  C3           2026-04-02  caliper     mic        gauge > mic (C2) > caliper (C3)
Stored 1 calibration.
The saved trace recall is now out of date.
```

The jig isn't suspect, since it was calibrated from the micrometer before that went wrong.

| `caltrace STORE …` | What it does |
|-|-|
| `init` | Makes an empty store |
| `add CERTIFICATE --instrument NAME --reference NAME --at TIME` | Enters one calibration |
| `import FILE` | Enters every row of a CSV file, or none. `-` is standard input |
| `correct CERTIFICATE` | Gives a calibration another `--instrument`, `--reference` or `--at`, and keeps the rest |
| `withdraw CERTIFICATE`, `reinstate CERTIFICATE` | Makes a calibration stop counting, or brings it back as it last stood |
| `changes [CERTIFICATE]` | Prints the record of those three commands as CSV, or just one certificate's part of it |
| `list` | Prints every calibration that stands as CSV, oldest first |
| `trace INSTRUMENT --since TIME` | Follows a fault. `--save NAME` keeps the result, `--explain` says which strategy was used, and `--strategy sweep` or `probe` chooses one |
| `traces` | Lists the saved traces, and says which are out of date |
| `show NAME`, `refresh NAME`, `forget NAME` | Prints a saved trace, runs it again, or removes it |
| `check` | Reads all of every file that the store uses, and names each that's damaged or missing. It changes nothing |

A TIME is a date or an RFC 3339 timestamp. A self-check, whose instrument is its own reference, has
its own line if it's affected, but is left out of every other line's chain. If chains are still long,
`--short-chains` prints just the last three links of each, and the earliest of those has a line of its
own that goes further back.

The exit code is 1 if a request is refused, 2 for a wrong command line, 3 if a file is damaged or
can't be used, and 4 if `show` printed a trace that's out of date. A change is made before anything is
printed, so it stands even if its output is lost, which gives 3 or 101, or 141 for a closed pipe.
NOTES.md has the finer rules.

## Putting a mistake right

`correct`, `withdraw` and `reinstate` each need `--by NAME` and `--reason TEXT`, and are dated now
unless you give `--on TIME`. All three are recorded as they're given, so nothing checks who you are.

```sh
caltrace lab correct C1 --at 2026-03-11 --by QA --on 2026-06-02 --reason "Mistyped, see worksheet"
caltrace lab changes
```
```text
Corrected C1.
change,on,by,action,certificate,at,instrument,reference,was_at,was_instrument,was_reference,reason
1,2026-06-02,QA,correct,C1,2026-03-11,jig,mic,2026-03-01,jig,mic,"Mistyped, see worksheet"
```

- A calibration stands, with its latest values, unless it's withdrawn. `list`, traces and the warnings
  see only what stands, and a change marks the saved traces that it could alter.
- Importing an old export undoes no change. A row that once stood is skipped as a repeat, and its
  certificate is named on standard error. To go back to such a row, use `correct` or `reinstate`.
- A withdrawn certificate stays in use, so no other calibration can be entered under it.
- `list` doesn't print the record, so a new store that's imported from it starts without one.

### Undoing a slip

A marked trace names the certificate that marked it. When a change puts that certificate back as it was
just before, the mark comes off, and `show` prints the report as it was saved.

```sh
caltrace lab correct C1 --at 2026-03-01 --by QA --reason "It was right the first time"
caltrace lab withdraw C6 --by QA --reason "Booked but never done"
```
```text
Corrected C1.
Withdrew C6.
The saved trace recall is current again.
```

The mark stays if tracing again would print another report, because something else has been entered or
changed meanwhile. To find that out, the change runs the trace again, unless no other certificate has
been entered or changed since the mark. A mark goes on naming its first certificate, so after several
slips, undo that one last.

Stores from earlier builds open as they are, and their marks stay until their traces are refreshed. Once
this build has written to a store, an earlier build calls its manifest damaged.

## Warnings, and what they miss

A warning goes to standard error, and changes neither the output nor the exit code. But if a page that
it needs is damaged, the command exits with 3 and changes nothing.

**A new reference.** Names are compared exactly, so `Mic` for `mic` would pass as a sound instrument.
`add` and `import` store such a calibration, but warn of each reference that no standing calibration
names and that the entry doesn't calibrate. So a national laboratory is warned of once, when it first
appears. `correct` and `reinstate` warn as `add` does.
- A mistyped instrument isn't noticed, and nor is a reference that's mistyped as another known name.
- A name is known while a calibration with it stands. So the same slip isn't warned of twice, even if
  the first command was killed before it could print its warning.

**A fault with a time of day.** A date means its midnight in UTC, so a fault since
2026-03-10T09:00:00Z leaves out a use of the gauge that's dated 2026-03-10. `trace` and `refresh` name
each such certificate, and `--since 2026-03-10` takes them in. `show` doesn't repeat the warning.
- Where one day's calibrations mix dates and timestamps, the dated ones count as first. Only uses of
  the faulty gauge on the fault's own day are warned of.
- If the gauge had a sound calibration that day, after midnight and no later than the fault, a trace
  from the date has the gauge put right there. It then gives the next warning, if that loses anything.

**A gauge that's taken to be put right.** The gauge's first sound calibration after `--since` ends its
fault. So an earlier date isn't always safer: it may come before a calibration that was made while the
gauge was still right, and then report less, or nothing. If a report leaves out any use of the gauge after
`--since`, `trace` and `refresh` name the first, and say what date to trace from as well. A trace that
doesn't warn has every certificate that any later date would report.
- Only you can know whether the gauge was really put right, so this is also written when it was.
- The trace from that date may warn in its turn, and the recall is then all of those reports together.
- `show` doesn't repeat the warning, and a saved trace can stay current when such a use is entered later.

## Getting back from a damaged segment or record

A damaged segment or record is reported and isn't repaired, so keep backups. A backup is a copy of the store's
whole folder, made while no command is changing it. Check each one, with `caltrace backup check`, since other
commands read only what they need. That works on a read-only copy, and prints `No damage found.` if all is well.

Keep none of your own files in a store's folder. One with a name like `1.trace` is removed without a word, or
stops the store from opening. And never restore a manifest alone: an old one can silently drop the last entry
or change, and `check` can't tell.

1. Move the damaged store aside and copy it, as in `mv lab damaged` and `cp -R damaged mended`. Run
   `caltrace mended check`, replace each numbered file that it names with the backup's file of that name,
   if there is one, and check again. If that passes, nothing is lost, so `mv mended lab` and stop.
2. Otherwise, for each file that it still names, put the one from `damaged` back in `mended`. Then copy the
   whole backup to `lab`, as a new folder.
3. Run `caltrace mended changes > changes.csv`, which needs no segment. In order, make each change
   again that's numbered after the last in `caltrace lab changes`. Run the command that its `action`
   names, with its `--on`, `--by` and `--reason`, and for a correction, its `--at`, `--instrument` and
   `--reference`. If the certificate was never stored in `lab`, first `add` it with the `was_` values.
   This step has to come before the imports, which would otherwise refuse a corrected row, or take it
   for the one that was first entered.
4. Run `caltrace mended list > rescued.csv`, and note its exit code. Unless that file is empty, run
   `caltrace lab import rescued.csv`, which skips what the backup already has. If the import refuses a
   certificate, or says that it skipped one's old row, that certificate has lost a change. `reinstate` it,
   and `correct` it to all three of its values in rescued.csv. Whichever of those isn't needed says
   "unchanged". Import again, until that succeeds and names no old row.
5. If that `list` exited with 0, rescued.csv has just what should stand. Run
   `caltrace lab list | diff - rescued.csv`. Each line that starts with `<` is a calibration that had been
   withdrawn, so `withdraw` it. Compare again, and enter nothing else until `diff` prints nothing.
6. If that `list` failed, it stopped at the damage, so don't go by that comparison. Enter the calibrations
   that are still missing from your own records. Repeats are skipped here too, and so are rows that have
   been corrected or withdrawn.
7. Refresh the traces that `caltrace lab traces` calls out of date, and save again any that were first
   saved after the backup. Then make a new backup, and check it.

If it's the record or the manifest that's damaged, `changes` may exit with 3. So keep a copy of what it
prints after each change, and use that for step 3. Without one, go on to step 4, and these limits remain:
- If `list` fails as well, nothing shows a withdrawal since the backup, or another change to a row
  that wasn't rescued. Unless your own records have it, it's undone, and nothing warns of that.
- If `list` succeeds, what stands is restored, but not who made the lost changes, when or why. Nor does
  the store know the old rows of a calibration that was both entered and changed after the backup. So an
  old export can bring back one that was withdrawn, with no warning, and is refused for one that was corrected.

## How it works

- **Storage.** Each entry writes a segment: a file that never changes, with four B+ trees, by time,
  reference, instrument and certificate. Every page has a checksum. Replacing the manifest commits
  the entry, together with its marks on saved traces. Small segments are then merged.
- **Changes** leave the segments as they were entered. Each writes the record anew, as one file that
  also has a patch: indexes of the calibrations to take out of the segments, and of those that stand
  in their place. Every scan applies the patch, and the same manifest commits the record and the marks.
- **A sweep** reads the time index from the fault until nothing is suspect.
- **Probes** look up a suspect's next calibration and its uses until then, and do the same for each
  of those. Both strategies pass what they read to one executor, src/tracer.stet.
- **The planner** counts what a sweep could have to read. It starts with probes, and changes to the
  sweep as soon as it knows that they would cost more.

A million calibrations take 118 MB and about 5 seconds to import. Among them, a trace of a few dozen
certificates takes 4 ms, and one of 700,000 takes 2 seconds. Checking them all takes under a second. A
change takes longer as the record grows, and about 15 ms after 5,000 of them, which add 2 ms to that small
trace and a tenth to the large one. An undoing that has to run a trace again takes that much longer, which
is about a second for one of 900,000 certificates. An import, the record and a trace's result are held in
memory, but the segments aren't.

## What's proved, and what's tested

src/rules.stet says what makes a trace right, and src/standing.stet says what stands. The proofs suppose
two things, which are only tested:
- Each search of the indexes gives just the standing calibrations that it asked for (`History.agrees_with`).
- A command works from the manifest that was last committed, which lists the store's files and marks.
  Every rule below about what's stored, marked or removed rests on that.

**Proved of every trace, by either strategy:**
- It's of the fault that was asked for. Every calibration from a suspect reference is reported, and
  no other is. No certificate is reported twice.
- The fault and each affected calibration leave their instrument suspect, and nothing else does.
- The certificate under "cleared by" is the instrument's first later one from a sound reference, and
  a period is open only if there's none. A sound one doesn't count if the instrument had an affected
  one in the same instant.
- Each link follows on from the fault or an earlier link, never goes back in time, and uses its
  reference within one of that instrument's periods.
- The sweep and the probes find the same periods, ended by the same certificates, and the same
  affected certificates, whatever order the calibrations were entered in.
- The planner refuses a fault only if no standing calibration names its instrument.

**Proved of the report's chains:**
- Each line's chain leads, in order, to that line's period or certificate. It starts at the gauge, unless
  `--short-chains` cut its earlier links. Only a chain that was cut starts with dots.
- A chain leaves out the self-checks before its last link, and nothing else. It still runs forward in
  time through suspect instruments, and no period or certificate is lost.

**Proved of the warnings:**
- An entry finds a reference new just if no standing calibration names it and none of the entry's rows
  calibrates it. Rows that have since been corrected or withdrawn don't count. Each is found once, in the
  entry's order, with its first certificate. A correction or a reinstatement counts as an entry of its row.
- The certificates that are found for a fault with a time of day are just the uses of the gauge at
  that day's midnight, and a fault at midnight has none.
- A later use is found just if the trace leaves out a use of its gauge after `--since`. It's the first in
  `list`'s order, and comes with what ended the gauge's last period before it. `trace` and `refresh` look
  for it before they save or print a report.
- If none is found, the trace has every certificate that any later `--since` would report.

**Proved of the store:**
- An entry that's accepted stores each of its rows, except those that stand or once stood, and stores no
  certificate twice.
- It can't undo a change, since it stores nothing under a certificate that's been changed. Where it skips
  a corrected or withdrawn row, it finds that certificate once, and whether it's withdrawn.
- Saving a trace commits the one that was just run, and nothing else adds a trace.
- A merge drops only the segments that it was given to merge. Freeing space removes no file that the
  manifest lists.

**Proved of changes:**
- A change leaves its calibration as was asked, and every other one as it stood. One that would alter
  nothing commits nothing.
- The record gains just that change, in one commit with its patch. No other command alters the record.
- Each change starts from what stood, so the record leads from each calibration as first entered to
  what stands now. The patch is made from just the calibrations to take out and to put in.

**Proved of marks:**
- An entry marks a current trace just if it adds a calibration of an instrument, or from one, while that
  trace has it suspect.
- A change marks by the same rule, for its calibration both as it stood and as it now stands. It also marks
  a trace whose gauge it leaves in no standing calibration, and no other.
- A right trace that's left unmarked still has the periods and certificates that tracing again would find.
- A change takes a mark off just if it puts the mark's certificate back as it was, and one of these holds:
  - No other certificate was entered or changed with the mark or since. Then the same calibrations stand
    as before the mark, so a trace that was right then is right again.
  - Tracing again gives the saved rows and chains.
- So undoing a change straight away takes off every mark that it made.
- Otherwise a mark stays until its trace is refreshed, saved again or forgotten. So does any mark from an
  earlier build.
- A mark goes on or comes off in the same commit as the entry or the change that's the cause.
- `show` exits with 0 just if the trace has no mark.

**Proved of damage:** no trace, list, entry, change, merge or saved trace carries on without a page that
couldn't be read. `check` tries every file that the manifest lists, only reads them, and exits with 0 only if
none of them failed. That it reads every byte of each, and names the right ones, is only tested.

**Checked at run time:** that the executor gets its calibrations in order and none twice, and the
checksum of everything that's read from the store.

**Only tested:**
- That the manifest, a segment, a merged segment, the record or a saved trace reads back as it was written,
  and that a search gives just its range, with the patch applied. Searches are compared with a plain list,
  and whole traces with a slow model on generated histories and a plain replay on half a million calibrations.
- That `list` and traces print just what they would from a new store of what stands, that the record's
  lines and numbers are printed rightly, and that a store from an earlier build opens.
- That both strategies, or an unmarked trace and a new one, also have their rows in the same order,
  and choose the same chain where several would do.
- That undoing a change straight away makes no new mark on a trace that it had left current, that traces
  with the same rows and chains print the same report, and which lines a change prints, in what order.
- That a kill, a power cut or a failing disk leaves all of a change or none, that commands which run
  at once act as if they took turns, and that the checksums notice damage.
- That `check` names just the files that were changed, cut short, lengthened, removed or swapped. It reads
  each page as the other commands do, which is why they find no damage where it found none.
- That a full disk gets its space back, that a manifest from an old backup is noticed if it's more than one
  file behind, and that the steps above get a store back. Scripts follow those on drawn stores and damage.
- The command line and what each command passes on, reading CSV and times, which entries and changes
  are refused, the planner's choice, and printing, including that a report has each row once, with its
  right times and names, and that each warning that was found is written.
