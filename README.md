# caltrace

caltrace keeps a laboratory's calibrations in a folder. When a gauge turns out to have been wrong, it
traces how far the fault could have spread, so that you know which certificates to recall.

## Tracing a fault

A **calibration** says that at some time one instrument was calibrated from another, its **reference**. Each
has its own **certificate**, which names it. Build the program with `stet build -o caltrace`, and put it on
your PATH. Then make a **store**, which is a folder, and enter some calibrations:

```sh
caltrace lab init
caltrace lab import - <<END
certificate,at,instrument,reference
C1,2026-03-01,jig,mic
C2,2026-03-10,mic,gauge
C3,2026-04-02,caliper,mic
C4,2026-05-01,gauge,NPL
END
```
```text
caltrace: the reference "NPL" of certificate C4 is new, so check its spelling
Stored 4 calibrations.
```

The first line is a warning that nothing here calibrates NPL, so it might be a mistyped name. It's a national
laboratory, so all is well. Now suppose that the gauge is found to have been wrong since February:

```sh
caltrace lab trace gauge --since 2026-02-01 --save recall
```
```text
Fault: gauge was wrong from 2026-02-01.

Suspect periods: 3
  instrument  from        until          cleared by  chain
  gauge       2026-02-01  2026-05-01     C4          gauge
  mic         2026-03-10  still suspect  -           gauge > mic (C2)
  caliper     2026-04-02  still suspect  -           gauge > mic (C2) > caliper (C3)

Affected certificates: 2
  certificate  at          instrument  reference  chain
  C2           2026-03-10  mic         gauge      gauge > mic (C2)
  C3           2026-04-02  caliper     mic        gauge > mic (C2) > caliper (C3)
```

The gauge is **suspect** from the time that you give. A calibration from a suspect reference is **affected**,
and makes its own instrument suspect too. A reference that isn't suspect is **sound**, and an instrument's
next calibration from a sound one **puts it right**, which ends its suspect **period**. C4 does that for the
gauge. Each **chain** shows how the fault got there. The jig isn't listed, since it was calibrated from the
micrometer before that went wrong.

`--save` kept that report under the name recall. If a calibration that could alter it is entered later, the
saved trace gets a **mark**, which says that it's out of date. `refresh` then runs it again.

```sh
caltrace lab add C5 --instrument scale --reference gauge --at 2026-02-15
```
```text
Stored 1 calibration.
The saved trace recall is now out of date.
```

## Commands

An **entry** is an `add` or an `import`. A **change** corrects, withdraws or reinstates a calibration, and the
**record** lists every change. A calibration **stands**, with its latest values, unless it's withdrawn. Lists,
traces and warnings see only what stands.

| `caltrace STORE …` | What it does |
|-|-|
| `init` | Makes an empty store |
| `add CERTIFICATE --instrument NAME --reference NAME --at TIME` | Enters one calibration |
| `import FILE` | Enters every row of a CSV file, or none. `-` is standard input |
| `list` | Prints every calibration that stands as CSV, oldest first |
| `trace INSTRUMENT --since TIME` | Follows a fault. `--save NAME` keeps the result, `--explain` says which strategy was used to search, and `--strategy sweep` or `probe` chooses one |
| `traces` | Lists the saved traces, and says which are out of date |
| `show NAME`, `refresh NAME`, `forget NAME` | Prints a saved trace, runs it again, or removes it |
| `correct CERTIFICATE` | Gives a calibration another `--instrument`, `--reference` or `--at`, and keeps the rest |
| `withdraw CERTIFICATE`, `reinstate CERTIFICATE` | Makes a calibration stop counting, or brings it back as it last stood |
| `changes [CERTIFICATE]` | Prints the record as CSV, or just one certificate's part of it |
| `check` | Reads all of every file that the store uses, and names each that's damaged or missing. It writes nothing |

A TIME is an RFC 3339 timestamp, or a date, which means its midnight in UTC. A **self-check**, whose instrument
is its own reference, has its own line if it's affected, but is left out of every other line's chain.
`--short-chains` prints just the last three links of each chain, and the earliest of those has a line of its
own that goes further back.

The exit code is 1 if a request is refused, 2 for a wrong command line, 3 if a file is damaged or can't be
used, and 4 if `show` printed a trace that's out of date. A command stores its work before it prints, so that's
kept even if the output is lost, which gives 3 or 101, or 141 for a closed pipe. NOTES.md has the finer rules.

## Putting a mistake right

Each change needs `--by NAME` and `--reason TEXT`, and is dated now unless you give `--on TIME`. All three are
recorded as they're given, so nothing checks who you are.

```sh
caltrace lab withdraw C5 --by QA --on 2026-06-02 --reason "Booked but never done"
caltrace lab changes
```
```text
Withdrew C5.
The saved trace recall is current again.
change,on,by,action,certificate,at,instrument,reference,was_at,was_instrument,was_reference,reason
1,2026-06-02,QA,withdraw,C5,,,,2026-02-15,scale,gauge,Booked but never done
```

- Importing an old export undoes no change. A row that once stood is skipped as a repeat, and its
  certificate is named on standard error. To go back to such a row, use `correct` or `reinstate`.
- A withdrawn certificate stays in use, so no other calibration can be entered under it.
- `list` doesn't print the record, so a new store that's imported from it starts without one.

### When a mark goes on and comes off

An entry marks a saved trace if it adds a calibration of an instrument, or from one, while that trace has it
suspect. A change marks by the same rule, for its calibration both as it stood and as it now stands. It also
marks a trace whose gauge it leaves in no standing calibration.

A mark names the certificate that made it. It comes off when a change puts that certificate back as it was just
before, as withdrawing C5 did above, unless tracing again would now print another report. A mark never passes
to another certificate, so after several slips, undo the named one last. Otherwise the mark stays until its
trace is refreshed or saved again.

Stores from earlier builds open as they are, but a mark that was made before marks could be undone always stays
until then. Once this build has written to a store, a build from that time calls the store damaged.

## Warnings, and what they miss

A warning goes to standard error, and alters neither the output nor the exit code. But if a part of the store
that it needs is damaged, the command exits with 3 and stores nothing.

**A new reference.** Names are compared exactly, so `Mic` for `mic` would pass as a sound instrument. An entry
stores such a calibration, but warns of each reference that no standing calibration names and that the entry
doesn't calibrate. `correct` and `reinstate` warn as `add` does.
- A mistyped instrument isn't noticed. Nor is a reference that's mistyped as another known name, as when a file
  breaks off at `mic1` for `mic12`.
- A name is known while a calibration with it stands. So the same slip isn't warned of twice, even if the first
  command was killed before it could print its warning.

**A use at midnight.** A fault since 2026-03-10T09:00:00Z leaves out a use of the gauge that's dated
2026-03-10. `trace` and `refresh` name each such certificate, and `--since 2026-03-10` takes them in.
- Only uses of the faulty gauge on the fault's own day are warned of. That's its day in UTC, which may not be
  the one that you typed.
- Wherever else one day mixes dates and timestamps, the dated calibrations count as first. That can leave a
  certificate out with no warning.
- If the gauge had a sound calibration between midnight and the fault, a trace from the date has it put right
  there. That trace then gives the next warning, if it loses anything.

**A later use.** The gauge's first sound calibration after `--since` is taken to put it right. So an earlier
date isn't always safer: it may come before a calibration that was made while the gauge was still right, and
then report less, or nothing. If a report leaves out any use of the gauge after `--since`, `trace` and `refresh`
name the first, and say what date to trace from as well.
- Only you can know whether the gauge was really put right, so this is also written when it was.
- The trace from that date may warn in its turn, and the recall is then all of those reports together.

`show` repeats neither of those two warnings, and a saved trace can stay current when such a use is entered
later. So refresh a saved trace before you act on it. A trace also follows just one fault, so if a reference
under "cleared by" was wrong too, trace that one as well.

## Getting back from damage

A store's folder has numbered files, which are **segments** of calibrations, the record and the saved traces.
Its **manifest** is a file that lists them. Damage is reported and isn't repaired, so keep backups. A backup is
a copy of the whole folder, made while no command is writing to it. Check each one, with `caltrace backup check`,
since other commands read only what they need. That works on a read-only copy, and prints `No damage found.` if
all is well.

Keep none of your own files in a store's folder. One with a name like `1.trace` is removed without a word, or
stops the store from opening. And never restore a manifest alone: an old one can silently drop the last entry
or change, and `check` can't tell.

1. Move the damaged store aside and copy it, as in `mv lab damaged` and `cp -R damaged mended`. Run
   `caltrace mended check`, replace each numbered file that it names with the backup's file of that name,
   if there is one, and check again. If that passes, nothing is lost, so `mv mended lab` and stop.
2. Otherwise, for each file that it still names, put the one from `damaged` back in `mended`. Then copy the
   whole backup to `lab`, as a new folder.
3. Run `caltrace mended changes > changes.csv`, which needs no segment. In order, make each change
   again that's numbered after the last in `caltrace lab changes`. Run the command that its `action`
   names, with its `--on`, `--by` and `--reason`, and for a correction, its `--at`, `--instrument` and
   `--reference`. If the certificate was never stored in `lab`, first `add` it with the `was_` values.
   This step has to come before the imports, which would otherwise refuse a corrected row, or take it
   for the one that was first entered.
4. Run `caltrace mended list > rescued.csv`, and note its exit code. Unless that file is empty, run
   `caltrace lab import rescued.csv`, which skips what the backup already has. If the import refuses a
   certificate, or says that it skipped one's old row, that certificate has lost a change. `reinstate` it,
   and `correct` it to all three of its values in rescued.csv. Whichever of those isn't needed says
   "unchanged". Import again, until that succeeds and names no old row.
5. If that `list` exited with 0, rescued.csv has just what should stand. Run
   `caltrace lab list | diff - rescued.csv`. Each line that starts with `<` is a calibration that had been
   withdrawn, so `withdraw` it. Compare again, and enter nothing else until `diff` prints nothing.
6. If that `list` failed, it stopped at the damage, so don't go by that comparison. Enter the calibrations
   that are still missing from your own records. Repeats are skipped here too, and so are rows that have
   been corrected or withdrawn.
7. Refresh the traces that `caltrace lab traces` calls out of date, and save again any that were first
   saved after the backup. Then make a new backup, and check it.

If it's the record or the manifest that's damaged, `changes` may exit with 3. So keep a copy of what it
prints after each change, and use that for step 3. Without one, go on to step 4, and these limits remain:
- If `list` fails as well, nothing shows a withdrawal since the backup, or another change to a row
  that wasn't rescued. Unless your own records have it, it's undone, and nothing warns of that.
- If `list` succeeds, what stands is restored, but not who made the lost changes, when or why. Nor does
  the store know the old rows of a calibration that was both entered and changed after the backup. So an
  old export can bring back one that was withdrawn, with no warning, and is refused for one that was corrected.

## How it works, and what it costs

Each entry writes a segment, which has four indexes and a checksum for every page, and small segments are then
merged. A change leaves the segments alone and writes the record anew, with a patch that every search applies.
Replacing the manifest commits the work, together with its marks.

A trace has two strategies. A **sweep** reads through time from the fault until nothing is suspect. **Probes**
look up each suspect's uses in the indexes. It starts with probes, and turns to the sweep once it knows that
they would cost more. To read the code, start with src/store.stet, src/tracer.stet and src/marks.stet.

- A million calibrations take 118 MB, about 5 seconds to import and under a second to check. Among them, a trace
  of a few dozen certificates takes 4 ms, and one of 700,000 takes 2 seconds.
- A change takes longer as the record grows, and about 15 ms after 5,000 of them. Those add 2 ms to that small
  trace and a tenth to the large one.
- Every entry and change reads the periods of each current saved trace, even if it touches none. That takes
  about 0.1 seconds for each trace of a million periods, so forget large ones that you no longer need.
- To take a mark off, a change runs the trace again if any other certificate has been entered or changed since.
  That takes about a second for each trace of 900,000 certificates, and other commands wait meanwhile.
- An import, the record and a trace's result are held in memory, but the segments aren't.

## What's proved, and what's tested

In short, the reasoning is proved: which certificates and periods a trace finds, what an entry or a change
does, when a mark goes on or comes off, and what there is to warn of. The files, the index searches, surviving
a crash, and what's read and printed are only tested. `stet prove --thorough` checks the proofs, and
`stet test --thorough --scripts` runs the tests, including the examples on this page.

The proofs suppose two things that are only tested. Each search of the indexes has to give just the standing
calibrations that it asked for, and each command has to work from the manifest that was last committed.
src/rules.stet says what makes a trace right, and src/standing.stet says what stands.

### Proved
- **Traces.** A trace reports every calibration from a suspect reference, once, and no other. Only the fault and
  those calibrations make an instrument suspect, and a period ends just when it's first put right. Both
  strategies find the same periods and certificates, whatever the order of entry. The search refuses a fault
  only if no standing calibration names its gauge.
- **Chains.** Each leads from the gauge to its own line, runs forward in time, and uses each instrument only
  while it was suspect. It lacks just the self-checks before its last link, and any links that `--short-chains`
  cut. Only a chain that was cut starts with dots.
- **Warnings.** The new references, the uses at midnight and the first later use that are found are just those
  described above. `trace` and `refresh` look for those uses before they save or print a report. A trace with
  no later use to warn of has every certificate that any later `--since` would report.
- **Entries.** One that's accepted stores each of its rows, except those that stand or once stood. It stores no
  certificate twice, and can't undo a change.
- **Changes.** One leaves its calibration as was asked, and every other as it stood. The record gains just that
  change, and nothing else alters it, so it leads from what was first entered to what stands now.
- **Marks.** They go on just as described above. One comes off just if it's undone, and either no other certificate
  has been entered or changed or tracing again gives the saved rows and chains. Both happen in the same commit as
  their cause. A right trace that's left unmarked, or whose mark comes off, has the periods and certificates that
  tracing again would find. Undoing a change straight away takes off every mark that it made, and `show` exits
  with 0 just if there's no mark.
- **Files.** Saving a trace commits the one that was just run. A merge drops only the segments that it was given,
  and freeing space removes no file that the manifest lists.
- **Damage.** No trace, list, entry, change or merge carries on without a page that couldn't be read. `check` tries
  every file that the manifest lists, only reads them, and exits with 0 only if none of them failed.

### Checked on every run
The program checks the checksum of everything that it reads from the store, and that a trace gets its
calibrations in order and none twice.

### Only tested
- Every file reads back as it was written, even after a merge or from an earlier build, and a search gives just
  its range. Searches, traces and the whole store are compared with slow models on generated histories, and
  traces with a plain replay of half a million calibrations.
- `list` and traces print just what they would from a new store of what stands. Both strategies, or an unmarked
  trace and a new one, also have their rows in the same order and choose the same chains.
- Undoing a change straight away makes no new mark on a trace that it had left current, and traces with the
  same rows and chains print the same report.
- A kill, a power cut or a failing disk leaves all of a command's work or none, and a full disk gets its space
  back. Those are tried on a simulated machine. Commands that run at once act as if they took turns.
- The checksums notice damage, and a manifest that's more than one file behind is noticed too. `check` reads every
  byte and names just the damaged files, and the steps above get a store back.
- The command line, CSV and times are read rightly, each command passes on what it was given, and the right
  entries and changes are refused. The strategy is chosen as described above. Each report, record and warning is
  printed as it was found.
