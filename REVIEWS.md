# Reviews

## 2027-01-09, of c6e8217

**No bug found.**

### What was tried
All of it was run through the built program.
- About 150,000 random entries, changes, undoings and saves, with many ties and self-checks, against a model
  written for this review. It compared periods, certificates, chains, marks, their printed lines and `list`,
  and each current trace with a new one by either strategy.
- Odd CSV (line endings, quotes, look-alike columns, two exports joined), odd names, and times at the edges.
- A bit flipped in each byte of each file of a store, and each file cut short or removed. No answer was wrong.
- 1,500 undoings raced with a kill, and six runs at once that added, withdrew and reinstated.
- A store reached through a link, one inside another, `list` piped into `import`, and stores from two earlier builds.
- Five million calibrations, a million in one instant, and a chain of 300,000 links.

Not tried: a power cut, a full disk and the steps back from a backup, which the project's own tests cover.

### Gaps for the owner to decide
README.md or NOTES.md names each of these, and each was seen. Rows are `certificate,at,instrument,reference`.

**These can leave a certificate out of a recall.**
1. **Following the midnight warning can lose certificates.** Enter `C1,2026-03-10T08:00:00Z,gauge,NPL`,
   `C2,2026-03-10,mic,gauge` and `C3,2026-04-01,jig,gauge`. `trace gauge --since 2026-03-10T09:00:00Z` reports C3,
   and says that `--since 2026-03-10` would take in C2. That trace has C2, but calls the gauge put right at 08:00
   and drops C3, with no warning. Only README.md says to run both. Should the warning say so?
2. **A date counts as earlier than that day's timestamps.** With `C1,2026-03-10T09:00:00Z,mic,gauge` and
   `C2,2026-03-10,caliper,mic`, `trace gauge --since 2026-02-01` leaves out C2, with no warning. If both rows are
   dated, it's reported. Should this be warned of too?
3. **A late entry escapes the midnight warning.** Save a trace of gauge since `2026-03-10T09:00:00Z`, and then add
   `C4,2026-03-10,x,gauge`. Neither `add` nor `show` mentions it, and the trace stays current, so nothing prompts
   the `refresh` that would warn. Should `add` or `show` warn?
4. **A mistyped instrument breaks a chain.** With mic already known, add `C2,2026-03-10,Mic,gauge` and
   `C3,2026-04-02,caliper,mic`. Nothing warns, and a trace of gauge leaves out C3. Should a name that differs from a
   known one only in case be warned of?
5. **A reference that's cut short to another known name is stored.** With mic1 and mic12 both known, an import
   that breaks off at `C2,2026-03-01,jig,mic1` is stored with no warning. Should a last line with no line ending
   be warned of?

**These can lose data.**

6. **A manifest that's one file behind drops the last change silently.** Copy the manifest, `add` a calibration
   that causes no merge, and copy the manifest back. `list` exits with 0 and lacks it. A store's first `withdraw`
   is undone in the same way, with its record and its mark. Should the file that's left over be kept, or warned of?
7. **A user's file with a name like the store's is removed.** A report that's put in the store's folder as
   `1.trace` is gone after the next change, with no word. Should such a file be refused, as `2026.trace` is?

**These depart from the ticket on undoing a slip.**

8. **Two slips that are undone in the order they were made leave the mark on.** In README.md's first example, after
   saving recall, withdraw C3 and C5, and then reinstate C3 and C5. A new trace is the same as the saved one, but
   recall is still "out of date, as certificate C3 could alter it". So is one whose import of two rows is withdrawn
   with the named row first. The ticket would take the mark off when C3 is put back, which would call a wrong trace
   current. This is the open question in NOTES.md.
9. **An undoing can take seconds.** Among a million calibrations, with ten large saved traces marked, it took 2 ms
   straight away, and 3.2 s after one unrelated `add`. Other commands wait meanwhile. Is that within "usually well
   under a second"?

### What README.md calls proved
One gap wasn't stated. The claims about the store speak of the manifest in memory, and none ties that to the one on
the disk. In a scratch copy where `Store.commit` didn't always keep the manifest that it had saved, every claim was
still proved, and `add` removed the segment that it had just committed. The tests catch that slip. Saving the
manifest without its record left every claim proved too.

## 2027-01-09, a second review, of 326376f

**No bug found.** The code is the same as above, so this review looked where that one didn't.

### What was tried
All of it was run through the built program.
- A failing or full disk, or a kill, forced at the system calls of 12 commands in turn, in about 8,300 runs. Each left
  all of its work or none, never reported a false success, and could be run again.
- README.md's steps back from a backup, on 600 random stores with a damaged segment and awkward names. Given every
  row as first entered for step 4, each got back the same `list` and `changes`, and no wrong trace was called current.
- About 1,000 stores and saved traces from the first release (021ac4f), shown, changed and undone by this build.
- The command line: names that look like options or commands, odd store paths, imports from pipes and links, closed
  or full output, and limits on file size and open files.
- A store that was moved while a command waited for it, 2,000 saved traces, nine of a million certificates each, and
  entries among four busy readers.

Not tried: a real power cut. The syncs of one entry and its merge were seen to come in a safe order.

### More gaps for the owner to decide
Each was seen, and each follows from a rule in README.md or NOTES.md. The nine above are still open.

**These can leave a certificate out of a recall.**

10. **An earlier `--since`, to be on the safe side, can give an all-clear.** With `C1,2026-01-15,gauge,NPL` and
    `C2,2026-03-10,mic,gauge`, `trace gauge --since 2026-02-01` reports C2. `--since 2026-01-01` has the gauge put right
    by C1, and reports no certificate. Should a trace warn when the gauge was used after it was put right?
11. **The midnight warning goes by the day in UTC, and not the one that was typed.** With `C1,2026-03-10,mic,gauge`,
    `--since 2026-03-10T09:00:00-08:00` warns of C1. `--since 2026-03-10T17:00:00-08:00` leaves it out with no warning.
    Should the typed day count too?
12. **"Cleared by" can name a certificate that another fault affects.** With `C1,2026-03-01,mic,gauge`,
    `C2,2026-04-01,mic,block` and `C3,2026-05-01,jig,mic`, a trace of gauge has mic put right by C2, even if block
    was wrong too. Only the trace of block has C2 and C3. Should a report point that out?
13. **A kill can lose the only warning of a mistyped reference.** An `add` with `--reference Gauge` was killed between
    its commit and its warning. Neither running it again nor a second use of `Gauge` warned.

**These are about getting back from damage.**

14. **A damaged record lets a withdrawal be undone silently.** Enter gap 12's rows with `NPL` for `block`, back up, and
    withdraw C2, so that a trace of gauge has C1 and C3. Damage the record's changes, and follow the steps with no
    copy of `changes`. C2 stands again, and the trace loses C3. `damaged list` exited with 0 and lacked C2. Should the
    steps compare the two lists?
15. **Damage in one file can keep intact files from being rescued.** Import 1,000 rows, back up, and import 100 more.
    With one bit flipped in the first page of `1.segment`, `list` rescues no row, so the steps have the 100 entered
    again by hand. Copying the backup's `1.segment` back, which step 1 forbids, got all 1,100. One bit in the record's
    patch also left `list` with no row. Should the steps allow that copy, or `list` carry on past damage?
16. **Nothing checks a whole store, so a backup can hold damage unseen.** With a bit flipped in a segment's index by
    certificate, `list`, `changes` and `trace` all exited with 0 on a copy, and only an import found it. Should there be
    a command that reads every page?

**This is slow.**

17. **Every entry and change pays for each large current trace, even if it touches none.** Among a million
    calibrations, an unrelated `correct` or `add` took 0.1 s with one saved trace of a million periods, and 1.0 to
    1.1 s with nine. Is that within "usually well under a second"?
