# Reviews

## 2027-01-09, of c6e8217

**No bug found.**

### What was tried
All of it was run through the built program.
- About 150,000 random entries, changes, undoings and saves, with many ties and self-checks, against a model
  written for this review. It compared periods, certificates, chains, marks, their printed lines and `list`,
  and each current trace with a new one by either strategy.
- Odd CSV (line endings, quotes, look-alike columns, two exports joined), odd names, and times at the edges.
- A bit flipped in each byte of each file of a store, and each file cut short or removed. No answer was wrong.
- 1,500 undoings raced with a kill, and six runs at once that added, withdrew and reinstated.
- A store reached through a link, one inside another, `list` piped into `import`, and stores from two earlier builds.
- Five million calibrations, a million in one instant, and a chain of 300,000 links.

Not tried: a power cut, a full disk and the steps back from a backup, which the project's own tests cover.

### Gaps for the owner to decide
README.md or NOTES.md names each of these, and each was seen. Rows are `certificate,at,instrument,reference`.

**These can leave a certificate out of a recall.**
1. **Following the midnight warning can lose certificates.** Enter `C1,2026-03-10T08:00:00Z,gauge,NPL`,
   `C2,2026-03-10,mic,gauge` and `C3,2026-04-01,jig,gauge`. `trace gauge --since 2026-03-10T09:00:00Z` reports C3,
   and says that `--since 2026-03-10` would take in C2. That trace has C2, but calls the gauge put right at 08:00
   and drops C3, with no warning. Only README.md says to run both. Should the warning say so?
2. **A date counts as earlier than that day's timestamps.** With `C1,2026-03-10T09:00:00Z,mic,gauge` and
   `C2,2026-03-10,caliper,mic`, `trace gauge --since 2026-02-01` leaves out C2, with no warning. If both rows are
   dated, it's reported. Should this be warned of too?
3. **A late entry escapes the midnight warning.** Save a trace of gauge since `2026-03-10T09:00:00Z`, and then add
   `C4,2026-03-10,x,gauge`. Neither `add` nor `show` mentions it, and the trace stays current, so nothing prompts
   the `refresh` that would warn. Should `add` or `show` warn?
4. **A mistyped instrument breaks a chain.** With mic already known, add `C2,2026-03-10,Mic,gauge` and
   `C3,2026-04-02,caliper,mic`. Nothing warns, and a trace of gauge leaves out C3. Should a name that differs from a
   known one only in case be warned of?
5. **A reference that's cut short to another known name is stored.** With mic1 and mic12 both known, an import
   that breaks off at `C2,2026-03-01,jig,mic1` is stored with no warning. Should a last line with no line ending
   be warned of?

**These can lose data.**

6. **A manifest that's one file behind drops the last change silently.** Copy the manifest, `add` a calibration
   that causes no merge, and copy the manifest back. `list` exits with 0 and lacks it. A store's first `withdraw`
   is undone in the same way, with its record and its mark. Should the file that's left over be kept, or warned of?
7. **A user's file with a name like the store's is removed.** A report that's put in the store's folder as
   `1.trace` is gone after the next change, with no word. Should such a file be refused, as `2026.trace` is?

**These depart from the ticket on undoing a slip.**

8. **Two slips that are undone in the order they were made leave the mark on.** In README.md's first example, after
   saving recall, withdraw C3 and C5, and then reinstate C3 and C5. A new trace is the same as the saved one, but
   recall is still "out of date, as certificate C3 could alter it". So is one whose import of two rows is withdrawn
   with the named row first. The ticket would take the mark off when C3 is put back, which would call a wrong trace
   current. This is the open question in NOTES.md.
9. **An undoing can take seconds.** Among a million calibrations, with ten large saved traces marked, it took 2 ms
   straight away, and 3.2 s after one unrelated `add`. Other commands wait meanwhile. Is that within "usually well
   under a second"?

### What README.md calls proved
One gap wasn't stated. The claims about the store speak of the manifest in memory, and none ties that to the one on
the disk. In a scratch copy where `Store.commit` didn't always keep the manifest that it had saved, every claim was
still proved, and `add` removed the segment that it had just committed. The tests catch that slip. Saving the
manifest without its record left every claim proved too.
