# caltrace

caltrace keeps a laboratory's calibrations in a folder. When a reference gauge turns out to have been
wrong, it traces how far the fault could have spread before each instrument was put right.

## Using it

`stet build -o caltrace` builds it. With that on your PATH:

```sh
caltrace lab init
caltrace lab import - <<END
certificate,at,instrument,reference
C1,2026-03-01,jig,mic
C2,2026-03-10,mic,gauge
C3,2026-04-02,caliper,mic
C4,2026-05-01,gauge,NPL
C5,2026-05-04,mic,gauge
END
caltrace lab trace gauge --since 2026-02-01 --save recall
caltrace lab add C6 --instrument scale --reference gauge --at 2026-02-15
```
```text
Stored 5 calibrations.
Fault: gauge was wrong from 2026-02-01.

Suspect periods: 3
  instrument  from        until          cleared by  chain
  gauge       2026-02-01  2026-05-01     C4          gauge
  mic         2026-03-10  2026-05-04     C5          gauge > mic (C2)
  caliper     2026-04-02  still suspect  -           gauge > mic (C2) > caliper (C3)

Affected certificates: 2
  certificate  at          instrument  reference  chain
  C2           2026-03-10  mic         gauge      gauge > mic (C2)
  C3           2026-04-02  caliper     mic        gauge > mic (C2) > caliper (C3)
Stored 1 calibration.
The saved trace recall is now out of date.
```

The jig isn't suspect, since it was calibrated from the micrometer before that went wrong.

| `caltrace STORE …` | What it does |
|-|-|
| `init` | Makes an empty store |
| `add CERTIFICATE --instrument NAME --reference NAME --at TIME` | Enters one calibration |
| `import FILE` | Enters every row of a CSV file, or none. `-` is standard input |
| `list` | Prints every calibration as CSV, oldest first |
| `trace INSTRUMENT --since TIME` | Follows a fault. `--save NAME` keeps the result, `--explain` says which strategy was used, and `--strategy sweep` or `probe` chooses one |
| `traces` | Lists the saved traces, and says which are out of date |
| `show NAME`, `refresh NAME`, `forget NAME` | Prints a saved trace, runs it again, or removes it |

A TIME is a date or an RFC 3339 timestamp. If chains are long, `--short-chains` prints just the last
three links of each, and the earliest of those has a line of its own that goes further back.

The exit code is 1 if a request is refused, 2 for a wrong command line, 3 if a file is damaged or
can't be used, and 4 if `show` printed a trace that's out of date. NOTES.md has the finer rules.

## How it works

- **Storage.** Each change writes a segment: a file that never changes, with four B+ trees, by time,
  reference, instrument and certificate. Every page has a checksum. Replacing the manifest commits
  the change, together with its marks on saved traces. Small segments are then merged.
- **A sweep** reads the time index from the fault until nothing is suspect.
- **Probes** look up a suspect's next calibration and its uses until then, and do the same for each
  of those. Both strategies pass what they read to one executor, src/tracer.stet.
- **The planner** counts what a sweep could have to read. It starts with probes, and changes to the
  sweep as soon as it knows that they would cost more.

A million calibrations take 118 MB and about 5 seconds to import. Among them, a trace of a few dozen
certificates takes 4 ms, and one of 700,000 takes 2 seconds. An import and a trace's result are held
in memory, but the store isn't.

## What's proved, and what's tested

**Proved:**
- In every trace, each link follows on from the fault or an earlier link, never goes back in time,
  and uses its reference within one of that instrument's reported periods.
- Among the calibrations that it's given for an instant, the executor misses no use of a suspect. It
  keeps an instrument suspect until a later calibration, and clears it then unless one of its
  calibrations in that instant is affected. An instant that mentions no suspect changes nothing.
- The search for a reason to mark a trace finds one just if a new calibration is of an instrument, or
  from one, during one of that instrument's periods.
- New calibrations are committed only after the marking and the writing of their segment succeeded.

**Checked at run time:** that the executor gets its calibrations in order, and the checksum of
everything that's read from the store.

**Only tested:**
- That the indexes and both strategies find every calibration that matters, and so give identical
  traces. They're compared with each other and with a slow model on generated histories, and with a
  plain replay on half a million calibrations.
- That a saved trace which isn't marked is what tracing again would give.
- That a kill, a power cut or a failing disk leaves all of a change or none, and that commands which
  run at once act as if they took turns.
- Reading CSV and times, printing reports and their chains, merging, and the planner's choice.
