// Corrections, withdrawals and reinstatements, and their record.
import server/scenarios { CommandResult, run_command }
import ../calibration
import ../rows
import ./helpers { lab, later_use_warning, new_reference, old_row, refused, signed }
import ./samples { export_rows, first_changes, short_recall, trace_gauge, with_changes, with_lab }

const full_recall = """
  Fault: gauge was wrong from 2026-02-01.

  Suspect periods: 4
    instrument  from        until          cleared by  chain
    gauge       2026-02-01  2026-05-01     C5          gauge
    mic         2026-03-10  2026-05-04     C6          gauge > mic (C1)
    jig         2026-03-15  still suspect  -           gauge > mic (C1) > jig (C4)
    caliper     2026-04-02  still suspect  -           gauge > mic (C1) > caliper (C3)

  Affected certificates: 3
    certificate  at          instrument  reference  chain
    C1           2026-03-10  mic         gauge      gauge > mic (C1)
    C4           2026-03-15  jig         mic        gauge > mic (C1) > jig (C4)
    C3           2026-04-02  caliper     mic        gauge > mic (C1) > caliper (C3)

  """

test "a trace goes by what stands, even after an old export is imported" with scenarios {
  with_changes(() => {
    expect run_command("lab import -", input: "{export_rows}C6,2026-05-04,mic,gauge\n")
      == CommandResult {
        stdout: "Stored 1 calibration, and skipped 5 repeats.\n",
        stderr: old_row("C2", "withdrawn") + old_row("C4", "corrected"),
      }

    state = "out of date, as certificate C4 could alter it"
    expect run_command("lab show recall") == CommandResult {
      exit_code: 4,
      stdout: "The saved trace recall is {state}.\n{short_recall}",
    }

    warning = later_use_warning("C5", "C6", "2026-05-01")
    expect lab("refresh recall", warning) == full_recall
    expect lab("{trace_gauge} --strategy {each("sweep", "probe")}", warning) == full_recall
  })
}

test "adding an old row undoes nothing, and a refused entry doesn't say it skipped one"
    with scenarios {
  with_changes(() => {
    before = lab("list")
    expect run_command("lab add C2 --instrument mic --reference NPL --at 2026-03-20")
      == CommandResult {
        stdout: "Stored 0 calibrations, and skipped 1 repeat.\n",
        stderr: old_row("C2", "withdrawn"),
      }

    expect run_command("lab import -", input: "{export_rows}C2,2026-03-21,mic,NPL\n")
      == refused("certificate C2 already records a different calibration")
    expect lab("list") == before
  })
}

test "a calibration is reinstated as it last stood" with scenarios {
  with_changes(() => {
    expect run_command("lab correct C4 --at 2026-01-01 --instrument scale --reference PTB {signed}")
      == CommandResult { stdout: "Corrected C4.\n", stderr: new_reference("PTB", "C4") }
    listed = lab("list")
    expect listed.starts_with("{rows.header}C4,2026-01-01,scale,PTB\nC1,")
    expect lab("withdraw C4 {signed}") == "Withdrew C4.\n" and not lab("list").contains("C4")
    expect run_command("lab reinstate C4 {signed}")
      == CommandResult { stdout: "Reinstated C4.\n", stderr: new_reference("PTB", "C4") }
    expect lab("list") == listed
  })
}

test "a change that can't be made is refused, and one that's been made isn't made again"
    with scenarios {
  with_changes(() => {
    _ = lab("refresh recall")
    for command in ["correct C9 --at 2026-01-01", "withdraw C9", "reinstate C9"] {
      expect run_command("lab {command} {signed}") == refused("certificate C9 was never stored")
    }

    expect run_command("lab correct C2 --reference NPL {signed}")
      == refused("certificate C2 is withdrawn, so reinstate it before you correct it")
    expect lab("withdraw C2 {signed}") == "C2 is unchanged.\n"
    expect lab("reinstate C4 {signed}") == "C4 is unchanged.\n"
    expect lab("correct C4 --reference mic --at 2026-03-15T01:00:00+01:00 {signed}")
      == "C4 is unchanged.\n"
    _ = lab("show recall")
  })
}

test "the record is in the order in which changes were made, and keeps its numbers" with scenarios {
  with_changes(() => {
    expect lab("changes") == first_changes
    _ = lab("withdraw C2 {signed}")
    _ = lab("reinstate C2 --by 'Ann \"QA\" Lee' --reason Found --on 2020-01-01T01:00:00+01:00")
    third = "3,2020-01-01,\"Ann \"\"QA\"\" Lee\",reinstate,C2,2026-03-20,mic,NPL,,,,Found\n"
    expect lab("changes") == first_changes + third
    expect lab("changes C2") == "{rows.changes_header}{first_changes.lines()[2]}\n{third}"
    expect lab("changes C1") == rows.changes_header
    expect run_command("lab changes C9") == refused("certificate C9 was never stored")
  })
}

test "a change is dated now, unless it says otherwise" with scenarios {
  with_lab(() => {
    expect lab("changes") == rows.changes_header
    start = Clock.now()
    _ = lab("withdraw C1 --by QA --reason Mistyped")
    cell = lab("changes C1").lines()[1].split(',').get(1) else panic("a change has a date")
    expect calibration.parse_time(cell) is some(on) and start <= on <= Clock.now()
  })
}
