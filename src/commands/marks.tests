// When a saved trace is marked, and when its mark comes off.
import server/scenarios { CommandResult, run_command }
import ../rows
import ./helpers {
  lab, later_use_warning, new_reference, old_row, recall_marked, recall_unmarked, signed, with_rows,
}
import ./samples {
  add_backdated, add_earlier, gauge_report, trace_gauge, with_lab, with_saved_trace,
}

test "a backdated calibration makes a saved trace out of date, until it's refreshed"
    with scenarios {
  with_saved_trace(() => {
    _ = lab("trace jig --since 2026-02-01 --save other")
    expect lab(add_earlier) == "Stored 1 calibration.\n"
    expect lab("show recall") == "The saved trace recall is current.\n{gauge_report}"

    expect lab(add_backdated)
      == "Stored 1 calibration.\nThe saved trace recall is now out of date.\n"
    state = "out of date, as certificate C5 could alter it"
    expect run_command("lab show recall") == CommandResult {
      exit_code: 4,
      stdout: "The saved trace recall is {state}.\n{gauge_report}",
    }

    expect lab("traces") == """
      name    instrument  since       affected  state
      other   jig         2026-02-01  0         current
      recall  gauge       2026-02-01  2         {state}

      """

    refreshed = lab("refresh recall")
    expect refreshed == lab(trace_gauge) and refreshed.contains("gauge > scale (C5)")
    expect lab("show recall") == "The saved trace recall is current.\n{refreshed}"
  })
}

test "each trace that a calibration makes out of date is named, once" with scenarios {
  with_saved_trace(() => {
    _ = lab("trace gauge --since 2026-02-10 --save second")
    _ = lab("trace gauge --since 2026-02-20 --save third")
    expect lab(add_backdated) == """
      Stored 1 calibration.
      The saved trace recall is now out of date.
      The saved trace second is now out of date.

      """
    expect lab("add C6 --instrument scale --reference gauge --at 2026-02-25")
      == "Stored 1 calibration.\nThe saved trace third is now out of date.\n"
  })
}

const second_report = """
  Fault: mic was wrong from 2026-04-01.

  Suspect periods: 2
    instrument  from        until          cleared by  chain
    mic         2026-04-01  2026-05-04     C5          mic
    caliper     2026-04-20  still suspect  -           mic > caliper (C3)

  Affected certificates: 1
    certificate  at          instrument  reference  chain
    C3           2026-04-20  caliper     mic        mic > caliper (C3)

  """

const add_scale = "add C6 --instrument scale --reference gauge --at 2026-02-15"

const recall_rows = """
  certificate,at,instrument,reference
  C1,2026-03-01,jig,mic
  C2,2026-03-10,mic,gauge
  C3,2026-04-02,caliper,mic
  C4,2026-05-01,gauge,NPL
  C5,2026-05-04,mic,gauge

  """

const recall_report = """
  Fault: gauge was wrong from 2026-02-01.

  Suspect periods: 3
    instrument  from        until          cleared by  chain
    gauge       2026-02-01  2026-05-01     C4          gauge
    mic         2026-03-10  2026-05-04     C5          gauge > mic (C2)
    caliper     2026-04-02  still suspect  -           gauge > mic (C2) > caliper (C3)

  Affected certificates: 2
    certificate  at          instrument  reference  chain
    C2           2026-03-10  mic         gauge      gauge > mic (C2)
    C3           2026-04-02  caliper     mic        gauge > mic (C2) > caliper (C3)

  """

const recall_warning = later_use_warning("C4", "C5", "2026-05-01")

// Runs a scene in which the trace of `recall_report` has been saved.
fn with_recall(scene: fn()) {
  with_rows(recall_rows, new_reference("NPL", "C4"), () => {
    expect lab("{trace_gauge} --save recall", recall_warning) == recall_report
    scene()
  })
}

fn expect_recall_current(warnings: Str = recall_warning) {
  expect lab("show recall") == "The saved trace recall is current.\n{recall_report}"
  expect lab("traces").lines().any(line => line.starts_with("recall") and line.ends_with("current"))
  expect lab(trace_gauge, warnings) == recall_report
}

fn expect_recall_marked_by(certificate: Str) {
  state = "out of date, as certificate {certificate} could alter it"
  expect run_command("lab show recall")
    == CommandResult { exit_code: 4, stdout: "The saved trace recall is {state}.\n{recall_report}" }
}

test "undoing a slip takes its mark off, and marks a trace that was saved in between"
    with scenarios {
  with_recall(() => {
    expect lab("correct C3 --at 2026-04-20 {signed}") == "Corrected C3.\n{recall_marked}"
    expect lab("trace mic --since 2026-04-01 --save second") == second_report
    expect lab("correct C3 --at 2026-04-02 {signed}")
      == "Corrected C3.\n{recall_unmarked}The saved trace second is now out of date.\n"
    expect_recall_current()
    expect lab("changes C3").lines().size == 3

    expect lab(add_scale) == "Stored 1 calibration.\n{recall_marked}"
    expect_recall_marked_by("C6")
    expect lab("withdraw C6 {signed}") == "Withdrew C6.\n{recall_unmarked}"
    expect_recall_current()
  })
}

test "both kinds of line come in one list, in order of the traces' names" with scenarios {
  with_recall(() => {
    _ = lab("withdraw C3 {signed}")
    for name in ["second", "first"] { _ = lab("{trace_gauge} --save {name}", recall_warning) }
    expect lab("reinstate C3 {signed}") == """
      Reinstated C3.
      The saved trace first is now out of date.
      The saved trace recall is current again.
      The saved trace second is now out of date.

      """
  })
}

test "a mark stays until the last of the changes that it takes to get back" with scenarios {
  with_recall(() => {
    _ = lab("correct C3 --at 2026-04-20 --instrument jig {signed}")
    expect lab("correct C3 --at 2026-04-02 {signed}") == "Corrected C3.\n"
    expect lab("withdraw C3 {signed}") == "Withdrew C3.\n"
    expect lab("reinstate C3 {signed}") == "Reinstated C3.\n"
    expect lab("reinstate C3 {signed}") == "C3 is unchanged.\n"
    expect run_command("lab import -", input: recall_rows) == CommandResult {
      stdout: "Stored 0 calibrations, and skipped 5 repeats.\n",
      stderr: old_row("C3", "corrected"),
    }

    expect_recall_marked_by("C3")
    expect lab("correct C3 --instrument caliper {signed}") == "Corrected C3.\n{recall_unmarked}"
    expect_recall_current()
  })
}

test "a mark stays if another calibration has altered the trace behind it" with scenarios {
  with_recall(() => {
    _ = lab("withdraw C3 {signed}")
    _ = lab(each(add_scale, "withdraw C5 {signed}", "correct C1 --at 2026-03-11 {signed}"))
    expect lab("reinstate C3 {signed}") == "Reinstated C3.\n"
    expect_recall_marked_by("C3")
  })
}

test "a mark comes off if what happened behind it leaves the report as it was" with scenarios {
  with_recall(() => {
    _ = lab("withdraw C3 {signed}")
    (meanwhile, warnings) = each<(List<Text>, Text)>(
      (["add C6 --instrument scale --reference NPL --at 2026-03-15"], recall_warning),
      (["add C6 --instrument gauge --reference NPL --at 2026-05-01"], recall_warning),
      (["withdraw C2 {signed}", "reinstate C2 {signed}"], recall_warning),
      ([add_scale, "withdraw C6 {signed}"], recall_warning),
      (["correct C5 --reference NPL {signed}"], ""),
    )

    for command in meanwhile { expect not lab(command).contains("recall") }
    expect lab("reinstate C3 {signed}") == "Reinstated C3.\n{recall_unmarked}"
    expect_recall_current(warnings)
  })
}

test "an import's mark comes off only if none of its other rows alters the trace" with scenarios {
  with_recall(() => {
    (reference, ending) = each(("gauge", ""), ("NPL", recall_unmarked))
    entry = "{rows.header}C6,2026-02-15,scale,gauge\nC7,2026-02-16,flask,{reference}\n"
    expect run_command("lab import -", input: entry)
      == CommandResult { stdout: "Stored 2 calibrations.\n{recall_marked}" }
    expect_recall_marked_by("C6")
    expect lab("withdraw C6 {signed}") == "Withdrew C6.\n{ending}"
  })
}

test "a mark comes off only if its gauge can still be traced" with scenarios {
  with_lab(() => {
    _ = lab("trace gauge --since 2027-01-01 --save recall")
    expect lab("withdraw C1 {signed}") == "Withdrew C1.\n{recall_marked}"
    expect run_command("lab reinstate C1 {signed}").stdout == "Reinstated C1.\n{recall_unmarked}"

    expect lab("add C2 --instrument jig --reference gauge --at 2027-02-01").ends_with(recall_marked)
    expect lab("withdraw C1 {signed}") == "Withdrew C1.\n"
    expect lab("withdraw C2 {signed}") == "Withdrew C2.\n"
    expect run_command("lab show recall").exit_code == 4
  })
}
