// The three warnings: a new reference, a use at midnight and a later use.
import tasks
import server/scenarios { CommandResult, run_command }
import ../main { with_machine }
import ../model { Events, Gauge, calibrations_of, day }
import ../rows
import ./helpers {
  lab, later_use_warning, make_lab, midnight_warning, new_reference, refused, signed, with_rows,
}
import ./samples {
  cautious_rows, import_more, mass_warning, more_rows, trace_gauge, with_changes, with_lab,
  with_self_checks,
}

test "a mistyped reference is stored, with a warning" with scenarios {
  with_self_checks(() => {
    _ = lab("trace mass --since 2026-01-01 --save recall", mass_warning)
    name = each("Balance", "balance\u{200b}", "6\" balance")
    expect run_command("lab add C7 --instrument scale --reference '{name}' --at 2026-01-20")
      == CommandResult { stdout: "Stored 1 calibration.\n", stderr: new_reference(name, "C7") }

    cut_short = "{rows.header}C8,2026-03-01,jig,NPL\nC9,2026-03-02,pipette,bala"
    expect run_command("lab import -", input: cut_short) == CommandResult {
      stdout: "Stored 2 calibrations.\nThe saved trace recall is now out of date.\n",
      stderr: new_reference("bala", "C9"),
    }
  })
}

// Neither the certificates, the times nor the names are in order. The jig is a later row's
// instrument, the micrometer is stored only as an instrument, and the gauge only as a reference.
const unsorted_rows = """
  certificate,at,instrument,reference
  C9,2026-06-05,scale,PTB
  C8,2026-06-04,scale,jig
  C7,2026-06-03,scale,NIST
  C6,2026-06-02,jig,PTB
  C5,2026-06-01,clock,clock
  C4,2026-06-01,flask,mic
  C3,2026-06-01,flask,gauge

  """

test "each new reference is warned of once, in the entry's order" with scenarios {
  with_lab(() => {
    expect run_command("lab import -", input: unsorted_rows) == CommandResult {
      stdout: "Stored 7 calibrations.\n",
      stderr: new_reference("PTB", "C9") + new_reference("NIST", "C7"),
    }

    _ = lab("add C10 --instrument jig --reference PTB --at 2020-01-01")
  })
}

test "a refused entry warns of no reference, and leaves them new" with scenarios {
  with_lab(() => {
    expect run_command("lab import -", input: "{more_rows}C1,2026-06-01,jig,PTB\n")
      == refused("certificate C1 already records a different calibration")
    import_more()
  })
}

test "of two entries at once, just one warns of their new reference" with scenarios {
  with_lab(() => {
    warnings = tasks.map(["C2", "C3"], certificate => {
      run_command("lab add {certificate} --instrument jig --reference NPL --at 2026-03-11").stderr
    })

    expect warnings == [new_reference("NPL", "C2"), ""]
      or warnings == ["", new_reference("NPL", "C3")]
  })
}

const mid_morning_report = """
  Fault: mass was wrong from 2026-01-05T09:00:00Z.

  Suspect periods: 1
    instrument  from                  until       cleared by  chain
    mass        2026-01-05T09:00:00Z  2026-02-01  C5          mass

  Affected certificates: 0

  """

test "a fault with a time of day warns of that day's dated certificates" with scenarios {
  with_self_checks(() => {
    option = each("", "--strategy sweep", "--strategy probe", "--save recall")
    command = "lab trace mass --since 2026-01-05T09:00:00Z {option}"
    expect run_command(command) == CommandResult {
      stdout: mid_morning_report,
      stderr: midnight_warning("2026-01-05", "C1") + mass_warning,
    }

    _ = lab("add S4 --instrument mass --reference mass --at 2026-01-05T00:00:00Z")
    expect run_command(command) == CommandResult {
      stdout: mid_morning_report,
      stderr: midnight_warning("2026-01-05", "C1, S4") + mass_warning,
    }
  })
}

test "refreshing gives that warning too, and showing doesn't" with scenarios {
  with_self_checks(() => {
    expect run_command("lab trace mass --since 2026-01-05T09:00:00Z --save recall").exit_code == 0
    _ = lab("add S4 --instrument mass --reference mass --at 2026-01-05")
    expect run_command("lab refresh recall") == CommandResult {
      stdout: mid_morning_report,
      stderr: midnight_warning("2026-01-05", "C1, S4") + mass_warning,
    }

    expect lab("show recall") == "The saved trace recall is current.\n{mid_morning_report}"
  })
}

test "that day is the one in UTC, and a fault at its midnight needs no warning" with scenarios {
  with_lab(() => {
    (since, stderr) = each(
      ("2026-03-09T23:00:00-05:00", midnight_warning("2026-03-10", "C1")),
      ("2026-03-11T00:30:00+01:00", midnight_warning("2026-03-10", "C1")),
      ("2026-03-10T00:30:00+01:00", ""),
      ("2026-03-10T01:00:00+01:00", ""),
      ("2026-03-11T09:00:00Z", ""),
    )

    outcome = run_command("lab trace gauge --since {since}")
    expect outcome == CommandResult { stdout: outcome.stdout, stderr }
  })
}

test "the midnight warning goes by what stands" with scenarios {
  with_changes(() => {
    command = "lab trace mic --since 2026-03-15T09:00:00Z"
    expect run_command(command).stderr == midnight_warning("2026-03-15", "C4")
    _ = lab("withdraw C4 {signed}")
    expect run_command(command).stderr == ""
  })
}

const cautious_report = """
  Fault: gauge was wrong from 2026-01-01.

  Suspect periods: 1
    instrument  from        until       cleared by  chain
    gauge       2026-01-01  2026-01-15  C1          gauge

  Affected certificates: 0

  """

test "a cautious date doesn't empty a recall without a warning" with scenarios {
  with_rows(cautious_rows, new_reference("NPL", "C1"), () => {
    expect lab(trace_gauge).contains("gauge > mic (C2)")
    warned = CommandResult {
      stdout: cautious_report,
      stderr: later_use_warning("C1", "C2", "2026-01-15"),
    }

    for option in ["", "--strategy sweep", "--strategy probe", "--save recall"] {
      expect run_command("lab trace gauge --since 2026-01-01 {option}") == warned
    }

    expect run_command("lab refresh recall") == warned
    expect lab("show recall") == "The saved trace recall is current.\n{cautious_report}"
    expect lab("trace gauge --since 2026-01-15").contains("gauge > mic (C2)")
  })
}

const block_report = """
  Fault: block was wrong from 2026-03-10.

  Suspect periods: 2
    instrument  from        until                 cleared by  chain
    block       2026-03-10  2026-03-10T08:00:00Z  D1          block
    scale       2026-03-10  still suspect         -           block > scale (D2)

  Affected certificates: 1
    certificate  at          instrument  reference  chain
    D2           2026-03-10  scale       block      block > scale (D2)

  """

test "following the midnight warning doesn't lose a certificate without another" with scenarios {
  with_rows(cautious_rows, new_reference("NPL", "C1"), () => {
    timed = run_command("lab trace block --since 2026-03-10T09:00:00Z")
    expect timed.stdout.contains("(D3)") and timed.stderr == midnight_warning("2026-03-10", "D2")
    expect run_command("lab trace block --since 2026-03-10") == CommandResult {
      stdout: block_report,
      stderr: later_use_warning("D1", "D3", "2026-03-10T08:00:00Z", "block"),
    }
  })
}

// The micrometer makes the gauge suspect again, from C3 to C5. Each period includes its last day.
const relapse_rows = """
  certificate,at,instrument,reference
  C1,2026-02-05,mic,gauge
  C2,2026-02-10,gauge,NPL
  C3,2026-03-01,gauge,mic
  C4,2026-03-01,jig,gauge
  C5,2026-04-01,gauge,NPL
  C6,2026-04-01,scale,gauge

  """

test "the warning names the first use that's left out, and the period before it" with scenarios {
  with_rows(relapse_rows, new_reference("NPL", "C2"), () => {
    printed = lab("{trace_gauge} --save recall")
    for (addition, warning) in [
      ("C9 --instrument flask --at 2026-05-01", later_use_warning("C5", "C9", "2026-04-01")),
      ("C8 --instrument pipette --at 2026-05-01", later_use_warning("C5", "C8", "2026-04-01")),
      (
        "S1 --instrument gauge --at 2026-02-10T00:00:00.000001Z",
        later_use_warning("C2", "S1", "2026-02-10"),
      ),
    ] {
      expect lab("add {addition} --reference gauge") == "Stored 1 calibration.\n"
      expect lab("refresh recall", warning) == printed
    }

    _ = lab("withdraw S1 {signed}")
    expect lab(trace_gauge, later_use_warning("C5", "C8", "2026-04-01")) == printed
  })
}

// The first column of a report's last table.
fn certificates_in(printed: Str) -> List<Text> {
  (_, some(affected)) = printed.cut_text("Affected certificates: ") else return []
  affected.lines()
    .filter_map(line => line.words().first())
    .filter(word => word.starts_with("C"))
    .map(word => "{word}")
}

test "a trace warns if it lacks a certificate that a later date would report" (
  events: Events,
  gauge: Gauge,
) with scenarios {
  with_machine(() => {
    _ = make_lab(rows.header + calibrations_of(events).map(each => rows.line_for(each)).join(""))
    var reported_later = Set<Text>()
    for number in reverse 0..=7 {
      outcome = run_command("lab trace {gauge.name} --since {day(number)} --short-chains")
      reported = Set.of(certificates_in(outcome.stdout))
      expect reported.has_all(reported_later) or outcome.stderr.contains("also trace --since")
      reported_later.add_all(reported)
    }
  })
}
