// What a trace prints, and the names that it's saved under.
import server/scenarios { CommandResult, run_command }
import ../rows
import ./helpers { lab, refused, signed }
import ./samples {
  gauge_report, import_more, mass_warning, mic_warning, trace_gauge, with_lab, with_saved_trace,
  with_self_checks,
}

test "a trace has the periods and the certificates, each with its chain" with scenarios {
  with_lab(() => {
    import_more()
    expect lab(trace_gauge) == gauge_report
    expect lab("trace jig --since 2026-02-01").ends_with("jig\n\nAffected certificates: 0\n")
  })
}

test "either strategy gives that report, and says so if asked" with scenarios {
  with_lab(() => {
    import_more()
    (option, choice) = each(
      ("", "sweep, since it would take more than 0 probes"),
      ("--strategy sweep", "sweep, as asked"),
      ("--strategy probe", "probe, as asked"),
    )

    stderr = "Strategy: {choice}. Calibrations since the fault: 4.\n"
    expect run_command("lab {trace_gauge} --explain {option}")
      == CommandResult { stdout: gauge_report, stderr }
  })
}

test "a chain is whole unless short ones are asked for" with scenarios {
  with_lab(() => {
    for (n, instrument, reference) in [(2, "jig", "mic"), (3, "mic", "jig"), (4, "jig", "mic")] {
      _ = lab("add C{n} --instrument {instrument} --reference {reference} --at 2026-04-0{n}")
    }

    expect lab(trace_gauge).ends_with("  gauge > mic (C1) > jig (C2) > mic (C3) > jig (C4)\n")
    short = lab("{trace_gauge} --short-chains")
    expect short.contains("  gauge > mic (C1) > jig (C2) > mic (C3)\n")
    expect short.ends_with("  ... > jig (C2) > mic (C3) > jig (C4)\n")

    whole = lab("{trace_gauge} --save recall")
    for (option, expected) in [("", whole), (" --short-chains", short)] {
      expect lab("refresh recall{option}") == expected
      expect lab("show recall{option}") == "The saved trace recall is current.\n{expected}"
    }
  })
}

const mass_report = """
  Fault: mass was wrong from 2026-01-01.

  Suspect periods: 5
    instrument  from        until          cleared by  chain
    mass        2026-01-01  2026-02-01     C5          mass
    balance     2026-01-05  2026-02-02     C6          mass > balance (C1)
    pipette     2026-01-08  still suspect  -           mass > balance (C1) > pipette (C2)
    flask       2026-01-10  still suspect  -           mass > balance (C1) > pipette (C2) > flask (C3)
    burette     2026-01-11  still suspect  -           mass > balance (C1) > pipette (C2) > flask (C3) > burette (C4)

  Affected certificates: 8
    certificate  at          instrument  reference  chain
    S0           2026-01-03  mass        mass       mass > mass (S0)
    C1           2026-01-05  balance     mass       mass > balance (C1)
    S1           2026-01-06  balance     balance    mass > balance (C1) > balance (S1)
    S2           2026-01-07  balance     balance    mass > balance (C1) > balance (S2)
    C2           2026-01-08  pipette     balance    mass > balance (C1) > pipette (C2)
    S3           2026-01-09  pipette     pipette    mass > balance (C1) > pipette (C2) > pipette (S3)
    C3           2026-01-10  flask       pipette    mass > balance (C1) > pipette (C2) > flask (C3)
    C4           2026-01-11  burette     flask      mass > balance (C1) > pipette (C2) > flask (C3) > burette (C4)

  """

test "a self-check is in a chain only as its last link" with scenarios {
  with_self_checks(() => {
    // The flask's chain has three links once its self-checks are gone, so it needs no dots.
    short = mass_report.replace(
      "mass > balance (C1) > pipette (C2) > flask (C3) > burette (C4)",
      "... > pipette (C2) > flask (C3) > burette (C4)",
    )

    (option, expected) = each(("", mass_report), ("--short-chains", short))
    expect lab("trace mass --since 2026-01-01 {option}", mass_warning) == expected
    expect lab("trace mass --since 2026-01-01 --save recall {option}", mass_warning) == expected
    expect lab("show recall {option}") == "The saved trace recall is current.\n{expected}"
    expect lab("refresh recall {option}", mass_warning) == expected
  })
}

test "a mistyped instrument isn't given the all clear" with scenarios {
  with_lab(() => {
    expect run_command("lab trace Gauge --since 2026-02-01")
      == refused("no calibration names the instrument Gauge")
  })
}

test "a gauge that no standing calibration names can't be traced or refreshed" with scenarios {
  with_lab(() => {
    saved = lab("trace gauge --since 2027-01-01 --save recall")
    expect lab("withdraw C1 {signed}")
      == "Withdrew C1.\nThe saved trace recall is now out of date.\n"
    expect lab("list") == rows.header
    expect run_command("lab {each(trace_gauge, "refresh recall")}")
      == refused("no calibration names the instrument gauge")
    shown = run_command("lab show recall")
    expect shown.exit_code == 4 and shown.stdout.ends_with(saved)
  })
}

test "a name belongs to one fault, until it's forgotten" with scenarios {
  with_saved_trace(() => {
    (fault, warnings) =
      each<(Text, Text)>(("mic --since 2026-02-01", mic_warning), ("gauge --since 2026-02-02", ""))
    another = "trace {fault} --save recall"
    expect run_command("lab {another}") == refused("the saved trace recall is of a different fault")
    expect lab("forget recall") == ""
    expect run_command("lab {each("show", "refresh", "forget")} recall")
      == refused("there's no saved trace named recall")
    _ = lab(another, warnings)
  })
}
