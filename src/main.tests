// These tests run the real main on a simulated machine.
import server/scenarios {
  CommandResult, check_all_or_nothing, check_concurrent, read_file_bytes, run_command, write_file,
}

// Runs a command on the store, which has to succeed quietly, and returns what it printed.
fn lab(arguments: Str) -> Text {
  outcome = run_command("lab {arguments}")
  expect outcome == CommandResult { stdout: outcome.stdout }
  outcome.stdout
}

fn refused(message: Str) -> CommandResult {
  CommandResult { exit_code: 1, stderr: "caltrace: {message}\n" }
}

// Runs a scene with a store in which a micrometer has been calibrated from a gauge.
fn with_lab(scene: fn()) {
  scenarios.run(main, autostart: false, files: [("more.csv", more_rows)], () => {
    expect lab("init") == ""
    expect lab("add C1 --instrument mic --reference gauge --at 2026-03-10")
      == "Stored 1 calibration.\n"
    scene()
  })
}

const add_earlier = "add C0 --instrument gauge --reference NPL --at 2026-01-05T09:30:00+01:00"

test "calibrations are listed by their times, and each is stored once" with scenarios {
  with_lab(() => {
    _ = lab(add_earlier)
    expect lab(add_earlier) == "Stored 0 calibrations, and skipped 1 repeat.\n"
    expect run_command("lab add C1 --instrument mic --reference NPL --at 2026-03-10")
      == refused("certificate C1 already records a different calibration")
    expect lab("list") == """
      certificate,at,instrument,reference
      C0,2026-01-05T08:30:00Z,gauge,NPL
      C1,2026-03-10,mic,gauge

      """
  })
}

const more_rows = """
  certificate,at,instrument,reference
  C2,2026-03-01,jig,mic
  C3,2026-04-02T10:15:00.5Z,"6"" caliper, steel",mic
  C4,2026-05-01,gauge,NPL

  """

test "what's imported is listed, and a list can be imported" with scenarios {
  with_lab(() => {
    expect lab("import more.csv") == "Stored 3 calibrations.\n"
    listed = lab("list")
    expect listed == more_rows.replace("C3,", "C1,2026-03-10,mic,gauge\nC3,")
    expect run_command("lab import -", input: listed)
      == CommandResult { stdout: "Stored 0 calibrations, and skipped 4 repeats.\n" }
  })
}

test "columns can come in any order, among others" with scenarios {
  with_lab(() => {
    write_file("in.csv", "reference,by,at,certificate,instrument\r\nmic,Ann,2026-06-01,C9,jig\r\n")
    _ = lab("import in.csv")
    expect lab("list").ends_with("\nC9,2026-06-01,jig,mic\n")
  })
}

test "one bad row stops a whole import" with scenarios {
  with_lab(() => {
    before = lab("list")
    row = each("C5,2026-13-01,jig,mic", "C5,2026-06-01,jig,", "C5,2026-06-01,jig", "C5,\"2026")
    outcome = run_command("lab import -", input: more_rows + row)
    expect outcome.exit_code == 1 and outcome.stderr.contains("line 5")
    expect lab("list") == before
  })
}

const trace_gauge = "trace gauge --since 2026-02-01"

// The jig isn't here, since it was calibrated from the micrometer before that went wrong.
const gauge_report = """
  Fault: gauge was wrong from 2026-02-01.

  Suspect periods: 3
    instrument         from                    until          cleared by  chain
    gauge              2026-02-01              2026-05-01     C4          gauge
    mic                2026-03-10              still suspect  -           gauge > mic (C1)
    6" caliper, steel  2026-04-02T10:15:00.5Z  still suspect  -           gauge > mic (C1) > 6" caliper, steel (C3)

  Affected certificates: 2
    certificate  at                      instrument         reference  chain
    C1           2026-03-10              mic                gauge      gauge > mic (C1)
    C3           2026-04-02T10:15:00.5Z  6" caliper, steel  mic        gauge > mic (C1) > 6" caliper, steel (C3)

  """

test "a trace has the periods and the certificates, each with its chain" with scenarios {
  with_lab(() => {
    _ = lab("import more.csv")
    expect lab(trace_gauge) == gauge_report
    expect lab("trace jig --since 2026-02-01").ends_with("jig\n\nAffected certificates: 0\n")
  })
}

test "either strategy gives that report, and says so if asked" with scenarios {
  with_lab(() => {
    _ = lab("import more.csv")
    (option, choice) = each(
      ("", "sweep, since it would take more than 0 probes"),
      ("--strategy sweep", "sweep, as asked"),
      ("--strategy probe", "probe, as asked"),
    )

    stderr = "Strategy: {choice}. Calibrations since the fault: 4.\n"
    expect run_command("lab {trace_gauge} --explain {option}")
      == CommandResult { stdout: gauge_report, stderr }
  })
}

test "a chain is whole unless short ones are asked for" with scenarios {
  with_lab(() => {
    for n in 2..=4 {
      _ = lab("add C{n} --instrument mic --reference mic --at 2026-04-0{n}")
    }

    expect lab(trace_gauge).ends_with("  gauge > mic (C1) > mic (C2) > mic (C3) > mic (C4)\n")
    short = lab("{trace_gauge} --short-chains")
    expect short.contains("  gauge > mic (C1) > mic (C2) > mic (C3)\n")
    expect short.ends_with("  ... > mic (C2) > mic (C3) > mic (C4)\n")
  })
}

test "a mistyped instrument isn't given the all clear" with scenarios {
  with_lab(() => {
    expect run_command("lab trace Gauge --since 2026-02-01")
      == refused("no calibration names the instrument Gauge")
  })
}

test "a mistyped store isn't made" with scenarios {
  with_lab(() => {
    expect run_command("lbb {each("list", add_earlier)}")
      == refused("there's no store in that folder. The command init makes one")
  })
}

test "a bad name or time is a wrong command line" with scenarios {
  with_lab(() => {
    bad_name = run_command("lab add C2 --instrument 'mic ' --reference gauge --at 2026-03-10")
    expect bad_name.exit_code == 2 and bad_name.stderr.contains("--instrument: can't be empty")
    bad_time = run_command("lab add C2 --instrument mic --reference gauge --at 2026-02-30")
    expect bad_time.exit_code == 2 and bad_time.stderr.contains("--at must be a date")
  })
}

test "a damaged file is named" with scenarios {
  with_lab(() => {
    // A list is printed as it's read, so it can get as far as the damage.
    (file, stdout) = each(("lab/manifest", ""), ("lab/1.segment", rows.header))
    var contents = read_file_bytes(file) else panic("the store has that file")
    contents[20] ^= 1
    write_file(file, contents)
    expect run_command("lab list")
      == CommandResult { exit_code: 3, stdout, stderr: "caltrace: {file} is damaged\n" }
  })
}

// Every command that writes, and some that read.
table Sample | arguments: Str {
  init       | "lab init"
  add        | "lab add C2 --instrument jig --reference mic --at 2026-03-11"
  clash      | "lab add C2 --instrument mic --reference NPL --at 2026-03-12"
  list       | "lab list"
  batch      | "lab import more.csv"
}

const reads: List<Text> = ["lab list"]

test "two commands at once act as if one ran after the other" (first: Sample, second: Sample)
    with scenarios {
  with_lab(() => check_concurrent(first.arguments, second.arguments, reads))
}

test "whatever fails, a store is made or can still be" with scenarios {
  scenarios.run(main, autostart: false, () => check_all_or_nothing("lab init", reads: reads))
}

test "whatever fails, all of the calibrations are stored or none" with scenarios {
  with_lab(() => check_all_or_nothing(each(Sample.add, Sample.batch).arguments, reads: reads))
}
