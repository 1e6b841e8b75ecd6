// Command lines that are wrong, which exit with 2.
import server/scenarios { CommandResult, run_command }
import ./helpers { lab, signed }
import ./samples { trace_gauge, with_lab }

test "a bad name or time is a wrong command line" with scenarios {
  with_lab(() => {
    bad_name = run_command("lab add C2 --instrument 'mic ' --reference gauge --at 2026-03-10")
    expect bad_name.exit_code == 2 and bad_name.stderr.contains("--instrument: can't be empty")
    bad_time = run_command("lab add C2 --instrument mic --reference gauge --at 2026-02-30")
    expect bad_time.exit_code == 2 and bad_time.stderr.contains("--at must be a date")
  })
}

test "an option that's given twice is a wrong command line" with scenarios {
  with_lab(() => {
    before = lab("list")
    add = "add C2 --instrument mic --reference gauge --at 2026-03-11"
    (command, option, value) = each(
      (add, "--reference", "NPL"),
      (add, "--instrument", "jig"),
      (add, "--at", "2026-03-12"),
      (trace_gauge, "--since", "2026-04-01"),
      ("{trace_gauge} --save recall", "--save", "other"),
    )

    expect run_command("lab {command} {option} {value}")
      == CommandResult { exit_code: 2, stderr: "caltrace: {option} was given twice (see --help)\n" }
    expect lab("list") == before
  })
}

test "a change needs a name, a reason and something to correct" with scenarios {
  with_lab(() => {
    (command, problem) = each(
      ("correct C1 {signed}", "at least one of --instrument, --reference and --at"),
      ("correct C1 --at 2026-01-01 --reason Mistyped", "--by"),
      ("correct C1 --instrument '' {signed}", "--instrument: can't be empty"),
      ("withdraw C1 --by QA", "--reason"),
      ("withdraw C1 --by 'QA ' --reason Mistyped", "--by: can't be empty"),
      ("reinstate C1 --by QA --reason ''", "--reason: can't be empty"),
      ("withdraw C1 --by QA --reason Mistyped --on today", "--on must be a date"),
      ("withdraw C1 {signed} --by Ann", "--by was given twice"),
    )

    outcome = run_command("lab {command}")
    expect outcome.exit_code == 2 and outcome.stderr.contains(problem)
  })
}
