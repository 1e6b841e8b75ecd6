// The tests here and in commands/ run the real main on a simulated machine. That folder has a file
// for each subject.
import server/scenarios { CommandResult, run_command, write_file }
import ./commands/helpers { lab, new_reference, recall_marked, recall_unmarked }
import ./commands/samples { trace_gauge }

// Runs a scene on a machine that has the program, and no store yet.
pub fn with_machine(scene: fn()) { scenarios.run(main, autostart: false, scene) }

const worn_rows = """
  reference,notes,at,certificate,instrument
  gauge,,2026-03-10T09:30:00+01:00,C1,mic
  mic,"worn, but usable",2026-04-02,C2,"caliper, steel"
  NPL,,2026-05-01,C3,gauge
  mic,,2026-03-01,C4,jig

  """

const worn_report = """
  Fault: gauge was wrong from 2026-02-01.

  Suspect periods: 3
    instrument      from                  until          cleared by  chain
    gauge           2026-02-01            2026-05-01     C3          gauge
    mic             2026-03-10T08:30:00Z  still suspect  -           gauge > mic (C1)
    caliper, steel  2026-04-02            still suspect  -           gauge > mic (C1) > caliper, steel (C2)

  Affected certificates: 2
    certificate  at                    instrument      reference  chain
    C1           2026-03-10T08:30:00Z  mic             gauge      gauge > mic (C1)
    C2           2026-04-02            caliper, steel  mic        gauge > mic (C1) > caliper, steel (C2)

  """

test "an export is imported and traced, and a slip is made and undone" with scenarios {
  with_machine(() => {
    write_file("export.csv", worn_rows)
    expect lab("init") == ""
    expect lab("import export.csv", new_reference("NPL", "C3")) == "Stored 4 calibrations.\n"
    plan = "Strategy: probe, as asked. Calibrations since the fault: 4.\n"
    expect lab("{trace_gauge} --save recall --strategy probe --explain", plan) == worn_report

    expect lab("withdraw C2 --by QA --on 2026-06-02 --reason 'Booked but never done'")
      == "Withdrew C2.\n{recall_marked}"
    state = "out of date, as certificate C2 could alter it"
    expect run_command("lab show recall")
      == CommandResult { exit_code: 4, stdout: "The saved trace recall is {state}.\n{worn_report}" }

    expect lab("reinstate C2 --by QA --on 2026-06-02 --reason 'Worksheet found'")
      == "Reinstated C2.\n{recall_unmarked}"
    expect lab("traces") == """
      name    instrument  since       affected  state
      recall  gauge       2026-02-01  2         current

      """
    expect lab("list") == """
      certificate,at,instrument,reference
      C4,2026-03-01,jig,mic
      C1,2026-03-10T08:30:00Z,mic,gauge
      C2,2026-04-02,"caliper, steel",mic
      C3,2026-05-01,gauge,NPL

      """
  })
}
