// The stores, commands and reports that the tests of several subjects start from.
import server/scenarios { CommandResult, run_command, write_file }
import ../rows
import ./helpers { lab, later_use_warning, new_reference, with_rows }

pub const more_rows = """
  certificate,at,instrument,reference
  C2,2026-03-01,jig,mic
  C3,2026-04-02T10:15:00.5Z,"6"" caliper, steel",mic
  C4,2026-05-01,gauge,NPL

  """

// Runs a scene with a store in which a micrometer has been calibrated from a gauge.
pub fn with_lab(scene: fn()) {
  with_rows("{rows.header}C1,2026-03-10,mic,gauge\n", new_reference("gauge", "C1"), () => {
    write_file("more.csv", more_rows)
    scene()
  })
}

pub const add_earlier = "add C0 --instrument gauge --reference NPL --at 2026-01-05T09:30:00+01:00"

pub fn import_more() {
  expect run_command("lab import more.csv")
    == CommandResult { stdout: "Stored 3 calibrations.\n", stderr: new_reference("NPL", "C4") }
}

pub const trace_gauge = "trace gauge --since 2026-02-01"

// The jig isn't here, since it was calibrated from the micrometer before that went wrong.
pub const gauge_report = """
  Fault: gauge was wrong from 2026-02-01.

  Suspect periods: 3
    instrument         from                    until          cleared by  chain
    gauge              2026-02-01              2026-05-01     C4          gauge
    mic                2026-03-10              still suspect  -           gauge > mic (C1)
    6" caliper, steel  2026-04-02T10:15:00.5Z  still suspect  -           gauge > mic (C1) > 6" caliper, steel (C3)

  Affected certificates: 2
    certificate  at                      instrument         reference  chain
    C1           2026-03-10              mic                gauge      gauge > mic (C1)
    C3           2026-04-02T10:15:00.5Z  6" caliper, steel  mic        gauge > mic (C1) > 6" caliper, steel (C3)

  """

pub const mass_rows = """
  certificate,at,instrument,reference
  S0,2026-01-03,mass,mass
  C1,2026-01-05,balance,mass
  S1,2026-01-06,balance,balance
  S2,2026-01-07,balance,balance
  C2,2026-01-08,pipette,balance
  S3,2026-01-09,pipette,pipette
  C3,2026-01-10,flask,pipette
  C4,2026-01-11,burette,flask
  C5,2026-02-01,mass,NPL
  C6,2026-02-02,balance,mass

  """

pub const mass_warning = later_use_warning("C5", "C6", "2026-02-01", "mass")

// Runs a scene with a store in which a mass, a balance and a pipette have all had self-checks.
pub fn with_self_checks(scene: fn()) { with_rows(mass_rows, new_reference("NPL", "C5"), scene) }

pub const cautious_rows = """
  certificate,at,instrument,reference
  C1,2026-01-15,gauge,NPL
  C2,2026-03-10,mic,gauge
  D1,2026-03-10T08:00:00Z,block,NPL
  D2,2026-03-10,scale,block
  D3,2026-04-01,jig,block

  """

// Runs a scene in which the trace of `gauge_report` has been saved.
pub fn with_saved_trace(scene: fn()) {
  with_lab(() => {
    import_more()
    expect lab("{trace_gauge} --save recall") == gauge_report
    scene()
  })
}

pub const mic_warning = later_use_warning("C1", "C3", "2026-03-10", "mic")
pub const add_backdated = "add C5 --instrument scale --reference gauge --at 2026-02-15"

pub const export_rows = """
  certificate,at,instrument,reference
  C1,2026-03-10,mic,gauge
  C2,2026-03-20,mic,NPL
  C3,2026-04-02,caliper,mic
  C4,2026-03-15,jig,Mic
  C5,2026-05-01,gauge,NPL

  """

pub const short_recall = """
  Fault: gauge was wrong from 2026-02-01.

  Suspect periods: 2
    instrument  from        until       cleared by  chain
    gauge       2026-02-01  2026-05-01  C5          gauge
    mic         2026-03-10  2026-03-20  C2          gauge > mic (C1)

  Affected certificates: 1
    certificate  at          instrument  reference  chain
    C1           2026-03-10  mic         gauge      gauge > mic (C1)

  """

// Runs a scene in which two mistakes had cut a saved trace short, and have been put right.
pub fn with_changes(scene: fn()) {
  with_rows(export_rows, new_reference("NPL", "C2") + new_reference("Mic", "C4"), () => {
    expect lab("{trace_gauge} --save recall") == short_recall
    expect lab(
      "correct C4 --reference mic --by QA --on 2026-06-02 --reason 'Mistyped, see worksheet'"
    ) == "Corrected C4.\nThe saved trace recall is now out of date.\n"
    expect lab("withdraw C2 --by QA --on 2026-06-01T09:30:00Z --reason 'Booked but never done'")
      == "Withdrew C2.\n"
    scene()
  })
}

pub const first_changes = """
  change,on,by,action,certificate,at,instrument,reference,was_at,was_instrument,was_reference,reason
  1,2026-06-02,QA,correct,C4,2026-03-15,jig,mic,2026-03-15,jig,Mic,"Mistyped, see worksheet"
  2,2026-06-01T09:30:00Z,QA,withdraw,C2,,,,2026-03-20,mic,NPL,Booked but never done

  """
