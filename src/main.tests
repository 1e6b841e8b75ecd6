// The tests here and in commands/ run the real main on a simulated machine. That folder has a file
// for each subject.
import codec
import server/scenarios {
  CommandResult, check_all_or_nothing, check_concurrent, main_host, run_command, write_file,
}
import ./commands/helpers { lab, new_reference, no_damage, recall_marked, recall_unmarked, signed }
import ./commands/samples {
  add_backdated, add_earlier, gauge_report, mic_warning, trace_gauge, with_saved_trace,
}

// Runs a scene on a machine that has the program, and no store yet.
pub fn with_machine(scene: fn()) { scenarios.run(main, autostart: false, scene) }

// Every command that writes, and some that read.
table Sample | arguments: Str {
  init       | "lab init"
  add        | "lab add C6 --instrument jig --reference mic --at 2026-03-11"
  clash      | "lab add C6 --instrument mic --reference NPL --at 2026-03-12"
  batch      | "lab import late.csv"
  correct    | "lab correct C1 --instrument jig --by QA --reason Mistyped --on 2026-06-02"
  withdraw   | "lab withdraw C1 --by QA --reason Undone --on 2026-06-02"
  reinstate  | "lab reinstate C3 --by QA --reason Found --on 2026-06-02"
  save       | "lab trace mic --since 2026-01-01 --save other"
  refresh    | "lab refresh recall"
  forget     | "lab forget recall"
  list       | "lab list"
  show       | "lab show recall"
  check      | "lab check"
}

const late_rows = "{rows.header}C7,2026-02-02,scale,gauge\nC8,2026-02-03,jig,scale\n"

const reads: List<Text> = [
  "lab list", "lab changes", "lab traces", "lab show recall", "lab show other", "lab check",
]

test "two commands at once act as if one ran after the other" (first: Sample, second: Sample)
    with scenarios {
  with_saved_trace(() => {
    write_file("late.csv", late_rows)
    check_concurrent(first.arguments, second.arguments, reads)
  })
}

test "a calibration can't slip past a trace that's being saved" with scenarios {
  with_saved_trace(() => check_concurrent(Sample.save.arguments, Sample.add.arguments, reads))
}

// Runs a scene in which C3 is withdrawn, which 5.record says, and the saved trace is current.
fn with_record(scene: fn()) {
  with_saved_trace(() => {
    _ = lab("withdraw C3 {signed}")
    _ = lab("refresh recall")
    scene()
  })
}

test "a change can't slip past another, an entry of its row or a trace that's being saved"
    with scenarios {
  with_record(() => {
    (first, second) = each(
      (Sample.correct.arguments, Sample.withdraw.arguments),
      (Sample.reinstate.arguments, "lab import more.csv"),
      (Sample.save.arguments, Sample.reinstate.arguments),
      ("lab changes C1", Sample.correct.arguments),
      (Sample.list.arguments, Sample.withdraw.arguments),
    )

    check_concurrent(first, second, reads)
  })
}

test "whatever fails, a change, its record and its marks are all stored or none is" with scenarios {
  with_record(() => {
    // As with a trace, the old record's file may be left for the next write to remove.
    command = each(Sample.correct, Sample.withdraw, Sample.reinstate).arguments
    check_all_or_nothing(command, reads: reads, ignored_files: ["lab/5.record"])
  })
}

// Runs a scene in which withdrawing C3 has marked the saved trace, which 5.record says. After an
// entry, undoing that has to trace again.
fn with_slip(scene: fn()) {
  with_saved_trace(() => {
    expect lab("withdraw C3 {signed}") == "Withdrew C3.\n{recall_marked}"
    if each(false, true) { _ = lab(add_earlier) }
    scene()
  })
}

test "whatever fails, a mark comes off together with the change that undoes it" with scenarios {
  with_slip(() => {
    check_all_or_nothing(Sample.reinstate.arguments, reads: reads, ignored_files: ["lab/5.record"])
  })
}

test "nothing can slip past a mark that's coming off" with scenarios {
  with_slip(() => {
    other = each(Sample.add, Sample.withdraw, Sample.reinstate, Sample.refresh, Sample.show)
    check_concurrent(Sample.reinstate.arguments, other.arguments, reads)
  })
}

test "whatever fails, the first change starts the record or isn't made" with scenarios {
  with_saved_trace(() => check_all_or_nothing(Sample.withdraw.arguments, reads: reads))
}

test "whatever fails, a store is made or can still be" with scenarios {
  with_machine(() => check_all_or_nothing("lab init", reads: reads))
}

test "whatever fails, calibrations and their marks are all stored or none is" with scenarios {
  with_saved_trace(() => {
    write_file("late.csv", late_rows)
    check_all_or_nothing(each(Sample.add, Sample.batch).arguments, reads: reads)
  })
}

test "whatever fails, a saved trace is the old one or the new one" with scenarios {
  with_saved_trace(() => {
    _ = lab(add_backdated)

    // If the old trace's file can't be removed, the command warns, and leaves it for the next
    // write.
    command = each(Sample.save, Sample.refresh, Sample.forget).arguments
    check_all_or_nothing(command, reads: reads, ignored_files: ["lab/4.trace"])
  })
}

fn set_free_bytes(count: Int) {
  main_host().edit_disk(disk => { disk.free_bytes = count })
}

test "an import that doesn't fit leaves room for a write that does" with scenarios {
  with_saved_trace(() => {
    set_free_bytes(2000)
    many = List.filled_by(100, n => "D{n},2026-01-01,jig,NPL\n").join("")
    expect run_command("lab import -", input: "{rows.header}{many}")
      == CommandResult { exit_code: 3, stderr: "caltrace: lab/5.segment: the disk is full\n" }
    expect lab("refresh recall") == gauge_report
    expect lab("forget recall") == ""
  })
}

// The files in the store's folder that its manifest doesn't name.
fn spare_files() -> List<Text> {
  current = manifest.load(io.Folder.open_to_read("lab"))
  named = current.segments.map(each => copy each.file) + current.traces.map(each => copy each.file)
  io.list_names("lab")
    .filter(name => name != "manifest" and not named.has(name) and current.record?.file != name)
}

test "wherever the disk fills up, a command keeps only the files that the store uses"
    with scenarios {
  with_saved_trace(() => {
    write_file("late.csv", late_rows)
    command = each(
      Sample.add, Sample.batch, Sample.correct, Sample.save, Sample.refresh, Sample.forget,
    ).arguments

    warnings: Str = if command == Sample.save.arguments { mic_warning } else { "" }

    // Each try has a little more room, until there's enough for the write and its merge.
    var room = 0
    loop {
      set_free_bytes(room)
      outcome = run_command(command)
      expect spare_files() == []
      if outcome.exit_code == 0 and outcome.stderr == warnings { break }
      expect outcome.stderr.ends_with("the disk is full\n")
      room += 50
    }
  })
}

// The files that the build before changes wrote for C1 and a saved trace of its gauge, in base64.
const old_store: List<(Text, Text)> = [
  (
    "lab/manifest",
    """
      Y2FsdHJhY2Ugc3RvcmUgMQptpGkKg0hs7oEn2gKhAl97qf2kBG5W/27AkEXkg61Ch6v8+gAbif969xgfAIScJ61CV2Eb
      qUJDMR4AwFUzoEwGQ21pY0VnYXVnZQGDrUKHq/z6GB8bif969xgfAIScJ61CV2EbqUJDMR4AwFUzoEwGQ21pY0VnYXVn
      ZQGDrUKHq/z6GD4bif969xgfAIScJ61CV2EbqUJDMR4AwFUzoEwGQ21pY0VnYXVnZQGDrUKHq/z6GF0bif969xgfAISc
      J61CV2EbqUJDMR4AwFUzoEwGQ21pY0VnYXVnZQFJMS5zZWdtZW50oQeODt8weEwFVCRz6d+p/YOtQoer/PoAG8it6A8Y
      LUZyZWNhbGyCqxxXYR4A4DTjt0kGRWdhdWdlAYOtQoer/PoYLRvgRWPiGCrgRzIudHJhY2U=
      """,
  ),
  (
    "lab/1.segment",
    """
      oQScJ61CV2EbqUJDMR4AwFUzoEwGQ21pY0VnYXVnZaEEnCetQldhG6lCQzEeAMBVM6BMBkNtaWNFZ2F1Z2WhBJwnrUJX
      YRupQkMxHgDAVTOgTAZDbWljRWdhdWdloQScJ61CV2EbqUJDMR4AwFUzoEwGQ21pY0VnYXVnZQ==
      """,
  ),
  (
    "lab/2.trace",
    """
      ogSOGldh9GGKnsB4TEVnYXVnZR4A4DTjt0kG4MGyCwBDbWljHgDAVTOgTAbgoQOOGs3eeu3AeEwAhJwnrUJXYRupQkMx
      HgDAVTOgTAZDbWljRWdhdWdl
      """,
  ),
]

fn write_encoded(files: [(Text, Text)]) {
  for (file, text) in files {
    write_file(file, codec.from_base64(text) else panic("that's base64"))
  }
}

test "a store from before there was a record opens, and can be changed" with scenarios {
  with_machine(() => {
    write_encoded(old_store)
    expect lab("check") == no_damage
    expect lab("list") == "{rows.header}C1,2026-03-10,mic,gauge\n"
    expect lab("changes") == rows.changes_header
    expect lab("show recall") == "The saved trace recall is current.\n{lab(trace_gauge)}"
    expect lab("correct C1 --at 2026-01-01 {signed}")
      == "Corrected C1.\nThe saved trace recall is now out of date.\n"
    expect lab("list") == "{rows.header}C1,2026-01-01,mic,gauge\n"
  })
}

// What the build before undoing wrote in that store, when C1 was corrected to 2026-01-01.
const old_mark: List<(Text, Text)> = [
  (
    "lab/manifest",
    """
      Y2FsdHJhY2Ugc3RvcmUgMQpp+0RFhPwBSGzugSfag2PsufOp/YOtQoer/PoAG/HmcS8YYII2Ax2ggl97qf2kBG5W/27A
      kEXkg61Ch6v8+hjcG2lU6XYYHwCEnCetQldhG6lCQzEeAEAgRkhHBkNtaWNFZ2F1Z2UBg61Ch6v8+hj7G2lU6XYYHwCE
      nCetQldhG6lCQzEeAEAgRkhHBkNtaWNFZ2F1Z2UBg61Ch6v8+hkaARtpVOl2GB8AhJwnrUJXYRupQkMxHgBAIEZIRwZD
      bWljRWdhdWdlAYOtQoer/PoZOQEbaVTpdhgfAIScJ61CV2EbqUJDMR4AQCBGSEcGQ21pY0VnYXVnZQFIMy5yZWNvcmSC
      X3up/aQEblb/bsCQReSDrUKHq/z6GGAbif969xgfAIScJ61CV2EbqUJDMR4AwFUzoEwGQ21pY0VnYXVnZQGDrUKHq/z6
      GH8bif969xgfAIScJ61CV2EbqUJDMR4AwFUzoEwGQ21pY0VnYXVnZQGDrUKHq/z6GJ4bif969xgfAIScJ61CV2EbqUJD
      MR4AwFUzoEwGQ21pY0VnYXVnZQGDrUKHq/z6GL0bif969xgfAIScJ61CV2EbqUJDMR4AwFUzoEwGQ21pY0VnYXVnZQFI
      My5yZWNvcmRIMy5yZWNvcmQDoQJfe6n9pARuVv9uwJBF5IOtQoer/PoAG4n/evcYHwCEnCetQldhG6lCQzEeAMBVM6BM
      BkNtaWNFZ2F1Z2UBg61Ch6v8+hgfG4n/evcYHwCEnCetQldhG6lCQzEeAMBVM6BMBkNtaWNFZ2F1Z2UBg61Ch6v8+hg+
      G4n/evcYHwCEnCetQldhG6lCQzEeAMBVM6BMBkNtaWNFZ2F1Z2UBg61Ch6v8+hhdG4n/evcYHwCEnCetQldhG6lCQzEe
      AMBVM6BMBkNtaWNFZ2F1Z2UBSTEuc2VnbWVudKEHjg7fMHhMBVQkc+nfqf2DrUKHq/z6ABvIregPGC1GcmVjYWxsgqsc
      V2EeAOA047dJBkVnYXVnZQGDrUKHq/z6GC0b4EVj4hgqQkMxRzIudHJhY2U=
      """,
  ),
  (
    "lab/3.record",
    """
      oQLGNjrjg+ROv5i6ph4AQAH+OVMGQlFBSE1pc3R5cGVkwhKPhJwnrUJXYRupQkMxHgDAVTOgTAZDbWljRWdhdWdlhJwn
      rUJXYRupQkMxHgBAIEZIRwZDbWljRWdhdWdloQScJ61CV2EbqUJDMR4AwFUzoEwGQ21pY0VnYXVnZaEEnCetQldhG6lC
      QzEeAMBVM6BMBkNtaWNFZ2F1Z2WhBJwnrUJXYRupQkMxHgDAVTOgTAZDbWljRWdhdWdloQScJ61CV2EbqUJDMR4AwFUz
      oEwGQ21pY0VnYXVnZaEEnCetQldhG6lCQzEeAEAgRkhHBkNtaWNFZ2F1Z2WhBJwnrUJXYRupQkMxHgBAIEZIRwZDbWlj
      RWdhdWdloQScJ61CV2EbqUJDMR4AQCBGSEcGQ21pY0VnYXVnZaEEnCetQldhG6lCQzEeAEAgRkhHBkNtaWNFZ2F1Z2U=
      """,
  ),
]

test "a mark from before marks could be undone stays until its trace is refreshed" with scenarios {
  with_machine(() => {
    write_encoded(old_store + old_mark)
    expect lab("check") == no_damage
    expect lab("withdraw C1 {signed}") == "Withdrew C1.\n"
    expect run_command("lab reinstate C1 {signed}").stdout == "Reinstated C1.\n"
    expect lab("correct C1 --at 2026-03-10 {signed}") == "Corrected C1.\n"
    expect run_command("lab show recall").exit_code == 4

    _ = lab("refresh recall")
    expect lab("correct C1 --at 2026-01-01 {signed}") == "Corrected C1.\n{recall_marked}"
    expect lab("correct C1 --at 2026-03-10 {signed}") == "Corrected C1.\n{recall_unmarked}"
  })
}

const worn_rows = """
  reference,notes,at,certificate,instrument
  gauge,,2026-03-10T09:30:00+01:00,C1,mic
  mic,"worn, but usable",2026-04-02,C2,"caliper, steel"
  NPL,,2026-05-01,C3,gauge
  mic,,2026-03-01,C4,jig

  """

const worn_report = """
  Fault: gauge was wrong from 2026-02-01.

  Suspect periods: 3
    instrument      from                  until          cleared by  chain
    gauge           2026-02-01            2026-05-01     C3          gauge
    mic             2026-03-10T08:30:00Z  still suspect  -           gauge > mic (C1)
    caliper, steel  2026-04-02            still suspect  -           gauge > mic (C1) > caliper, steel (C2)

  Affected certificates: 2
    certificate  at                    instrument      reference  chain
    C1           2026-03-10T08:30:00Z  mic             gauge      gauge > mic (C1)
    C2           2026-04-02            caliper, steel  mic        gauge > mic (C1) > caliper, steel (C2)

  """

test "an export is imported and traced, and a slip is made and undone" with scenarios {
  with_machine(() => {
    write_file("export.csv", worn_rows)
    expect lab("init") == ""
    expect lab("import export.csv", new_reference("NPL", "C3")) == "Stored 4 calibrations.\n"
    plan = "Strategy: probe, as asked. Calibrations since the fault: 4.\n"
    expect lab("{trace_gauge} --save recall --strategy probe --explain", plan) == worn_report

    expect lab("withdraw C2 --by QA --on 2026-06-02 --reason 'Booked but never done'")
      == "Withdrew C2.\n{recall_marked}"
    state = "out of date, as certificate C2 could alter it"
    expect run_command("lab show recall")
      == CommandResult { exit_code: 4, stdout: "The saved trace recall is {state}.\n{worn_report}" }

    expect lab("reinstate C2 --by QA --on 2026-06-02 --reason 'Worksheet found'")
      == "Reinstated C2.\n{recall_unmarked}"
    expect lab("traces") == """
      name    instrument  since       affected  state
      recall  gauge       2026-02-01  2         current

      """
    expect lab("list") == """
      certificate,at,instrument,reference
      C4,2026-03-01,jig,mic
      C1,2026-03-10T08:30:00Z,mic,gauge
      C2,2026-04-02,"caliper, steel",mic
      C3,2026-05-01,gauge,NPL

      """
  })
}
