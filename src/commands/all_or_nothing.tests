// Commands that run at once, are cut short or fill the disk.
import io
import server/scenarios {
  CommandResult, check_all_or_nothing, check_concurrent, main_host, run_command, write_file,
}
import ../main { with_machine }
import ../manifest
import ../rows
import ./helpers { lab, recall_marked, signed }
import ./samples { add_backdated, add_earlier, gauge_report, mic_warning, with_saved_trace }

// Every command that writes, and some that read.
table Sample | arguments: Str {
  init       | "lab init"
  add        | "lab add C6 --instrument jig --reference mic --at 2026-03-11"
  clash      | "lab add C6 --instrument mic --reference NPL --at 2026-03-12"
  batch      | "lab import late.csv"
  correct    | "lab correct C1 --instrument jig --by QA --reason Mistyped --on 2026-06-02"
  withdraw   | "lab withdraw C1 --by QA --reason Undone --on 2026-06-02"
  reinstate  | "lab reinstate C3 --by QA --reason Found --on 2026-06-02"
  save       | "lab trace mic --since 2026-01-01 --save other"
  refresh    | "lab refresh recall"
  forget     | "lab forget recall"
  list       | "lab list"
  show       | "lab show recall"
  check      | "lab check"
}

const late_rows = "{rows.header}C7,2026-02-02,scale,gauge\nC8,2026-02-03,jig,scale\n"

const reads: List<Text> = [
  "lab list", "lab changes", "lab traces", "lab show recall", "lab show other", "lab check",
]

test "two commands at once act as if one ran after the other" (first: Sample, second: Sample)
    with scenarios {
  with_saved_trace(() => {
    write_file("late.csv", late_rows)
    check_concurrent(first.arguments, second.arguments, reads)
  })
}

test "a calibration can't slip past a trace that's being saved" with scenarios {
  with_saved_trace(() => check_concurrent(Sample.save.arguments, Sample.add.arguments, reads))
}

// Runs a scene in which C3 is withdrawn, which 5.record says, and the saved trace is current.
fn with_record(scene: fn()) {
  with_saved_trace(() => {
    _ = lab("withdraw C3 {signed}")
    _ = lab("refresh recall")
    scene()
  })
}

test "a change can't slip past another, an entry of its row or a trace that's being saved"
    with scenarios {
  with_record(() => {
    (first, second) = each(
      (Sample.correct.arguments, Sample.withdraw.arguments),
      (Sample.reinstate.arguments, "lab import more.csv"),
      (Sample.save.arguments, Sample.reinstate.arguments),
      ("lab changes C1", Sample.correct.arguments),
      (Sample.list.arguments, Sample.withdraw.arguments),
    )

    check_concurrent(first, second, reads)
  })
}

// Runs a scene in which withdrawing C3 has marked the saved trace, which 5.record says. After an
// entry, undoing that has to trace again.
fn with_slip(scene: fn()) {
  with_saved_trace(() => {
    expect lab("withdraw C3 {signed}") == "Withdrew C3.\n{recall_marked}"
    if each(false, true) { _ = lab(add_earlier) }
    scene()
  })
}

test "nothing can slip past a mark that's coming off" with scenarios {
  with_slip(() => {
    other = each(Sample.add, Sample.withdraw, Sample.reinstate, Sample.refresh, Sample.show)
    check_concurrent(Sample.reinstate.arguments, other.arguments, reads)
  })
}

test "whatever fails, a store is made or can still be" with scenarios {
  with_machine(() => check_all_or_nothing("lab init", reads: reads))
}

test "whatever fails, calibrations and their marks are all stored or none is" with scenarios {
  with_saved_trace(() => {
    write_file("late.csv", late_rows)
    check_all_or_nothing(each(Sample.add, Sample.batch).arguments, reads: reads)
  })
}

test "whatever fails, the first change starts the record or isn't made" with scenarios {
  with_saved_trace(() => check_all_or_nothing(Sample.withdraw.arguments, reads: reads))
}

test "whatever fails, a change, its record and its marks are all stored or none is" with scenarios {
  with_record(() => {
    // As with a trace, the old record's file may be left for the next write to remove.
    command = each(Sample.correct, Sample.withdraw, Sample.reinstate).arguments
    check_all_or_nothing(command, reads: reads, ignored_files: ["lab/5.record"])
  })
}

test "whatever fails, a mark comes off together with the change that undoes it" with scenarios {
  with_slip(() => {
    check_all_or_nothing(Sample.reinstate.arguments, reads: reads, ignored_files: ["lab/5.record"])
  })
}

test "whatever fails, a saved trace is the old one or the new one" with scenarios {
  with_saved_trace(() => {
    _ = lab(add_backdated)

    // If the old trace's file can't be removed, the command warns, and leaves it for the next
    // write.
    command = each(Sample.save, Sample.refresh, Sample.forget).arguments
    check_all_or_nothing(command, reads: reads, ignored_files: ["lab/4.trace"])
  })
}

fn set_free_bytes(count: Int) {
  main_host().edit_disk(disk => { disk.free_bytes = count })
}

test "an import that doesn't fit leaves room for a write that does" with scenarios {
  with_saved_trace(() => {
    set_free_bytes(2000)
    many = List.filled_by(100, n => "D{n},2026-01-01,jig,NPL\n").join("")
    expect run_command("lab import -", input: "{rows.header}{many}")
      == CommandResult { exit_code: 3, stderr: "caltrace: lab/5.segment: the disk is full\n" }
    expect lab("refresh recall") == gauge_report
    expect lab("forget recall") == ""
  })
}

// The files in the store's folder that its manifest doesn't name.
fn spare_files() -> List<Text> {
  current = manifest.load(io.Folder.open_to_read("lab"))
  named = current.segments.map(each => copy each.file) + current.traces.map(each => copy each.file)
  io.list_names("lab")
    .filter(name => name != "manifest" and not named.has(name) and current.record?.file != name)
}

test "wherever the disk fills up, a command keeps only the files that the store uses"
    with scenarios {
  with_saved_trace(() => {
    write_file("late.csv", late_rows)
    command = each(
      Sample.add, Sample.batch, Sample.correct, Sample.save, Sample.refresh, Sample.forget,
    ).arguments

    warnings: Str = if command == Sample.save.arguments { mic_warning } else { "" }

    // Each try has a little more room, until there's enough for the write and its merge.
    var room = 0
    loop {
      set_free_bytes(room)
      outcome = run_command(command)
      expect spare_files() == []
      if outcome.exit_code == 0 and outcome.stderr == warnings { break }
      expect outcome.stderr.ends_with("the disk is full\n")
      room += 50
    }
  })
}
