// What the commands do when a file is damaged. check.tests has the command that looks for damage.
import io
import server/scenarios { CommandResult, run_command, write_file }
import ../rows
import ../segment { Order }
import ./helpers {
  contents_of, damage_index, flip_bit, found_damaged, lab, later_use_warning, new_reference,
  refused, signed, with_rows,
}
import ./samples {
  add_backdated, add_earlier, cautious_rows, first_changes, gauge_report, trace_gauge, with_changes,
  with_lab, with_saved_trace,
}

test "a damaged file is named" with scenarios {
  with_lab(() => {
    // A list is printed as it's read, so it can get as far as the damage.
    (file, stdout) = each(("manifest", ""), ("1.segment", rows.header))
    flip_bit(file, 20)
    expect run_command("lab list") == CommandResult { ..found_damaged([file]), stdout }
  })
}

test "a manifest from an older backup is reported, and what came after it is kept" with scenarios {
  with_saved_trace(() => {
    many = List.filled_by(20, n => "D{n},2026-01-01,jig,NPL\n").join("")
    expect run_command("lab import -", input: "{rows.header}{many}").exit_code == 0
    backup = contents_of("manifest")
    _ = lab(add_backdated)
    _ = lab(add_earlier)
    listed = lab("list")
    latest = contents_of("manifest")

    write_file("lab/manifest", backup)
    problem = "lab/9.segment is newer than the manifest, so restore a later one or move that file"
    expect run_command("lab {each("show recall", trace_gauge, "list", "forget recall", "init")}")
      == CommandResult { exit_code: 3, stderr: "caltrace: {problem}\n" }
    write_file("lab/manifest", latest)
    expect lab("list") == listed
  })
}

test "an entry isn't stored if damage hides whether its reference is new" with scenarios {
  with_lab(() => {
    before = lab("list")
    damage_index(each(Order.reference, Order.instrument))
    expect run_command("lab add C2 --instrument jig --reference mic --at 2026-03-11")
      == found_damaged(["1.segment"])
    expect lab("list") == before
  })
}

test "a change isn't made if damage hides whether its reference is new" with scenarios {
  with_lab(() => {
    before = lab("list")
    damage_index(each(Order.reference, Order.instrument))
    expect run_command("lab correct C1 --reference NPL {signed}") == found_damaged(["1.segment"])
    expect lab("list") == before
  })
}

test "a trace isn't printed or saved if damage hides whether it leaves out a use" with scenarios {
  // These put C2 on the last page of the index by reference, which a sweep has no other need of.
  early = List.filled_by(100, n => "E{n},2025-01-01,jig,gauge\n").join("")
  with_rows(cautious_rows + early, new_reference("NPL", "C1"), () => {
    sweep = "trace gauge --since 2026-01-01 --strategy sweep"
    _ = lab("{sweep} --save recall", later_use_warning("C1", "C2", "2026-01-15"))
    before = contents_of("manifest")

    // An index's last leaf comes just before its branches.
    damage_index(:reference, bytes_before: 1)
    expect run_command("lab {each<Text>(sweep, "{sweep} --save other", "refresh recall")}")
      == found_damaged(["1.segment"])
    expect contents_of("manifest") == before
  })
}

test "a name that's taken is refused after damage to the midnight warning, but before any other"
    with scenarios {
  with_lab(() => {
    _ = lab("{trace_gauge} --save recall")
    taken = refused("the saved trace recall is of a different fault")
    expect run_command("lab trace unknown --since 2026-03-10 --save recall") == taken
    damage_index(:reference)
    expect run_command("lab trace gauge --since 2026-03-10 --save recall") == taken
    expect run_command("lab trace gauge --since 2026-03-10T09:00:00Z --save recall")
      == found_damaged(["1.segment"])
    io.remove("lab/1.segment")
    expect run_command("lab trace gauge --since 2026-03-10 --save recall").exit_code == 3
  })
}

test "an entry that can't be merged is still stored, with a warning" with scenarios {
  with_lab(() => {
    // The first page is in the time index, which a merge reads and an entry doesn't.
    intact = contents_of("1.segment")
    flip_bit("1.segment", 20)
    expect run_command("lab {add_earlier}") == CommandResult {
      stdout: "Stored 1 calibration.\n",
      stderr: "caltrace: that's done, but the store couldn't be tidied: lab/1.segment is damaged\n"
        + new_reference("NPL", "C0"),
    }

    write_file("lab/1.segment", intact)
    expect lab(add_earlier) == "Stored 0 calibrations, and skipped 1 repeat.\n"
    expect lab("list").lines().size == 3
  })
}

test "a damaged trace holds up new calibrations only until it's refreshed" with scenarios {
  with_saved_trace(() => {
    write_file("lab/4.trace", "")
    problem =
      "the saved trace recall can't be read, so refresh it or forget it: lab/4.trace is damaged"
    expect run_command("lab {each("show recall", add_backdated)}")
      == CommandResult { exit_code: 3, stderr: "caltrace: {problem}\n" }
    expect lab("refresh recall") == gauge_report
    _ = lab(add_backdated)
  })
}

test "the record can be read when a segment is lost" with scenarios {
  with_changes(() => {
    io.remove("lab/1.segment")
    expect lab("changes") == first_changes
  })
}
