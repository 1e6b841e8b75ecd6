// Making a store, entering calibrations and listing them.
import server/scenarios { CommandResult, run_command, write_file }
import ./helpers { lab, new_reference, refused }
import ./samples { add_earlier, import_more, more_rows, with_lab }

test "a store isn't made among other files" with scenarios {
  with_lab(() => {
    write_file("papers/letter", "")
    expect run_command("papers init")
      == refused("that folder has other files in it, and a new store needs an empty one")
  })
}

test "a mistyped store isn't made" with scenarios {
  with_lab(() => {
    expect run_command("lbb {each("list", add_earlier)}")
      == refused("there's no store in that folder. The command init makes one")
  })
}

test "calibrations are listed by their times, and each is stored once" with scenarios {
  with_lab(() => {
    expect run_command("lab {add_earlier}")
      == CommandResult { stdout: "Stored 1 calibration.\n", stderr: new_reference("NPL", "C0") }
    expect lab(add_earlier) == "Stored 0 calibrations, and skipped 1 repeat.\n"
    expect run_command("lab add C1 --instrument mic --reference NPL --at 2026-03-10")
      == refused("certificate C1 already records a different calibration")
    expect lab("list") == """
      certificate,at,instrument,reference
      C0,2026-01-05T08:30:00Z,gauge,NPL
      C1,2026-03-10,mic,gauge

      """
  })
}

test "what's imported is listed, and a list can be imported" with scenarios {
  with_lab(() => {
    import_more()
    listed = lab("list")
    expect listed == more_rows.replace("C3,", "C1,2026-03-10,mic,gauge\nC3,")
    expect run_command("lab import -", input: listed)
      == CommandResult { stdout: "Stored 0 calibrations, and skipped 4 repeats.\n" }
  })
}

test "columns can come in any order, among others" with scenarios {
  with_lab(() => {
    write_file("in.csv", "reference,by,at,certificate,instrument\r\nmic,Ann,2026-06-01,C9,jig\r\n")
    _ = lab("import in.csv")
    expect lab("list").ends_with("\nC9,2026-06-01,jig,mic\n")
  })
}

test "a spreadsheet's export is imported, even if its other columns share a name" with scenarios {
  with_lab(() => {
    write_file("in.csv", concat([
      "\u{feff}certificate,at,signed,instrument,reference,signed,notes\r\n",
      "C9,2026-06-01T09:30:00+02:00,Zoë,\"6\"\" jig\",mic,Ann,\"worn,\nbut usable\"\r\n",
    ]))
    expect lab("import in.csv") == "Stored 1 calibration.\n"
    expect lab("list").ends_with("\nC9,2026-06-01T07:30:00Z,\"6\"\" jig\",mic\n")
  })
}

test "one bad row stops a whole import" with scenarios {
  with_lab(() => {
    before = lab("list")
    row = each(
      ",2026-06-01,jig,mic",
      "C5,2026-06-01,jig ,mic",
      "C5,2026-13-01,jig,mic",
      "C5,2026-06-01,jig,",
      "C5,2026-06-01,jig",
      "C5,\"2026",
    )
    outcome = run_command("lab import -", input: more_rows + row)
    expect outcome.exit_code == 1 and outcome.stderr.contains("line 5")
    expect lab("list") == before
  })
}

test "a file with no header isn't imported" with scenarios {
  with_lab(() => {
    expect run_command("lab import -", input: each("", "C2,2026-03-01,jig,mic\n"))
      == refused("that file can't be imported: its first line has no column named certificate")
  })
}

test "a file that isn't UTF-8 isn't imported" with scenarios {
  with_lab(() => {
    expect run_command("lab import -", input: concat([more_rows, [u8(0xe9)]]))
      == refused("that file can't be imported: it isn't UTF-8")
  })
}
