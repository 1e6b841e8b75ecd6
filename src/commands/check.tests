// The command that reads all of a store, and names each damaged file.
import io
import server/scenarios { CommandResult, main_host, run_command, write_file }
import ../main { with_machine }
import ../rows
import ./helpers {
  contents_of, flip_bit, found_damaged, lab, later_use_warning, new_reference, no_damage, signed,
  with_rows,
}
import ./samples { cautious_rows, trace_gauge }

test "a check finds damage that a list, the record and a trace all pass over" with scenarios {
  many = List.filled_by(1000, n => "C{n},2026-03-10,jig,gauge\n").join("")
  with_rows(rows.header + many, new_reference("gauge", "C0"), () => {
    expect lab("check") == no_damage
    flip_bit("1.segment", contents_of("1.segment").size - 10)
    for command in ["list", "changes", trace_gauge] { _ = lab(command) }
    expect run_command("lab check") == found_damaged(["1.segment"])
  })
}

test "a check names one damaged file, and then two" with scenarios {
  with_rows(cautious_rows, new_reference("NPL", "C1"), () => {
    warning = later_use_warning("C1", "C2", "2026-01-15")
    _ = lab("trace gauge --since 2026-01-01 --save recall", warning)
    _ = lab("refresh recall", warning)
    expect lab("check") == no_damage
    write_file("lab/1.segment", "damaged\n")
    expect run_command("lab check") == found_damaged(["1.segment"])
    write_file("lab/3.trace", "damaged\n")
    expect run_command("lab check") == found_damaged(["1.segment", "3.trace"])
  })
}

// There are two segments, a record with both halves of a patch, a current trace and one that's out
// of date.
const files_in_use: List<Text> = ["1.segment", "3.segment", "4.record", "5.trace", "2.trace"]

// Stores with names of the same length have files of the same names and sizes.
fn fill_store(store: Str, gauge: Str) {
  entry = List.filled_by(5, n => "C{n},2026-03-10,mic,{gauge}\n").join("")
  write_file("in.csv", rows.header + entry)
  for command in [
    "init",
    "import in.csv",
    "trace {gauge} --since 2026-01-01 --save stale",
    "add C5 --instrument jig --reference {gauge} --at 2026-04-01",
    "correct C0 --at 2026-03-11 {signed}",
    "trace {gauge} --since 2026-04-01 --save recall",
  ] {
    expect run_command("{store} {command}").exit_code == 0
  }
}

fn with_every_kind_of_file(scene: fn()) {
  with_machine(() => {
    fill_store("lab", "gauge")
    expect lab("check") == no_damage
    scene()
  })
}

test "a check names a file in which any one byte has changed" with scenarios {
  with_every_kind_of_file(() => {
    file = each(files_in_use)
    whole = contents_of(file)
    for position in 0..whole.size {
      flip_bit(file, position, bit: position % 8)
      expect run_command("lab check") == found_damaged([file])
      write_file("lab/{file}", whole)
    }
  })
}

type Harm = spare | flip(u16) | cut(u16) | lengthen(u8) | remove | swap_in_store | swap_with_other

test "a check names just the files that were harmed, in any way" (harms: [Harm; 5]) with scenarios {
  with_every_kind_of_file(() => {
    fill_store("other", "block")
    intact = files_in_use.map(file => contents_of(file))
    var stderr = ""
    for position, file in files_in_use {
      whole = intact[position]
      match harms[position] {
        :spare => continue
        :flip(at) => flip_bit(file, Int(at) % whole.size)
        :cut(at) => write_file("lab/{file}", whole[..Int(at) % whole.size])
        :lengthen(byte) => write_file("lab/{file}", concat([whole, [byte]]))
        :swap_in_store => write_file("lab/{file}", intact[(position + 1) % intact.size])
        :swap_with_other => write_file("lab/{file}", contents_of(file, store: "other"))
        :remove => {
          io.remove("lab/{file}")
          stderr.add("caltrace: lab/{file}: no such file or folder\n")
          continue
        }
      }

      stderr.add(found_damaged([file]).stderr)
    }

    expect run_command("lab check")
      == if stderr == "" {
        CommandResult { stdout: no_damage }
      } else {
        CommandResult { exit_code: 3, stderr }
      }
  })
}

test "a check goes on past a file that it may not read" with scenarios {
  with_every_kind_of_file(() => {
    write_file("lab/2.trace", "")
    main_host().edit_disk(disk => { disk.denied = ["lab/1.segment"] })
    expect run_command("lab check") == CommandResult {
      exit_code: 3,
      stderr: "caltrace: lab/1.segment: access is denied\n" + found_damaged(["2.trace"]).stderr,
    }
  })
}

test "a check passes over the files that aren't in use, and changes nothing" with scenarios {
  with_every_kind_of_file(() => {
    for name in ["1.trace", "6.segment", "notes"] { write_file("lab/{name}", "junk") }
    names = io.list_names("lab")
    before = names.map(name => contents_of(name))
    expect lab("check") == no_damage
    expect io.list_names("lab") == names and names.map(name => contents_of(name)) == before
  })
}

test "a store that can't be opened fails a check as it does a list" with scenarios {
  with_every_kind_of_file(() => {
    (name, exit_code) = each(("", 1), ("manifest", 3), ("7.segment", 3))
    if name == "" { io.remove("lab/manifest") } else { write_file("lab/{name}", "junk") }
    outcome = run_command("lab check")
    expect outcome.exit_code == exit_code and outcome == run_command("lab list")
  })
}
