// How the tests in this folder run a command, make a store and damage it, and the lines that they
// expect. Each store is named lab.
import io
import server/scenarios { CommandResult, read_file_bytes, run_command, write_file }
import ../main { with_machine }
import ../manifest
import ../segment { Order }

// Runs a command on the store, which has to succeed with just these warnings, and returns what it
// printed.
pub fn lab(arguments: Str, warnings: Str = "") -> Text {
  outcome = run_command("lab {arguments}")
  expect outcome == CommandResult { stdout: outcome.stdout, stderr: warnings }
  outcome.stdout
}

pub fn refused(message: Str) -> CommandResult {
  CommandResult { exit_code: 1, stderr: "caltrace: {message}\n" }
}

pub fn found_damaged(files: [Text]) -> CommandResult {
  CommandResult {
    exit_code: 3,
    stderr: files.map(file => "caltrace: lab/{file} is damaged\n").join(""),
  }
}

pub const no_damage = "No damage found.\n"

pub fn new_reference(name: Str, certificate: Str) -> Text {
  "caltrace: the reference \"{name}\" of certificate {certificate} is new, so check its spelling\n"
}

pub fn midnight_warning(date: Str, certificates: Str) -> Text {
  "caltrace: these certificates are left out, as their date means midnight, "
    + "but --since {date} would take them in: {certificates}\n"
}

pub fn later_use_warning(
  cleared_by: Str,
  first_use: Str,
  until: Str,
  gauge: Str = "gauge",
) -> Text {
  "caltrace: {cleared_by} is taken to have put {gauge} right, so later uses such as {first_use} "
    + "are left out; if it was still wrong, also trace --since {until}\n"
}

pub fn old_row(certificate: Str, state: Str) -> Text {
  "caltrace: certificate {certificate} has been {state}, so its old row was skipped\n"
}

pub const recall_marked = "The saved trace recall is now out of date.\n"
pub const recall_unmarked = "The saved trace recall is current again.\n"
pub const signed = "--by QA --reason Mistyped --on 2026-06-02"

// Makes a store that has just these rows, and returns the import's warnings.
pub fn make_lab(csv: Str) -> Text {
  expect lab("init") == ""
  stored = (csv.lines().size - 1).with_noun("calibration", "calibrations")
  outcome = run_command("lab import -", input: csv)
  expect outcome == CommandResult { stdout: "Stored {stored}.\n", stderr: outcome.stderr }
  outcome.stderr
}

// Runs a scene with a store that has just these rows, whose import gives just these warnings.
pub fn with_rows(csv: Str, warnings: Str, scene: fn()) {
  with_machine(() => {
    expect make_lab(csv) == warnings
    scene()
  })
}

pub fn contents_of(file: Str, store: Str = "lab") -> List<u8> {
  read_file_bytes("{store}/{file}") else panic("the store has that file")
}

// Damages one of the store's files.
pub fn flip_bit(file: Str, position: Int, bit: Int = 0) {
  var contents = contents_of(file)
  contents[position] ^= 1 << bit
  write_file("lab/{file}", contents)
}

// Damages the root of one of the indexes in the store's first segment, or what comes before it.
pub fn damage_index(order: Order, bytes_before: Int = 0) {
  root = copy manifest.load(io.Folder.open_to_read("lab")).segments[0].root(order)
  flip_bit("1.segment", root.block.at - bytes_before)
}
