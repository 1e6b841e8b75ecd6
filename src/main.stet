// caltrace STORE COMMAND
import cli
import io
import system
import ./blocks { Damaged }
import ./calibration { Calibration, Name }
import ./changes { Change, Correction, Request, Signature }
import ./inquiry { Findings }
import ./later_uses { LaterUse }
import ./manifest { NewerFile }
import ./midnight
import ./options { Command, Options, SignOptions, TraceOptions }
import ./references { FirstUse }
import ./refusal { Refusal }
import ./report
import ./rows
import ./saved_trace { SavedTrace, Unreadable }
import ./store { Store }
import ./trace { Fault, Trace }

const program: Literal = "caltrace"

// A wrong command line exits with 2.
const exit_refused: u8 = 1
const exit_file_trouble: u8 = 3
const exit_out_of_date: u8 = 4

// Each of these has a claim about what it commits. A new way to write to a store needs one too.
claim never uses manifest.Manifest.save except [
  store.create,
  Store.enter,
  Store.make_change,
  Store.trace_and_save,
  Store.forget_trace,
  Store.tidy,
]

// This has a claim about what it removes.
claim never uses io.Folder.remove except [Store.remove_leftovers]

// This leaves out a trace's self-checks.
claim never uses report.print_trace except [print_report]

// Only `show` prints a report without its warnings, and those are the ones that were found for it.
claim never uses print_report except [print_findings, show]
claim before print_findings(findings, _, _) { inquiry.run returned findings }

fn main() -> u8 {
  given = cli.read<Options>(program, reject_repeats: true) catch e { return cli.report(e) }
  run(given.store.path(), given.command) catch failure {
    match failure {
      Refusal(reason) => report_error(exit_refused, reason.message())
      Damaged(damage) => report_error(exit_file_trouble, "{damage}")
      NewerFile(newer) => report_error(exit_file_trouble, "{newer}")
      Unreadable(saved) => report_error(exit_file_trouble, "{saved}")
      io.Error(reason) => report_error(exit_file_trouble, reason.unquoted())
    }
  }
}

fn report_error(exit_code: u8, message: Str) -> u8 {
  io.report(exit_code, "{program}: {system.unquoted_line(message)}")
}

fn warn(message: Str) { io.print_error("{program}: {message}") }

fn run(path: Path, command: Command) -> u8 {
  match command {
    :init => store.create(path)
    :add(certificate, add) => enter(path, [
      Calibration {
        certificate,
        at: add.at.moment,
        instrument: add.instrument,
        reference: add.reference,
      },
    ])
    :import_csv(file) => enter(path, rows.parse(io.reader_or_stdin(file.path()).read_all()))
    :correct(certificate, to, sign) => {
      correction = Correction {
        at: to.at?.moment,
        instrument: to.instrument,
        reference: to.reference,
      }

      make_change(path, certificate, :correct(correction), sign)
    }
    :withdraw(certificate, sign) => make_change(path, certificate, :withdraw, sign)
    :reinstate(certificate, sign) => make_change(path, certificate, :reinstate, sign)
    :changes(certificate) => list_changes(path, certificate)
    :list => list(path)
    :trace(instrument, how) => trace_fault(path, Fault { instrument, since: how.since.moment }, how)
    :traces => list_traces(path)
    :show(name, how) => return show(path, name, how.short_chains)
    :refresh(name, how) => refresh(path, name, how.short_chains)
    :forget(name) => write_store(path, (edit opened) => opened.forget_trace(name))
    :check => return check(path)
  }

  0
}

// Makes a write, and lets the store go before anything is printed.
fn write_store<T: Owned, E>(path: Path, make: fn(edit Store) -> T fails E | io.Error) -> T {
  var opened = Store.open_to_edit(path)
  outcome = make(edit opened) catch io.Error(e) {
    opened.give_back_space(e)
    fail e
  }

  // The write is safe by now, and the next one will tidy whatever this can't.
  opened.tidy() catch e {
    if e is io.Error(failure) { opened.give_back_space(failure) }
    warn("that's done, but the store couldn't be tidied: {e}")
  }

  outcome
}

fn enter(path: Path, take calibrations: List<Calibration>) {
  receipt = write_store(path, (edit opened) => opened.enter(replace(edit calibrations, [])))
  for each in receipt.skipped { warn(each.warning()) }
  warn_of_references(receipt.new_references)
  repeats = if receipt.repeated > 0 {
    ", and skipped {receipt.repeated.with_noun("repeat", "repeats")}"
  } else {
    ""
  }

  Console.print("Stored {receipt.stored.with_noun("calibration", "calibrations")}{repeats}.")
  announce_marks(receipt.outdated)
}

fn make_change(path: Path, certificate: Str, request: Request, sign: SignOptions) {
  // The clock is read once the store is ours, in case there's a long wait for it.
  outcome = write_store(path, (edit opened) => {
    on = sign.on?.moment else Clock.now()
    opened.make_change(certificate, request, Signature { on, by: sign.by, reason: sign.reason })
  })

  receipt = outcome else return Console.print("{certificate} is unchanged.")
  warn_of_references(receipt.new_references)
  done = match request {
    :correct(_) => "Corrected"
    :withdraw => "Withdrew"
    :reinstate => "Reinstated"
  }

  Console.print("{done} {certificate}.")
  announce_marks(receipt.outdated, receipt.current_again)
}

fn warn_of_references(first_uses: [FirstUse]) {
  for first_use in first_uses { warn(first_use.warning()) }
}

fn announce_marks(outdated: List<Text>, current_again: List<Text> = []) {
  for name in (outdated + current_again).sorted() {
    state = if current_again.has(name) { "current again" } else { "now out of date" }
    Console.print("The saved trace {name} is {state}.")
  }
}

fn list(path: Path) {
  claim if succeeds { blocks.load never failed }

  var all = Store.open_to_read(path).history()
  io.with_stdout(print => {
    print(rows.header)
    all.scan_all(:time, each => print(rows.line_for(each)))
  })
}

fn list_changes(path: Path, only: Name?) {
  all = load_changes(path, only)
  io.with_stdout(print => {
    print(rows.changes_header)
    for position, each in all {
      if only is none or only == each.certificate() {
        print(rows.line_for_change(position + 1, each))
      }
    }
  })
}

// Without a certificate to look for, it opens no segment, so it works however damaged those are.
fn load_changes(path: Path, certificate: Name?) -> List<Change> {
  opened = Store.open_to_read(path)
  all = opened.changes()
  if certificate is some(name) {
    var history = opened.history()
    _ = changes.status_of(edit history, all, name)
  }

  all
}

fn trace_fault(path: Path, fault: Fault, how: TraceOptions) {
  findings = if how.save is some(name) {
    write_store(path, (edit opened) => opened.trace_and_save(name, fault, how.strategy))
  } else {
    var history = Store.open_to_read(path).history()
    inquiry.run(edit history, fault, how.strategy)
  }

  print_findings(findings, how.short_chains, how.explain)
}

fn refresh(path: Path, name: Str, has_short_chains: Bool) {
  findings =
    write_store(path, (edit opened) => opened.trace_and_save(name, opened.saved_trace(name).fault))
  print_findings(findings, has_short_chains)
}

fn print_findings(take findings: Findings, has_short_chains: Bool, should_explain: Bool = false) {
  claim before print_report(found, _, _) {
    found == findings.trace and warn_of_uses(findings.at_midnight, findings.later) returned _
  }

  warn_of_uses(findings.at_midnight, findings.later)
  if should_explain { io.print_error(findings.plan.describe()) }
  print_report(findings.trace, has_short_chains)
}

fn warn_of_uses(at_midnight: [Calibration], later: LaterUse?) {
  if midnight.warning(at_midnight) is some(warning) { warn(warning) }
  if later is some(found) { warn(found.warning()) }
}

// Self-checks are left out here and not by the tracer, since older saved traces have them too.
fn print_report(take found: Trace, has_short_chains: Bool, heading: Str = "") {
  claim before report.print_trace(printed, _, _) { printed == found.bypass_self_checks() }

  shown = found.bypass_self_checks()
  io.with_stdout(print => {
    print(heading)
    report.print_trace(shown, has_short_chains, print)
  })
}

fn list_traces(path: Path) {
  listing = report.describe_saved(Store.open_to_read(path).saved_traces())
  io.with_stdout(print => print(listing))
}

fn load_saved(path: Path, name: Str) -> (SavedTrace, Trace) {
  opened = Store.open_to_read(path)
  (copy opened.saved_trace(name), opened.load_trace(name))
}

fn show(path: Path, name: Str, has_short_chains: Bool) -> u8 {
  // It exits with 0 just if the manifest has no mark on a trace of this name.
  claim if succeeds {
    any manifest.load(_) returned current {
      any saved in current.traces {
        saved.name == name and (result == 0) == (saved.outdated_by is none)
      }
    }
  }

  (saved, found) = load_saved(path, name)
  heading = "The saved trace {name} is {report.describe_state(saved)}.\n"
  print_report(found, has_short_chains, heading)
  if saved.outdated_by is none { 0 } else { exit_out_of_date }
}

fn check(path: Path) -> u8 {
  claim if succeeds {
    any Store.check(_) returned problems { (result == 0) == problems.is_empty() }
  }

  problems = Store.open_to_read(path).check()
  for problem in problems { _ = report_error(exit_file_trouble, problem) }
  if not problems.is_empty() { return exit_file_trouble }
  io.write_stdout("No damage found.\n")
  0
}
