// caltrace STORE COMMAND
import cli
import io
import system
import ./blocks { Damaged }
import ./calibration { Calibration }
import ./options { Command, Options, TraceOptions }
import ./planner
import ./refusal { Refusal }
import ./report
import ./rows
import ./saved_trace { Unreadable }
import ./store { Store }
import ./trace { Fault }

// A wrong command line exits with 2.
const exit_refused: u8 = 1
const exit_file_trouble: u8 = 3

fn main() -> u8 {
  given = cli.read<Options>("caltrace") catch e { return cli.report(e) }
  run(given.store.path(), given.command) catch failure {
    return match failure {
      Refusal(reason) => report_error(exit_refused, reason.message())
      Damaged(damage) => report_error(exit_file_trouble, "{damage}")
      Unreadable(saved) => report_error(exit_file_trouble, "{saved}")
      io.Error(reason) => report_error(exit_file_trouble, reason.unquoted())
    }
  }

  0
}

fn report_error(exit_code: u8, message: Str) -> u8 {
  io.report(exit_code, "caltrace: {system.unquoted_line(message)}")
}

fn run(path: Path, command: Command) {
  match command {
    :init => store.create(path)
    :add(certificate, add) => enter(path, [
      Calibration {
        certificate,
        at: add.at.moment,
        instrument: add.instrument,
        reference: add.reference,
      },
    ])
    :import_csv(file) => enter(path, rows.parse(io.reader_or_stdin(file.path()).read_all()))
    :list => list(path)
    :trace(instrument, how) => trace_fault(path, Fault { instrument, since: how.since.moment }, how)
  }
}

// Makes a change, and lets the store go before anything is printed.
fn change<T: Owned, E>(path: Path, make: fn(edit Store) -> T fails E) -> T {
  var opened = Store.open_to_edit(path)
  outcome = make(edit opened)

  // The change is safe by now, and the next one will tidy whatever this can't.
  opened.tidy() catch e {
    io.print_error("caltrace: that's done, but the store couldn't be tidied: {e}")
  }

  outcome
}

fn enter(path: Path, take calibrations: List<Calibration>) {
  receipt = change(path, (edit opened) => opened.enter(replace(edit calibrations, [])))
  repeats = if receipt.repeated > 0 {
    ", and skipped {receipt.repeated.with_noun("repeat", "repeats")}"
  } else {
    ""
  }

  Console.print("Stored {receipt.stored.with_noun("calibration", "calibrations")}{repeats}.")
}

fn list(path: Path) {
  var all = Store.open_to_read(path).history()
  io.with_stdout(print => {
    print(rows.header)
    all.scan_all(:time, each => print(rows.line_for(each)))
  })
}

fn trace_fault(path: Path, fault: Fault, how: TraceOptions) {
  var history = Store.open_to_read(path).history()
  outcome = planner.run(edit history, fault, how.strategy)
  if how.explain { io.print_error(outcome.plan.describe()) }
  io.with_stdout(print => report.print_trace(outcome.trace, how.short_chains, print))
}
