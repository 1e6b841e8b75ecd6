// The command line. The comments in these types are the text of --help.
import cli
import ./calibration { Name, WrittenTime }
import ./planner { Strategy }

// Keeps calibrations, and traces how far a fault in one gauge could have spread. STORE is a folder.
// A TIME is a date, such as 2026-03-01, or a timestamp, such as 2026-03-01T09:30:00+01:00.
pub data Options { store: cli.File, command: Command }

pub type Command =
  | init  // make an empty store
  | add(certificate: Name, AddOptions)  // enter one calibration
  | import_csv(file: cli.FileOrDash)  // enter every row of a CSV file, or none
  | correct(certificate: Name, CorrectOptions, SignOptions)  // give a calibration other values
  | withdraw(certificate: Name, SignOptions)  // make a calibration stop counting
  | reinstate(certificate: Name, SignOptions)  // bring a withdrawn one back as it last stood
  | changes(certificate: Name?)  // print the record of changes as CSV
  | list  // print the calibrations that stand as CSV, oldest first
  | trace(instrument: Name, TraceOptions)  // follow a fault in this instrument
  | traces  // list the saved traces, and say which are out of date
  | show(name: Name, ShowOptions)  // print a saved trace as it was saved
  | refresh(name: Name, ShowOptions)  // run a saved trace again, and save it
  | forget(name: Name)  // remove a saved trace
  | check  // read all of the store, and name each file that's damaged

pub data AddOptions {
  instrument: Name,  // what was calibrated
  reference: Name,   // what it was calibrated from
  at: WrittenTime,   // when
}

pub data CorrectOptions {
  instrument: Name?,  // what was really calibrated
  reference: Name?,   // what it was really calibrated from
  at: WrittenTime?,   // when it really was
}
  where instrument is not none or reference is not none or at is not none,
    "give at least one of --instrument, --reference and --at"

pub data SignOptions {
  by: Name,          // who is making this change
  reason: Name,      // why
  on: WrittenTime?,  // when, if not now
}

pub data TraceOptions {
  since: WrittenTime,   // when it went wrong
  save: Name?,          // keep the result under this name
  strategy: Strategy?,  // use this one, and don't choose
  explain: Bool,        // say on standard error which strategy was used, and why
  short_chains: Bool,   // print only the last three links of each chain
}

pub data ShowOptions {
  short_chains: Bool,  // print only the last three links of each chain
}

pub Options is cli.Cli { store as "STORE", command as "COMMAND" }
AddOptions is cli.Cli { at as "--at TIME" }
CorrectOptions is cli.Cli { at as "--at TIME" }

SignOptions is cli.Cli {
  by as "--by NAME", reason as "--reason TEXT", on as "--on TIME"
}

TraceOptions is cli.Cli {
  since as "--since TIME", save as "--save NAME", strategy as "--strategy"
}

Command is cli.Cli { import_csv as "import" }
