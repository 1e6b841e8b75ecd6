// The command line. The comments in these types are the text of --help.
import cli
import ./calibration { Name, WrittenTime }
import ./planner { Strategy }

// Keeps calibrations, and traces how far a fault in one gauge could have spread. STORE is a folder.
// A TIME is a date, such as 2026-03-01, or a timestamp, such as 2026-03-01T09:30:00+01:00.
pub data Options { store: cli.File, command: Command }

pub type Command =
  | init                                   // make an empty store
  | add(certificate: Name, AddOptions)     // enter one calibration
  | import_csv(file: cli.FileOrDash)       // enter every row of a CSV file, or none
  | list                                   // print every calibration as CSV, oldest first
  | trace(instrument: Name, TraceOptions)  // follow a fault in this instrument

pub data AddOptions {
  instrument: Name,  // what was calibrated
  reference: Name,   // what it was calibrated from
  at: WrittenTime,   // when
}

pub data TraceOptions {
  since: WrittenTime,   // when it went wrong
  strategy: Strategy?,  // use this one, and don't choose
  explain: Bool,        // say on standard error which strategy was used, and why
  short_chains: Bool,   // print only the last three links of each chain
}

pub Options is cli.Cli { store as "STORE", command as "COMMAND" }
AddOptions is cli.Cli { at as "--at TIME" }
TraceOptions is cli.Cli { since as "--since TIME", strategy as "--strategy" }
Command is cli.Cli { import_csv as "import" }
