// A saved trace is a file of two blocks, so that its periods can be read without its links.
import io
import ./blocks { Block }
import ./calibration { Calibration }
import ./trace { Fault, Link, Period, Trace }

// The manifest's entry for a saved trace. Its last two fields are its mark, which marks.stet keeps.
pub data SavedTrace {
  name: Text,
  fault: Fault,
  file: Text,
  periods: Block,
  links: Block,
  certificate_count: Size,
  outdated_by: Text? = none,  // a certificate that was entered or changed later, and could alter it
  undo: Undo? = none,         // none if there's no mark, or an earlier build made it
}

// The way back from a mark. `was` is what stood under its certificate just before it, if anything.
// Putting that back `is_enough` as long as no other certificate has been entered or changed since.
pub data Undo { was: Calibration?, is_enough: Bool }

pub data Unreadable { name: Text, reason: Text }

pub Unreadable is Shown {
  fn text(self) -> Text {
    "the saved trace {@name} can't be read, so refresh it or forget it: {@reason}"
  }
}

pub fn write(folder: io.Folder, file: Str, name: Str, trace: Trace) -> SavedTrace {
  var writer = blocks.Writer.create(folder, file)
  periods = writer.add(trace.periods)
  links = writer.add(trace.links)
  writer.finish()
  SavedTrace { name, fault: trace.fault, file, periods, links, certificate_count: trace.links.size }
}

pub fn SavedTrace.load_periods(self, folder: io.Folder) -> List<Period> {
  claim if succeeds { blocks.load never failed }
  claim if succeeds { blocks.load<List<Period>>(_, @periods) returned result }

  blocks.load<List<Period>>(folder.open(@file), @periods) catch e {
    fail Unreadable { name: @name, reason: "{e}" }
  }
}

pub fn SavedTrace.load(self, folder: io.Folder) -> Trace {
  claim if succeeds { blocks.load never failed }
  claim if succeeds {
    result.fault == @fault
      and SavedTrace.load_periods(self, _) returned result.periods
      and blocks.load<List<Link>>(_, @links) returned result.links
  }

  links = blocks.load<List<Link>>(folder.open(@file), @links) catch e {
    fail Unreadable { name: @name, reason: "{e}" }
  }

  Trace { fault: @fault, periods: @load_periods(folder), links }
}

// Reads all of its file.
pub fn SavedTrace.check(self, folder: io.Folder) {
  file = folder.open(@file)
  _ = blocks.load<List<Period>>(file, @periods)
  _ = blocks.load<List<Link>>(file, @links)
  blocks.check_size(file, @periods.size + @links.size)
}
