// A segment is a file that holds some calibrations four times over, in one index for each order. So
// every search finds whole calibrations, side by side.
import bytes { Bytes }
import io
import ./blocks
import ./calibration { Calibration }
import ./index { Builder, Node }

pub type Order = time | reference | instrument | certificate

// The name that this order sorts by before anything else.
pub fn Order.name_in(self, calibration: Calibration) -> Str {
  match self {
    :time => ""
    :reference => calibration.reference
    :instrument => calibration.instrument
    :certificate => calibration.certificate
  }
}

// Every order breaks ties alike, so that no answer depends on the index that was read.
pub fn Order.key(self, calibration: Calibration) -> (Str, Moment, Str, Str) {
  (@name_in(calibration), calibration.at, calibration.reference[..], calibration.certificate[..])
}

// `roots` has an index for each Order, by its position.
pub data Segment is Bytes { file: Text, roots: [Node; 4] }

pub fn Segment.root(self, order: Order) -> read Node { @roots[Int(order)] }

pub fn Segment.count(self) -> Size { @root(:time).count }

// Reads all of its file, which it has to itself unless it's part of a patch.
pub fn Segment.check(self, folder: io.Folder) {
  file = folder.open(@file)
  blocks.check_size(file, @check_pages(file))
}

// Reads every page of each index, and returns how many bytes they take.
pub fn Segment.check_pages(self, file: io.File) -> Int {
  var total = 0
  for root in @roots { total += root.check_pages(file) }
  total
}

// Segments keep each calibration as it was first entered. `replaced` has a copy of each of those
// that has been changed since, and `latest` has the ones that stand in their place, if any do.
pub data Patch is Bytes { replaced: Segment, latest: Segment? }

// Writes a new segment, which has to have at least one calibration.
pub fn write(folder: io.Folder, file: Str, take calibrations: List<Calibration>) -> Segment {
  var writer = blocks.Writer.create(folder, file)
  written = add(edit writer, file, calibrations)
  writer.finish()
  written
}

// Adds a patch to the file that's being written. It has to replace at least one calibration.
pub fn add_patch(
  edit writer: blocks.Writer,
  file: Str,
  take replaced: List<Calibration>,
  take latest: List<Calibration>,
) -> Patch {
  Patch {
    replaced: add(edit writer, file, replaced),
    latest: if latest.is_empty() { none } else { add(edit writer, file, latest) },
  }
}

fn add(
  edit file_writer: blocks.Writer,
  file: Str,
  take calibrations: List<Calibration>,
) -> Segment {
  add_with(edit file_writer, file, (order, edit builder, edit writer) => {
    calibrations.sort_with((a, b) => order.key(a) < order.key(b))
    for calibration in calibrations { builder.add(edit writer, calibration) }
  })
}

// `fill` is called for each order, and adds the same calibrations each time.
pub fn add_with<E>(
  edit writer: blocks.Writer,
  file: Str,
  fill: fn(Order, edit Builder, edit blocks.Writer) fails E,
) -> Segment {
  var roots = List<Node>()
  for order in Order.all {
    var builder = Builder.new()
    fill(order, edit builder, edit writer)
    roots.push(builder.finish(edit writer))
  }

  Segment { file, roots: [roots[0], roots[1], roots[2], roots[3]] }
}
