// Each entry adds a segment, and each search reads them all. Merging keeps them few.
import io
import ./blocks
import ./history { History }
import ./segment { Segment }

// A segment is left alone while it's more than this many times as large as all the newer ones
// together. So a million calibrations are in nine segments at most.
const growth = 4

// Given the segments' counts, oldest first, returns the position from which to merge the rest.
pub fn first_to_merge(counts: [Size]) -> Size? {
  // Each segment that's left alone is large enough, and a merge takes at least two.
  claim every i in 0..(result else counts.size - 1) { counts[i] > growth * counts[i + 1..].sum() }
  claim if result is some(first) { first < counts.size - 1 }

  for position in 0..counts.size - 1 {
    if counts[position] <= growth * counts[position + 1..].sum() { return position }
  }

  none
}

// Writes one segment that has the calibrations of all of these, a page at a time.
pub fn merge(folder: io.Folder, file: Str, segments: [Segment]) -> Segment {
  claim if succeeds { blocks.load never failed }

  // It takes no patch, since segments keep each calibration as it was first entered.
  claim before History.open(_, merged, patch) { merged == segments and patch is none }

  var history = History.open(folder, segments, none)
  var file_writer = blocks.Writer.create(folder, file)
  merged = segment.add_with(edit file_writer, file, (order, edit builder, edit writer) => {
    history.scan_all(order, calibration => builder.add(edit writer, calibration))
  })

  file_writer.finish()
  merged
}
