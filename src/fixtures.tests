// Helpers for tests that need calibrations on a fake disk, or the report of a trace.
import io
import ./blocks
import ./calibration { Calibration }
import ./history { History }
import ./report
import ./segment { Patch, Segment }
import ./trace { Trace }

pub type SegmentCount = Int where 1 <= it <= 3

// Deals the calibrations out among the segments, so that every segment spans the whole time. Those
// that are `replaced` were entered first, and a patch has any of `all` that took their place.
pub fn history_of(
  all: [Calibration],
  segment_count: SegmentCount = 1,
  replaced: [Calibration] = [],
) -> History {
  folder = io.Folder.open_or_create("lab")
  changed = Set.of(replaced.map(each => copy each.certificate))
  entered = all.filter(each => not changed.has(each.certificate)) + replaced
  var hands = List.filled(segment_count, List<Calibration>()), segments = List<Segment>()
  for number, calibration in entered { hands[number % segment_count].push(calibration) }
  for number, hand in hands {
    if not hand.is_empty() {
      segments.push(segment.write(folder, "{number}.segment", hand))
    }
  }

  latest = all.filter(each => changed.has(each.certificate))
  History.open(folder, segments, patch_of(folder, replaced, latest))
}

fn patch_of(folder: io.Folder, replaced: [Calibration], latest: [Calibration]) -> Patch? {
  if replaced.is_empty() { return none }
  var writer = blocks.Writer.create(folder, "patch")
  patch = segment.add_patch(edit writer, "patch", copy replaced, copy latest)
  writer.finish()
  patch
}

// Prints a trace as the commands do.
pub fn report_of(found: Trace, has_short_chains: Bool = false) -> Text {
  var printed = List<u8>()
  report.print_trace(found.bypass_self_checks(), has_short_chains, line => printed.extend(line))
  printed.into_text() else panic("a report is text")
}
