// Helpers for tests that need calibrations on a fake disk.
import io
import ./calibration { Calibration }
import ./history { History }
import ./segment { Segment }

pub type SegmentCount = Int where 1 <= it <= 3

// Deals the calibrations out among the segments, so that every segment spans the whole time.
pub fn history_of(all: [Calibration], segment_count: SegmentCount = 1) -> History {
  folder = io.Folder.open_or_create("lab")
  var hands = List.filled(segment_count, List<Calibration>()), segments = List<Segment>()
  for number, calibration in all { hands[number % segment_count].push(calibration) }
  for number, hand in hands {
    if not hand.is_empty() {
      segments.push(segment.write(folder, "{number}.segment", hand))
    }
  }

  History.open(folder, segments)
}
