// An old export has rows that have been corrected or withdrawn since. Entering it mustn't bring
// them back, and nor should they hold up its other rows.
import ./calibration { Calibration }
import ./changes { Change }
import ./refusal { Refusal }

// A certificate that had a row skipped. One that still stands has been corrected.
pub data Skipped { certificate: Text, stands: Bool }

pub fn Skipped.warning(self) -> Text {
  state = if @stands { "corrected" } else { "withdrawn" }
  "certificate {@certificate} has been {state}, so its old row was skipped"
}

// `skipped` has each certificate once. Both lists are in the entry's order.
pub data Sifted { rows: List<Calibration>, skipped: List<Skipped> }

// Takes out the rows that once stood and no longer do. It refuses one that never stood if its
// certificate has been changed, since a withdrawn one is in no index to be found there.
pub fn sift(take entry: List<Calibration>, record: [Change]) -> Sifted {
  statuses = changes.statuses(record)
  former = Set.of(record.filter_map(change => change.effect.was()))
  var skipped = List<Skipped>(), seen = Set<Text>()
  for row in entry {
    status = statuses.get(row.certificate) else continue
    if status.standing() == row { continue }
    if not former.has(row) { fail Refusal.certificate_taken(row.certificate) }
    if seen.add(row.certificate) {
      skipped.push(Skipped { certificate: row.certificate, stands: status.stands })
    }
  }

  entry.retain(
    row => not (statuses.get(row.certificate) is some(status) and status.standing() != row)
  )
  Sifted { rows: entry, skipped }
}
