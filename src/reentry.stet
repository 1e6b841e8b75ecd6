// Finds which of an entry's rows are new, in two steps: `sift` goes by the record, and then
// `without_repeats` goes by what stands.
//
// An old export has rows that have been corrected or withdrawn since. Entering it mustn't bring
// them back, and nor should they hold up its other rows.
import ./blocks
import ./calibration { Calibration }
import ./changes { Change, Status }
import ./history { History, Range }
import ./refusal { Refusal }
import ./standing { last_status }

// A certificate that had a row skipped. One that still stands has been corrected.
pub data Skipped { certificate: Text, stands: Bool }

pub fn Skipped.warning(self) -> Text {
  state = if @stands { "corrected" } else { "withdrawn" }
  "certificate {@certificate} has been {state}, so its old row was skipped"
}

// `skipped` has each certificate once. Both lists are in the entry's order.
pub data Sifted { rows: List<Calibration>, skipped: List<Skipped> }

// Takes out the rows that once stood and no longer do. It refuses one that never stood if its
// certificate has been changed, since a withdrawn one is in no index to be found there.
pub fn sift(take entry: List<Calibration>, record: [Change]) -> Sifted {
  // No change can be undone: a row that's kept stands already, or its certificate has had no
  // change.
  claim if succeeds {
    every row in result.rows {
      last_status(record, row.certificate) is none
        or last_status(record, row.certificate) == Status { latest: row, stands: true }
    }
  }

  // Just the old rows are taken out, and each of their certificates is named once.
  claim fails == any row in entry { is_overruled(row, record) and not once_stood(row, record) }
  claim if succeeds {
    result.rows == entry.filter(row => not is_overruled(row, record))
  }

  claim if succeeds { result.skipped.all_distinct(each => each.certificate) }
  claim every each: Skipped {
    if succeeds {
      result.skipped.has(each) == any row in entry { is_skipped_as(each, row, record) }
    }
  }

  statuses = changes.statuses(record)
  former = Set.of(record.filter_map(change => change.effect.was()))
  var skipped = List<Skipped>(), seen = Set<Text>()
  for done, row in entry {
    invariant every i in 0..done {
      not is_overruled(entry[i], record) or once_stood(entry[i], record)
    }

    invariant skipped.all_distinct(each => each.certificate)
    invariant every each in skipped { last_status(record, each.certificate)?.stands == each.stands }
    invariant every certificate: Text {
      seen.has(certificate) == any each in skipped { each.certificate == certificate }
    }

    invariant every each: Skipped {
      skipped.has(each) == any i in 0..done { is_skipped_as(each, entry[i], record) }
    }

    status = statuses.get(row.certificate) else continue
    if status.standing() == row { continue }
    if not former.has(row) { fail Refusal.certificate_taken(row.certificate) }
    if seen.add(row.certificate) {
      skipped.push(Skipped { certificate: row.certificate, stands: status.stands })
    }
  }

  entry.retain(
    row => not (statuses.get(row.certificate) is some(status) and status.standing() != row)
  )
  Sifted { rows: entry, skipped }
}

// Whether a row's certificate has been changed, and the row isn't what stands under it.
spec fn is_overruled(row: Calibration, record: [Change]) -> Bool {
  last_status(record, row.certificate) is some(status)
    and not (status.stands and status.latest == row)
}

spec fn once_stood(row: Calibration, record: [Change]) -> Bool {
  any change in record { change.effect.was() == row }
}

spec fn is_skipped_as(skipped: Skipped, row: Calibration, record: [Change]) -> Bool {
  is_overruled(row, record)
    and skipped.certificate == row.certificate
    and last_status(record, row.certificate)?.stands == skipped.stands
}

// Takes out the rows that stand already, or that the entry has twice. It refuses one whose
// certificate stands for another calibration, or is used for another in the entry.
pub fn without_repeats(
  edit history: History,
  take calibrations: List<Calibration>,
) -> List<Calibration> {
  claim if succeeds {
    every each in result { calibrations.has(each) }
  }

  claim if succeeds { blocks.load never failed }

  // No calibration is lost, and no certificate is stored twice.
  claim every standing: List<Calibration> {
    if succeeds and history.agrees_with(standing) {
      every each in calibrations { result.has(each) or standing.has(each) }
    }
  }

  claim if succeeds { result.all_distinct(each => each.certificate) }
  claim every standing: List<Calibration> {
    if succeeds and history.agrees_with(standing) { shares_no_certificate(result, standing) }
  }

  calibrations.sort_by(each => each.certificate[..])
  spec sorted = calibrations
  var fresh = List<Calibration>()
  for done, calibration in take calibrations {
    invariant every each in fresh { sorted[..done].has(each) }
    invariant every i in 0..fresh.size {
      every j in 0..i { fresh[j].certificate < fresh[i].certificate }
    }

    invariant every standing: List<Calibration> {
      if history.agrees_with(standing) {
        shares_no_certificate(fresh, standing)
          and every i in 0..done { fresh.has(sorted[i]) or standing.has(sorted[i]) }
      }
    }

    earlier = if fresh.last() is some(last) and last.certificate == calibration.certificate {
      some(last)
    } else {
      history.first(Range { order: :certificate, name: calibration.certificate })
    }

    match earlier {
      none => fresh.push(calibration)
      some(known) => if known != calibration { fail Refusal.certificate_taken(known.certificate) }
    }
  }

  fresh
}

spec fn shares_no_certificate(fresh: [Calibration], standing: [Calibration]) -> Bool {
  every each in fresh {
    every known in standing { known.certificate != each.certificate }
  }
}
