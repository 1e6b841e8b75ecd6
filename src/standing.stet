// What it means for a calibration to stand, and for a record to be true. None of this is compiled
// into the program.
import ./calibration { Calibration }
import ./changes { Change, Request, Status }

// A calibration stands, with its latest values, unless it's withdrawn. `entered` has each one as it
// was first entered.
pub spec fn stands(each: Calibration, entered: [Calibration], record: [Change]) -> Bool {
  match last_status(record, each.certificate) {
    some(status) => status.stands and status.latest == each
    none => entered.has(each)
  }
}

pub spec fn is_what_stands(all: [Calibration], entered: [Calibration], record: [Change]) -> Bool {
  every each: Calibration { all.has(each) == stands(each, entered, record) }
}

// How the last change to this certificate left it, if it's had one.
pub spec fn last_status(record: [Change], certificate: Str) -> Status? {
  claim if result is some(status) { status.latest.certificate == certificate }

  last = try record.last()
  if last.certificate() == certificate { return last.effect.status() }
  last_status(record[..record.size - 1], certificate)
}

// What the first change to this certificate found, if it's had one.
pub spec fn first_version(record: [Change], certificate: Str) -> Calibration? {
  last = try record.last()
  earlier = record[..record.size - 1]
  if last.certificate() == certificate and last_status(earlier, certificate) is none {
    last.effect.was()
  } else {
    first_version(earlier, certificate)
  }
}

// Whether the record leads on from these calibrations, with no gap and nothing made up.
pub spec fn leads_from(entered: [Calibration], record: [Change]) -> Bool {
  last = record.last() else return true
  earlier = record[..record.size - 1]
  leads_from(entered, earlier) and follows(last, entered, earlier)
}

// Whether a change is of a certificate that was entered, and starts from just what stood under it.
pub spec fn follows(change: Change, entered: [Calibration], earlier: [Change]) -> Bool {
  was_entered(change.certificate(), entered)
    and is_standing_under(change.effect.was(), change.certificate(), entered, earlier)
}

pub spec fn was_entered(certificate: Str, entered: [Calibration]) -> Bool {
  any each in entered { each.certificate == certificate }
}

pub spec fn is_standing_under(
  found: Calibration?,
  certificate: Str,
  entered: [Calibration],
  record: [Change],
) -> Bool {
  every each: Calibration {
    (found == each) == (each.certificate == certificate and stands(each, entered, record))
  }
}

// A true record starts each of its certificates from the calibration that was entered.
pub proof fn starts_as_entered(entered: [Calibration], record: [Change], certificate: Str) {
  require leads_from(entered, record)
  claim if last_status(record, certificate) is none {
    first_version(record, certificate) is none
  } else {
    was_entered(certificate, entered)
      and is_standing_under(first_version(record, certificate), certificate, entered, [])
  }

  if not record.is_empty() {
    starts_as_entered(entered, record[..record.size - 1], certificate)
  }
}

// So the segments and the patch that's written with a true record come to just what stands.
pub proof fn patch_gives_what_stands(entered: [Calibration], record: [Change], each: Calibration) {
  require leads_from(entered, record)
  claim if changes.first_versions(record).has(each) { entered.has(each) }
  claim stands(each, entered, record)
    == ((entered.has(each) and not changes.first_versions(record).has(each))
      or changes.latest_versions(record).has(each))

  starts_as_entered(entered, record, each.certificate)
}

// What a request does to a certificate's true status follows on.
pub proof fn effect_follows(
  entered: [Calibration],
  record: [Change],
  status: Status,
  request: Request,
  change: Change,
) {
  require was_entered(status.latest.certificate, entered)
  require is_standing_under(status.standing(), status.latest.certificate, entered, record)
  claim if (request.effect_on(status) catch _ { none }) == change.effect {
    follows(change, entered, record)
  }
}

// One more change that follows on keeps the record true. It puts its new version in place of its
// old one, and every other calibration stands as it did.
pub proof fn change_keeps_it_true(entered: [Calibration], record: [Change], change: Change) {
  require leads_from(entered, record), follows(change, entered, record)
  claim leads_from(entered, record + [change])
  claim every each: Calibration {
    stands(each, entered, record + [change])
      == (change.effect.now() == each
        or (stands(each, entered, record) and change.effect.was() != each))
  }
}

// So does entering calibrations under certificates that have had no change.
pub proof fn entry_keeps_it_true(entered: [Calibration], record: [Change], fresh: [Calibration]) {
  require leads_from(entered, record)
  require every each in fresh { last_status(record, each.certificate) is none }
  claim leads_from(entered + fresh, record)
  claim every each: Calibration {
    stands(each, entered + fresh, record) == (stands(each, entered, record) or fresh.has(each))
  }

  if not record.is_empty() {
    entry_keeps_it_true(entered, record[..record.size - 1], fresh)
  }
}
