// Corrections, withdrawals and reinstatements, and the rules for each.
import bytes { Bytes }
import ./blocks
import ./calibration { Calibration }
import ./history { History, Range }
import ./refusal { Refusal }
import ./standing {
  first_version, is_standing_under, is_what_stands, last_status, leads_from, was_entered,
}

pub type Request = correct(Correction) | withdraw | reinstate

// What's none is kept as it is.
pub data Correction { at: Moment? = none, instrument: Text? = none, reference: Text? = none }

// A stored calibration with its latest values, which it keeps while it's withdrawn.
pub data Status { latest: Calibration, stands: Bool }

pub fn Status.standing(self) -> Calibration? {
  if @stands { @latest } else { none }
}

pub type Effect =
  | correct(was: Calibration, now: Calibration)
  | withdraw(was: Calibration)
  | reinstate(now: Calibration)

pub fn Effect.command(self) -> Str {
  match self {
    :correct(_, _) => "correct"
    :withdraw(_) => "withdraw"
    :reinstate(_) => "reinstate"
  }
}

// Returns none where the calibration didn't stand.
pub fn Effect.was(self) -> Calibration? {
  match self {
    :correct(was, _) | :withdraw(was) => was
    :reinstate(_) => none
  }
}

pub fn Effect.now(self) -> Calibration? { @status().standing() }

// The calibration as it stood and as it now stands.
pub fn Effect.versions(self) -> List<Calibration> {
  claim every each: Calibration { result.has(each) == (@was() == each or @now() == each) }

  match self {
    :correct(was, now) => [was, now]
    :withdraw(each) | :reinstate(each) => [each]
  }
}

// How it leaves its calibration.
pub fn Effect.status(self) -> Status {
  match self {
    :correct(_, now) | :reinstate(now) => Status { latest: now, stands: true }
    :withdraw(was) => Status { latest: was, stands: false }
  }
}

// Returns none if the request would alter nothing.
pub fn Request.effect_on(self, status: Status) -> Effect? {
  claim fails == (self is :correct(_) and not status.stands)

  // It starts from what stood, keeps the certificate, and really alters something.
  claim if succeeds and result is some(effect) {
    effect.was() == status.standing()
      and effect.now() != effect.was()
      and effect.status().latest.certificate == status.latest.certificate
  }

  // With or without an effect, the calibration is left as it was asked to be.
  claim if succeeds {
    after = result?.status() else status
    match self {
      :withdraw => after == Status { ..status, stands: false }
      :reinstate => after == Status { ..status, stands: true }
      :correct(to) => after.stands
        and after.latest.at == (to.at else status.latest.at)
        and after.latest.instrument == (to.instrument else status.latest.instrument)
        and after.latest.reference == (to.reference else status.latest.reference)
    }
  }

  latest = status.latest
  match self {
    :withdraw => if status.stands { :withdraw(latest) } else { none }
    :reinstate => if status.stands { none } else { :reinstate(latest) }
    :correct(correction) => {
      if not status.stands { fail Refusal.withdrawn(latest.certificate) }
      now = Calibration {
        ..latest,
        at: correction.at else latest.at,
        instrument: correction.instrument else latest.instrument,
        reference: correction.reference else latest.reference,
      }

      if now == latest { none } else { :correct(latest, now) }
    }
  }
}

// When a change was made, who made it and why.
pub data Signature { on: Moment, by: Text, reason: Text }

pub data Change is Bytes { signature: Signature, effect: Effect }

pub fn Change.certificate(self) -> Str {
  match @effect {
    :correct(_, each) | :withdraw(each) | :reinstate(each) => each.certificate
  }
}

// How these changes leave each certificate that they're of.
pub fn statuses(changes: [Change]) -> Map<Text, Status> {
  claim every certificate: Text { result.get(certificate) == last_status(changes, certificate) }

  var latest = Map<Text, Status>()
  for change in changes { latest[change.certificate()] = change.effect.status() }

  latest
}

// The changed calibrations that stand.
pub fn latest_versions(changes: [Change]) -> List<Calibration> {
  claim every each: Calibration {
    result.has(each)
      == (last_status(changes, each.certificate) == Status { latest: each, stands: true })
  }

  statuses(changes).filter_map((_, status) => status.standing())
}

// The changed calibrations, as they were first entered.
pub fn first_versions(changes: [Change]) -> List<Calibration> {
  claim every each: Calibration {
    result.has(each) == any certificate: Text { first_version(changes, certificate) == each }
  }

  var seen = Set<Str>(), versions = List<Calibration>()
  for done, change in changes {
    invariant every certificate: Text {
      seen.has(certificate) == (last_status(changes[..done], certificate) is not none)
    }

    invariant every each: Calibration {
      versions.has(each)
        == any certificate: Text { first_version(changes[..done], certificate) == each }
    }

    if seen.add(change.certificate()) and change.effect.was() is some(was) { versions.push(was) }
  }

  versions
}

// Refuses a certificate that was never stored.
pub fn status_of(edit history: History, all: [Change], certificate: Str) -> Status {
  // It's what stands under that certificate, and one that was entered is never refused.
  claim if succeeds { blocks.load never failed }
  claim every entered: List<Calibration> {
    every stood: List<Calibration> {
      if history.agrees_with(stood)
          and is_what_stands(stood, entered, all)
          and leads_from(entered, all)
          and entered.all_distinct(each => each.certificate) {
        if succeeds {
          result.latest.certificate == certificate
            and was_entered(certificate, entered)
            and is_standing_under(result.standing(), certificate, entered, all)
        } else {
          not (fails Refusal and was_entered(certificate, entered))
        }
      }
    }
  } by {
    standing.starts_as_entered(entered, all, certificate)
  }

  if statuses(all).get(certificate) is some(status) { return status }
  latest = history.first(Range { order: :certificate, name: certificate })
    else fail Refusal.unknown_certificate(certificate)
  Status { latest, stands: true }
}
