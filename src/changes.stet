// Corrections, withdrawals and reinstatements, and the rules for each.
import bytes { Bytes }
import ./calibration { Calibration }
import ./refusal { Refusal }

pub type Request = correct(Correction) | withdraw | reinstate

// What's none is kept as it is.
pub data Correction { at: Moment? = none, instrument: Text? = none, reference: Text? = none }

// A stored calibration with its latest values, which it keeps while it's withdrawn.
pub data Status { latest: Calibration, stands: Bool }

pub fn Status.standing(self) -> Calibration? {
  if @stands { @latest } else { none }
}

pub type Effect =
  | correct(was: Calibration, now: Calibration)
  | withdraw(was: Calibration)
  | reinstate(now: Calibration)

pub fn Effect.command(self) -> Str {
  match self {
    :correct(_, _) => "correct"
    :withdraw(_) => "withdraw"
    :reinstate(_) => "reinstate"
  }
}

// Returns none where the calibration didn't stand.
pub fn Effect.was(self) -> Calibration? {
  match self {
    :correct(was, _) | :withdraw(was) => was
    :reinstate(_) => none
  }
}

pub fn Effect.now(self) -> Calibration? { @status().standing() }

// The calibration as it stood and as it now stands.
pub fn Effect.versions(self) -> List<Calibration> {
  match self {
    :correct(was, now) => [was, now]
    :withdraw(each) | :reinstate(each) => [each]
  }
}

// How it leaves its calibration.
pub fn Effect.status(self) -> Status {
  match self {
    :correct(_, now) | :reinstate(now) => Status { latest: now, stands: true }
    :withdraw(was) => Status { latest: was, stands: false }
  }
}

// Returns none if the request would alter nothing.
pub fn Request.effect_on(self, status: Status) -> Effect? {
  latest = status.latest
  match self {
    :withdraw => if status.stands { :withdraw(latest) } else { none }
    :reinstate => if status.stands { none } else { :reinstate(latest) }
    :correct(correction) => {
      if not status.stands { fail Refusal.withdrawn(latest.certificate) }
      now = Calibration {
        ..latest,
        at: correction.at else latest.at,
        instrument: correction.instrument else latest.instrument,
        reference: correction.reference else latest.reference,
      }

      if now == latest { none } else { :correct(latest, now) }
    }
  }
}

// When a change was made, who made it and why.
pub data Signature { on: Moment, by: Text, reason: Text }

pub data Change is Bytes { signature: Signature, effect: Effect }

pub fn Change.certificate(self) -> Str {
  match @effect {
    :correct(_, each) | :withdraw(each) | :reinstate(each) => each.certificate
  }
}

// How these changes leave each certificate that they're of.
pub fn statuses(changes: [Change]) -> Map<Text, Status> {
  var latest = Map<Text, Status>()
  for change in changes { latest[change.certificate()] = change.effect.status() }
  latest
}

// The changed calibrations that stand.
pub fn latest_versions(changes: [Change]) -> List<Calibration> {
  statuses(changes).filter_map((_, status) => status.standing())
}

// The changed calibrations, as they were first entered.
pub fn first_versions(changes: [Change]) -> List<Calibration> {
  var seen = Set<Str>(), versions = List<Calibration>()
  for change in changes {
    if seen.add(change.certificate()) and change.effect.was() is some(was) { versions.push(was) }
  }

  versions
}
