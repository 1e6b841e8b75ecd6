// Corrections, withdrawals and reinstatements, and the rules for each.
import ./calibration { Calibration }
import ./refusal { Refusal }

pub type Request = correct(Correction) | withdraw | reinstate

// What's none is kept as it is.
pub data Correction { at: Moment? = none, instrument: Text? = none, reference: Text? = none }

// A stored calibration with its latest values, which it keeps while it's withdrawn.
pub data Status { latest: Calibration, stands: Bool }

pub fn Status.standing(self) -> Calibration? {
  if @stands { @latest } else { none }
}

pub type Effect =
  | correct(was: Calibration, now: Calibration)
  | withdraw(was: Calibration)
  | reinstate(now: Calibration)

// Returns none where the calibration didn't stand.
pub fn Effect.was(self) -> Calibration? {
  match self {
    :correct(was, _) | :withdraw(was) => was
    :reinstate(_) => none
  }
}

pub fn Effect.now(self) -> Calibration? { @status().standing() }

// How it leaves its calibration.
pub fn Effect.status(self) -> Status {
  match self {
    :correct(_, now) | :reinstate(now) => Status { latest: now, stands: true }
    :withdraw(was) => Status { latest: was, stands: false }
  }
}

// Returns none if the request would alter nothing.
pub fn Request.effect_on(self, status: Status) -> Effect? {
  latest = status.latest
  match self {
    :withdraw => if status.stands { :withdraw(latest) } else { none }
    :reinstate => if status.stands { none } else { :reinstate(latest) }
    :correct(correction) => {
      if not status.stands { fail Refusal.withdrawn(latest.certificate) }
      now = Calibration {
        ..latest,
        at: correction.at else latest.at,
        instrument: correction.instrument else latest.instrument,
        reference: correction.reference else latest.reference,
      }

      if now == latest { none } else { :correct(latest, now) }
    }
  }
}
