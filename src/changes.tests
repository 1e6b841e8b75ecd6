import ./model { day }

const entered = Calibration { certificate: "C1", at: day(1), instrument: "jig", reference: "Mic" }
const in_force = Status { latest: entered, stands: true }
const withdrawn = Status { latest: entered, stands: false }

test "a correction keeps what it isn't given" {
  (correction, now) = each(
    (Correction { at: day(2) }, Calibration { ..entered, at: day(2) }),
    (Correction { instrument: "scale" }, Calibration { ..entered, instrument: "scale" }),
    (Correction { at: day(1), reference: "mic" }, Calibration { ..entered, reference: "mic" }),
  )

  expect Request.correct(correction).effect_on(in_force) == :correct(entered, now)
}

test "a withdrawn calibration comes back as it was, and can't be corrected until then" {
  expect Request.withdraw.effect_on(in_force)?.status() == withdrawn
  expect Request.reinstate.effect_on(withdrawn)?.status() == in_force
  correction = Correction { reference: each("mic", "Mic") }
  expect Request.correct(correction).effect_on(withdrawn) fails Refusal.withdrawn("C1")
}

test "a request that would alter nothing has no effect" {
  expect Request.withdraw.effect_on(withdrawn) is none
  expect Request.reinstate.effect_on(in_force) is none
  expect Request.correct(Correction { at: day(1), instrument: "jig" }).effect_on(in_force) is none
}
