// Decides whether new or changed calibrations could alter a trace.
//
// The tracer passes over a calibration unless its instrument or its reference is suspect at the
// time. So a trace stands as long as no calibration comes or goes that mentions an instrument
// within its periods, and its gauge can still be traced.
import ./blocks
import ./calibration { Calibration }
import ./changes { Effect }
import ./history { History }
import ./rules { is_right }
import ./trace { Fault, Period, Trace }
import ./uniqueness { have_same_findings, right_traces_agree }

// A calibration mentions two instruments: the one that it's of, and the one that it's from.
data Mention { instrument: Str, at: Moment, certificate: Str }

fn Mention.is_before(self, instrument: Str, at: Moment) -> Bool {
  @instrument < instrument or (@instrument == instrument and @at < at)
}

// New calibrations, sorted once so that each period of each saved trace takes one binary search.
pub type Batch { pub readonly calibrations: [Calibration], mentions: List<Mention> }
  claim every i in 0..@mentions.size {
    every j in 0..i {
      not @mentions[i].is_before(@mentions[j].instrument, @mentions[j].at)
    }
  }
  claim every each in @calibrations {
    @mentions.has(mention_of(each.instrument, each))
      and @mentions.has(mention_of(each.reference, each))
  }
  claim every mention in @mentions {
    any each in @calibrations {
      mention == mention_of(each.instrument, each) or mention == mention_of(each.reference, each)
    }
  }

pub fn Batch.new(calibrations: [Calibration]) -> Batch {
  claim result.calibrations == calibrations

  var mentions = List<Mention>()
  for each in calibrations {
    mentions.push(mention_of(each.instrument, each))
    mentions.push(mention_of(each.reference, each))
  }

  mentions.sort_with((a, b) => a.is_before(b.instrument, b.at))
  Batch { calibrations, mentions }
}

fn mention_of(instrument: Str, calibration: Calibration) -> Mention {
  Mention { instrument, at: calibration.at, certificate: calibration.certificate }
}

// Whether a calibration is of this period's instrument, or from it, during the period.
pub spec fn touches(calibration: Calibration, period: Period) -> Bool {
  (calibration.instrument == period.instrument or calibration.reference == period.instrument)
    and period.start <= calibration.at
    and not (period.cleared_by is some(last) and last.at < calibration.at)
}

pub spec fn is_untouched(periods: [Period], calibrations: [Calibration]) -> Bool {
  every period in periods {
    every each in calibrations { not touches(each, period) }
  }
}

pub spec fn is_touched_by(
  periods: [Period],
  calibrations: [Calibration],
  certificate: Str,
) -> Bool {
  any period in periods {
    any each in calibrations { each.certificate == certificate and touches(each, period) }
  }
}

// A right trace that no new calibration touches is still right, so it has the periods and the
// certificates that tracing again would find.
pub proof fn untouched_trace_stands(
  saved: Trace,
  again: Trace,
  fault: Fault,
  stored: [Calibration],
  fresh: [Calibration],
) {
  require is_right(saved, fault, stored), is_untouched(saved.periods, fresh)
  claim is_right(saved, fault, stored + fresh)
  claim if is_right(again, fault, stored + fresh) { have_same_findings(saved, again) } by {
    right_traces_agree(saved, again, fault, stored + fresh)
  }
}

// So is one that's touched by no calibration that comes or goes.
pub proof fn trace_outlasts_change(
  saved: Trace,
  again: Trace,
  fault: Fault,
  stood: [Calibration],
  stands: [Calibration],
  effect: Effect,
) {
  require is_right(saved, fault, stood), is_untouched(saved.periods, effect.versions())
  require every each: Calibration {
    stands.has(each) == (effect.now() == each or (stood.has(each) and effect.was() != each))
  }

  claim is_right(saved, fault, stands)
  claim if is_right(again, fault, stands) { have_same_findings(saved, again) } by {
    right_traces_agree(saved, again, fault, stands)
  }
}

// Returns a certificate that could alter the trace that has these periods, if there is one.
pub fn Batch.could_alter(self, periods: [Period]) -> Text? {
  claim match result {
    none => is_untouched(periods, @calibrations)
    some(certificate) => is_touched_by(periods, @calibrations, certificate)
  }

  for period in periods {
    first = @mentions.partition_point(each => each.is_before(period.instrument, period.start))
    mention = @mentions.get(first) else continue
    if mention.instrument == period.instrument and period.covers(mention.at) {
      return copy mention.certificate
    }
  }

  none
}

// Returns the names that a change leaves in no standing calibration, each with its certificate. The
// history is the one from before it.
pub fn names_lost(edit history: History, effect: Effect) -> Map<Text, Text> {
  claim if succeeds { blocks.load never failed }
  claim every stood: List<Calibration> {
    if succeeds and history.agrees_with(stood) {
      every name: Text {
        result.get(name)
          == if is_lost(name, effect, stood) { effect.was()?.certificate } else { none }
      }
    }
  }

  var lost = Map<Text, Text>()
  was = effect.was() else return lost
  for name in [was.instrument[..], was.reference[..]] {
    is_kept = effect.now() is some(now) and (now.instrument == name or now.reference == name)
    if not is_kept and not history.knows_besides(name, was.certificate) {
      lost[name] = was.certificate
    }
  }

  lost
}

spec fn is_lost(name: Str, effect: Effect, stood: [Calibration]) -> Bool {
  effect.was() is some(was)
    and was.mentions(name)
    and not (effect.now() is some(now) and now.mentions(name))
    and every each in stood {
      each.certificate == was.certificate or not each.mentions(name)
    }
}
