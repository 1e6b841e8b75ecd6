// Decides whether new calibrations could alter a trace.
//
// The tracer passes over a calibration unless its instrument or its reference is suspect at the
// time. So a trace stands as long as no new calibration mentions an instrument within its periods.
import ./calibration { Calibration }
import ./trace { Period }

// A calibration mentions two instruments: the one that it's of, and the one that it's from.
data Mention { instrument: Str, at: Moment, certificate: Str }

fn Mention.is_before(self, instrument: Str, at: Moment) -> Bool {
  @instrument < instrument or (@instrument == instrument and @at < at)
}

// New calibrations, sorted once so that each period of each saved trace takes one binary search.
pub type Batch { mentions: List<Mention> }

pub fn Batch.new(calibrations: [Calibration]) -> Batch {
  var mentions = List<Mention>()
  for each in calibrations {
    mentions.push(Mention {
      instrument: each.instrument,
      at: each.at,
      certificate: each.certificate,
    })

    mentions.push(Mention {
      instrument: each.reference,
      at: each.at,
      certificate: each.certificate,
    })
  }

  mentions.sort_with((a, b) => a.is_before(b.instrument, b.at))
  Batch { mentions }
}

// Returns a certificate that could alter the trace that has these periods, if there is one.
pub fn Batch.could_alter(self, periods: [Period]) -> Text? {
  for period in periods {
    first = @mentions.partition_point(each => each.is_before(period.instrument, period.start))
    mention = @mentions.get(first) else continue
    if mention.instrument == period.instrument and period.covers(mention.at) {
      return copy mention.certificate
    }
  }

  none
}
