// A quick search for a calibration that touches one of a trace's periods.
import ./calibration { Calibration }
import ./marks { is_touched_by, is_untouched }
import ./trace { Period }

// A calibration mentions two instruments: the one that it's of, and the one that it's from.
data Mention { instrument: Str, at: Moment, certificate: Str }

fn Mention.is_before(self, instrument: Str, at: Moment) -> Bool {
  @instrument < instrument or (@instrument == instrument and @at < at)
}

// Calibrations, sorted once so that each period of each saved trace takes one binary search.
pub type Batch { pub readonly calibrations: [Calibration], mentions: List<Mention> }
  claim every i in 0..@mentions.size {
    every j in 0..i {
      not @mentions[i].is_before(@mentions[j].instrument, @mentions[j].at)
    }
  }
  claim every each in @calibrations {
    @mentions.has(mention_of(each.instrument, each))
      and @mentions.has(mention_of(each.reference, each))
  }
  claim every mention in @mentions {
    any each in @calibrations {
      mention == mention_of(each.instrument, each) or mention == mention_of(each.reference, each)
    }
  }

pub fn Batch.new(calibrations: [Calibration]) -> Batch {
  claim result.calibrations == calibrations

  var mentions = List<Mention>()
  for each in calibrations {
    mentions.push(mention_of(each.instrument, each))
    mentions.push(mention_of(each.reference, each))
  }

  mentions.sort_with((a, b) => a.is_before(b.instrument, b.at))
  Batch { calibrations, mentions }
}

fn mention_of(instrument: Str, calibration: Calibration) -> Mention {
  Mention { instrument, at: calibration.at, certificate: calibration.certificate }
}

// Returns a certificate that could alter the trace that has these periods, if there is one.
pub fn Batch.could_alter(self, periods: [Period]) -> Text? {
  claim match result {
    none => is_untouched(periods, @calibrations)
    some(certificate) => is_touched_by(periods, @calibrations, certificate)
  }

  for period in periods {
    first = @mentions.partition_point(each => each.is_before(period.instrument, period.start))
    mention = @mentions.get(first) else continue
    if mention.instrument == period.instrument and period.covers(mention.at) {
      return copy mention.certificate
    }
  }

  none
}
