// Generated runs of entries, changes and saves, against a model that's written from the rules.
import system { FakeDisk }
import ./calibration { Calibration }
import ./changes { Correction, Request, Signature }
import ./fixtures { history_of }
import ./history { History }
import ./model { Day, Event, Gauge, day, expect_right, fault_of }
import ./planner { Strategy }
import ./refusal { Refusal }
import ./store { Store }
import ./trace { Fault, Trace }

with Fs, Disk, FileInfo, FileControl = FakeDisk.new()

// With so few certificates, each is changed and entered again many times.
type Number = Int where 0 <= it <= 5

type Step =
  | enter(Number, Event)
  | enter_all_again
  | correct(Number, day: Day?, instrument: Gauge?, reference: Gauge?)
  | withdraw(Number)
  | reinstate(Number)
  | save(Gauge, Day)

type Start = List<Event> where it.size <= 5
type Steps = List<Step> where it.size <= 20

// `past` has every row that has stood, in order, and `record` has each change's before and after.
data Model {
  standing: List<Calibration> = [],
  past: List<Calibration> = [],
  record: List<(Calibration?, Calibration?)> = [],
}

fn Model.names(self, name: Str) -> Bool {
  @standing.any(each => each.instrument == name or each.reference == name)
}

// The traces that these rows would mark, and those whose gauge is no longer in the model.
fn marked_by(traces: [(Text, Trace)], rows: [Calibration], model: Model) -> List<Text> {
  traces
    .filter(
      ((_, trace)) => not model.names(trace.fault.instrument) or rows.any(row => {
        trace.periods.any(period => {
          (period.instrument == row.instrument or period.instrument == row.reference)
            and period.start <= row.at <= (period.cleared_by?.at else row.at)
        })
      })
    )
    .map(((name, _)) => copy name)
}

fn current_traces(lab: Store) -> List<(Text, Trace)> {
  lab.saved_traces()
    .filter(saved => saved.outdated_by is none)
    .map(saved => (copy saved.name, lab.load_trace(saved.name)))
}

fn Model.enter(edit self, edit lab: Store, row: Calibration) {
  traces = current_traces(lab)
  if @past.has(row) {
    receipt = lab.enter([row])
    expect receipt.repeated == 1 and receipt.skipped.is_empty() == @standing.has(row)
  } else if @past.any(each => each.certificate == row.certificate) {
    expect lab.enter([row]) fails Refusal.certificate_taken(_)
  } else {
    is_new = not @names(row.reference) and row.reference != row.instrument
    @standing.push(row)
    @past.push(row)
    receipt = lab.enter([row])
    expect receipt.stored == 1 and receipt.new_references.is_empty() != is_new
    expect receipt.outdated == marked_by(traces, [row], self)
  }
}

fn Model.amend(edit self, edit lab: Store, number: Number, request: Request) {
  certificate = "C{number}"
  signature = Signature { on: day(0), by: "QA", reason: "Mistyped" }
  last = copy @past.last_where(each => each.certificate == certificate) else {
    expect lab.amend(certificate, request, signature) fails Refusal.unknown_certificate(_)
    return
  }

  was: Calibration? = if @standing.has(last) { last } else { none }
  var now: Calibration? = if request is :withdraw { none } else { last }
  if request is :correct(to) and edit now is some(row) {
    if was is none {
      expect lab.amend(certificate, request, signature) fails Refusal.withdrawn(_)
      return
    }

    if to.at is some(at) { row.at = at }
    if to.instrument is some(name) { row.instrument = name }
    if to.reference is some(name) { row.reference = name }
  }

  traces = current_traces(lab)
  outcome = lab.amend(certificate, request, signature)
  expect (outcome is none) == (was == now)
  receipt = outcome else return
  is_new = now is some(row) and not @names(row.reference) and row.reference != row.instrument
  expect receipt.new_references.is_empty() != is_new

  @record.push((was, now))
  @standing.retain(each => each.certificate != certificate)
  if now is some(row) {
    @standing.push(row)
    @past.push(row)
  }

  expect receipt.outdated == marked_by(traces, [was, now].filter_map(each => copy each), self)
}

// Returns none if it's refused.
fn traced(edit history: History, fault: Fault, strategy: Strategy) -> (Trace, Int)? {
  outcome = planner.run(edit history, fault, strategy) catch Refusal(_) { return none }
  (outcome.trace, outcome.plan.sweep_size)
}

fn Model.expect_same(self, lab: Store) {
  var history = lab.history(), listed = List<Calibration>()
  history.scan_all(:time, each => listed.push(each))
  expect listed == @standing.sorted_by(each => (each.at, each.reference[..], each.certificate[..]))
  expect lab.changes().map(each => (each.effect.was(), each.effect.now())) == @record
  for (_, saved) in current_traces(lab) {
    expect_right(saved, @standing, saved.fault)
    expect planner.run(edit history, saved.fault).trace == saved
  }
}

test "a store that's been changed acts as a new one of what stands" (start: Start, steps: Steps) {
  store.create("changed")
  var lab = Store.open_to_edit("changed"), model = Model {}
  for number, event in start { model.enter(edit lab, event.calibration(number)) }
  for step in steps {
    match step {
      :enter(number, event) => model.enter(edit lab, event.calibration(number))
      :enter_all_again => expect lab.enter(copy model.past).repeated == model.past.size
      :correct(number, at, instrument, reference) => model.amend(
        edit lab,
        number,
        :correct(Correction {
          at: at.map(each => day(each)),
          instrument: instrument?.name,
          reference: reference?.name,
        }),
      )
      :withdraw(number) => model.amend(edit lab, number, :withdraw)
      :reinstate(number) => model.amend(edit lab, number, :reinstate)
      :save(gauge, since) => if model.names(gauge.name) {
        _ = lab.trace_and_save("{gauge.name}{since}", fault_of(gauge, since))
      }
    }

    lab.tidy()
    model.expect_same(lab)
  }

  var changed = lab.history(), new = history_of(model.standing)
  for gauge in Gauge.all {
    for strategy in Strategy.all {
      fault = fault_of(gauge, 1)
      expect traced(edit changed, fault, strategy) == traced(edit new, fault, strategy)
    }
  }
}
