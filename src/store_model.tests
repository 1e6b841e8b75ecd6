// A model of the whole store that's written from the rules, and generated runs of entries, changes
// and saves that compare the two.
import system { FakeDisk }
import ./calibration { Calibration }
import ./changes { Correction, Request, Signature }
import ./fixtures { history_of, report_of }
import ./history { History }
import ./model { Day, Event, Gauge, day, expect_right, fault_of }
import ./planner { Strategy }
import ./refusal { Refusal }
import ./store { Store }
import ./trace { Fault, Trace }

with Fs, Disk, FileInfo, FileControl = FakeDisk.new()

// With so few certificates, each is changed and entered again many times.
type Number = Int where 0 <= it <= 5

type Step =
  | enter(Number, Event)
  | enter_all_again
  | correct(Number, day: Day?, instrument: Gauge?, reference: Gauge?)
  | withdraw(Number)
  | reinstate(Number)
  | save(Gauge, Day)
  | enter_two(Event, Event)
  | go_back(ago: Number)

type Start = List<Event> where it.size <= 5
type Steps = List<Step> where it.size <= 20

// `past` has every row that has stood, in order, and `record` has each change's before and after.
// `marks` has each marked trace's certificate, with what stood under it just before the mark, and
// `found_again` has what tracing gave when a trace's mark came off.
data Model {
  standing: List<Calibration> = [],
  past: List<Calibration> = [],
  record: List<(Calibration?, Calibration?)> = [],
  marks: Map<Text, (Text, Calibration?)> = Map(),
  found_again: Map<Text, Trace> = Map(),
}

fn Model.names(self, name: Str) -> Bool {
  @standing.any(each => each.instrument == name or each.reference == name)
}

// The traces that these rows would mark, and those whose gauge is no longer in the model.
fn marked_by(traces: [(Text, Trace)], rows: [Calibration], model: Model) -> List<Text> {
  traces
    .filter(
      ((_, trace)) => not model.names(trace.fault.instrument) or rows.any(row => {
        trace.periods.any(period => {
          (period.instrument == row.instrument or period.instrument == row.reference)
            and period.start <= row.at <= (period.cleared_by?.at else row.at)
        })
      })
    )
    .map(((name, _)) => copy name)
}

fn current_traces(lab: Store) -> List<(Text, Trace)> {
  lab.saved_traces()
    .filter(saved => saved.outdated_by is none)
    .map(saved => (copy saved.name, lab.load_trace(saved.name)))
}

fn Model.enter(edit self, edit lab: Store, row: Calibration) {
  traces = current_traces(lab)
  if @past.has(row) {
    receipt = lab.enter([row])
    expect receipt.repeated == 1 and receipt.skipped.is_empty() == @standing.has(row)
  } else if @past.any(each => each.certificate == row.certificate) {
    expect lab.enter([row]) fails Refusal.certificate_taken(_)
  } else {
    is_new = not @names(row.reference) and row.reference != row.instrument
    @standing.push(row)
    @past.push(row)
    receipt = lab.enter([row])
    expect receipt.stored == 1 and receipt.new_references.is_empty() != is_new
    expect receipt.outdated == marked_by(traces, [row], self)
    for name in receipt.outdated { @marks[name] = (row.certificate, none) }
  }
}

// Enters two new rows at once. A mark may name either, if that one touches the trace.
fn Model.enter_two(edit self, edit lab: Store, first: Event, second: Event) {
  traces = current_traces(lab)
  rows = [first.calibration(10 + @past.size), second.calibration(11 + @past.size)]
  @standing.extend(rows)
  @past.extend(rows)
  expect lab.enter(copy rows[..]).outdated == marked_by(traces, rows, self)
  for name in marked_by(traces, rows, self) {
    named = rows.first_where(row => lab.saved_trace(name).outdated_by == row.certificate)
      else panic("a mark names one of the entry's rows")
    expect marked_by(traces, [named], self).has(name)
    @marks[name] = (named.certificate, none)
  }
}

fn Model.make_change(edit self, edit lab: Store, certificate: Str, request: Request) {
  signature = Signature { on: day(0), by: "QA", reason: "Mistyped" }
  last = copy @past.last_where(each => each.certificate == certificate) else {
    expect lab.make_change(certificate, request, signature) fails Refusal.unknown_certificate(_)
    return
  }

  was: Calibration? = if @standing.has(last) { last } else { none }
  var now: Calibration? = if request is :withdraw { none } else { last }
  if request is :correct(to) and edit now is some(row) {
    if was is none {
      expect lab.make_change(certificate, request, signature) fails Refusal.withdrawn(_)
      return
    }

    if to.at is some(at) { row.at = at }
    if to.instrument is some(name) { row.instrument = name }
    if to.reference is some(name) { row.reference = name }
  }

  traces = current_traces(lab)
  outcome = lab.make_change(certificate, request, signature)
  expect (outcome is none) == (was == now)
  receipt = outcome else return
  is_new = now is some(row) and not @names(row.reference) and row.reference != row.instrument
  expect receipt.new_references.is_empty() != is_new

  @record.push((was, now))
  @standing.retain(each => each.certificate != certificate)
  if now is some(row) {
    @standing.push(row)
    @past.push(row)
  }

  expect receipt.outdated == marked_by(traces, [was, now].filter_map(each => copy each), self)
  expect receipt.current_again == @unmark(lab, certificate, now)
  for name in receipt.outdated { @marks[name] = (certificate, was) }
}

// A mark comes off when its certificate is back as it was, unless the report would now differ.
fn Model.unmark(edit self, lab: Store, certificate: Text, now: Calibration?) -> List<Text> {
  var history = lab.history(), names = List<Text>()
  for saved in lab.saved_traces() {
    if @marks.get(saved.name) != (certificate, now) { continue }
    (again, _) = traced(edit history, saved.fault, :sweep) else continue
    if report_of(again) != report_of(lab.load_trace(saved.name)) { continue }
    _ = @marks.swap_remove(saved.name)
    @found_again[saved.name] = again
    names.push(saved.name)
  }

  names
}

// Puts a certificate back to `to`, in as few changes as it takes.
fn Model.go_back(edit self, edit lab: Store, certificate: Str, to: Calibration?) {
  row = to else return @make_change(edit lab, certificate, :withdraw)
  @make_change(edit lab, certificate, :reinstate)
  correction = Correction { at: row.at, instrument: row.instrument, reference: row.reference }
  @make_change(edit lab, certificate, :correct(correction))
}

// Each entered row and each change, with its certificate and what stood under that before.
fn Model.earlier_states(self) -> List<(Text, Calibration?)> {
  @past.map(row => (copy row.certificate, none))
    + @record.filter_map(((was, now)) => (copy (try (was else now)).certificate, copy was))
}

// Returns none if it's refused.
fn traced(edit history: History, fault: Fault, strategy: Strategy) -> (Trace, Int)? {
  outcome = planner.run(edit history, fault, strategy) catch Refusal(_) { return none }
  (outcome.trace, outcome.plan.sweep_size)
}

fn Model.expect_same(self, lab: Store) {
  var history = lab.history(), listed = List<Calibration>()
  history.scan_all(:time, each => listed.push(each))
  expect listed == @standing.sorted_by(each => (each.at, each.reference[..], each.certificate[..]))
  expect lab.changes().map(each => (each.effect.was(), each.effect.now())) == @record
  for saved in lab.saved_traces() { expect saved.outdated_by == @marks.get(saved.name)?.0 }
  for (name, saved) in current_traces(lab) {
    found = @found_again.get(name) else saved
    expect_right(found, @standing, saved.fault)
    expect planner.run(edit history, saved.fault).trace == found
    expect report_of(found) == report_of(saved)
  }
}

fn Model.take_step(edit self, edit lab: Store, step: Step) {
  match step {
    :enter(number, event) => @enter(edit lab, event.calibration(number))
    :enter_two(first, second) => @enter_two(edit lab, first, second)
    :enter_all_again => expect lab.enter(copy @past).repeated == @past.size
    :correct(number, at, instrument, reference) => @make_change(
      edit lab,
      "C{number}",
      :correct(Correction {
        at: at.map(each => day(each)),
        instrument: instrument?.name,
        reference: reference?.name,
      }),
    )
    :withdraw(number) => @make_change(edit lab, "C{number}", :withdraw)
    :reinstate(number) => @make_change(edit lab, "C{number}", :reinstate)
    :go_back(ago) => if @earlier_states().reversed().get(ago) is some((certificate, was)) {
      @go_back(edit lab, certificate, was)
    }
    :save(gauge, since) => if @names(gauge.name) {
      name = "{gauge.name}{since}"
      _ = lab.trace_and_save(name, fault_of(gauge, since))
      _ = @marks.swap_remove(name)
      _ = @found_again.swap_remove(name)
    }
  }

  lab.tidy()
}

test "a store that's been changed acts as a new one of what stands" (start: Start, steps: Steps) {
  store.create("changed")
  var lab = Store.open_to_edit("changed"), model = Model {}
  for number, event in start { model.enter(edit lab, event.calibration(number)) }
  for step in steps {
    model.take_step(edit lab, step)
    model.expect_same(lab)
  }

  var changed = lab.history(), new = history_of(model.standing)
  for gauge in Gauge.all {
    for strategy in Strategy.all {
      fault = fault_of(gauge, 1)
      expect traced(edit changed, fault, strategy) == traced(edit new, fault, strategy)
    }
  }
}

type FewSteps = List<Step> where it.size <= 6

// Every gauge has a saved trace here, so that most steps make a mark or happen behind one.
test "marks come off as the rules say, whatever happens behind them" (
  start: Start,
  since: Day,
  steps: FewSteps,
) {
  store.create("changed")
  var lab = Store.open_to_edit("changed"), model = Model {}
  for number, event in start { model.enter(edit lab, event.calibration(number)) }
  for gauge in Gauge.all { model.take_step(edit lab, :save(gauge, since)) }
  for step in steps { model.take_step(edit lab, step) }
  for (certificate, was) in model.marks.values() {
    model.go_back(edit lab, certificate, was)
    model.expect_same(lab)
  }
}

test "a step that's undone straight away leaves current each trace that was" (
  start: Start,
  since: Day,
  steps: FewSteps,
) {
  store.create("changed")
  var lab = Store.open_to_edit("changed"), model = Model {}
  for number, event in start { model.enter(edit lab, event.calibration(number)) }
  for gauge in Gauge.all { model.take_step(edit lab, :save(gauge, since)) }
  for step in steps {
    (traces, stood) = (current_traces(lab), copy model.standing)
    model.take_step(edit lab, step)
    moved = (stood + model.standing).filter(row => stood.has(row) != model.standing.has(row))
    slip = moved.first() else continue
    if moved.any(row => row.certificate != slip.certificate) { continue }
    was = copy stood.first_where(row => row.certificate == slip.certificate)
    model.go_back(edit lab, slip.certificate, was)
    expect traces.all(each => current_traces(lab).has(each))
  }
}
