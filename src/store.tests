import system { FakeDisk }
import ./blocks { Damaged }
import ./changes { Correction }
import ./history { Range }
import ./model { Day, Event, Gauge, day, expect_right, fault_of }
import ./saved_trace { Unreadable }

with Fs, Disk, FileInfo, FileControl = FakeDisk.new()

fn numbered(number: Int) -> Calibration {
  Calibration { certificate: "C{number}", at: day(number), instrument: "b", reference: "a" }
}

fn enter(calibrations: [Calibration]) -> EntryReceipt {
  var store = Store.open_to_edit("lab")
  receipt = store.enter(copy calibrations)
  store.tidy()
  receipt
}

const signature = Signature { on: day(0), by: "QA", reason: "Mistyped" }

fn make_change(certificate: Str, request: Request) -> ChangeReceipt? {
  var store = Store.open_to_edit("lab")
  receipt = store.make_change(certificate, request, signature)
  store.tidy()
  receipt
}

fn save_trace(name: Str, fault: Fault) {
  var store = Store.open_to_edit("lab")
  _ = store.trace_and_save(name, fault)
}

fn stored() -> List<Calibration> {
  var history = Store.open_to_read("lab").history(), all = List<Calibration>()
  history.scan_all(:time, each => all.push(each))
  all
}

test "a repeated calibration is stored once" {
  create("lab")
  expect enter([numbered(2), numbered(1), numbered(2)]) == EntryReceipt {
    stored: 2,
    repeated: 1,
    new_references: [FirstUse { reference: "a", certificate: "C2" }],
  }

  expect enter([numbered(0), numbered(1)]) == EntryReceipt { stored: 1, repeated: 1 }
  expect enter([]) == EntryReceipt { stored: 0, repeated: 0 }
  expect stored() == List.filled_by(3, numbered)
}

test "a certificate can't record two calibrations, and its whole batch is refused" {
  create("lab")
  _ = enter([numbered(1)])
  taken = each(1, 2)
  clash = each(
    Calibration { ..numbered(taken), reference: "c" },
    Calibration { ..numbered(taken), instrument: "c" },
    Calibration { ..numbered(taken), at: day(taken) + 1us },
  )
  expect enter([numbered(0), numbered(2), clash]) fails Refusal.certificate_taken(_)
  expect stored() == [numbered(1)]
}

test "merging loses nothing, and doesn't disturb a reader" {
  create("lab")
  _ = enter([numbered(0)])
  var early = Store.open_to_read("lab").history()
  for count in 2..=60 {
    _ = enter([numbered(count - 1)])
    expect stored() == List.filled_by(count, numbered)
    expect io.list_names("lab").size <= 4
  }

  expect early.first(Range { order: :time }) == numbered(0)
  expect enter(List.filled_by(60, numbered)) == EntryReceipt { stored: 0, repeated: 60 }
}

test "changes outlast merges, and don't disturb a reader" {
  create("lab")
  _ = enter([numbered(0), numbered(1)])
  _ = make_change("C0", :withdraw)
  var early = Store.open_to_read("lab").history()
  corrected = Calibration { ..numbered(1), instrument: "c" }
  _ = make_change("C1", :correct(Correction { instrument: "c" }))
  for number in 2..20 { _ = enter([numbered(number)]) }
  expect stored() == [corrected] + List.filled_by(20, numbered)[2..]
  expect early.first(Range { order: :time }) == numbered(1)

  _ = make_change("C0", :reinstate)
  expect stored()[..2] == [numbered(0), corrected]
  expect Store.open_to_read("lab").changes().map(change => copy change.effect)
    == [:withdraw(numbered(0)), :correct(numbered(1), corrected), :reinstate(numbered(0))]
  expect io.list_names("lab").count(name => name.ends_with(".record")) == 1
}

test "a change that's refused, or that alters nothing, writes nothing" {
  create("lab")
  _ = enter([numbered(0), numbered(1)])
  _ = make_change("C0", :withdraw)
  files = copy Fs.files
  correct = Request.correct(Correction { instrument: "b" })
  expect make_change("C2", each(correct, :withdraw, :reinstate)) fails Refusal.unknown_certificate(
    "C2"
  )
  expect make_change("C0", correct) fails Refusal.withdrawn("C0")
  expect make_change("C0", :withdraw) is none
    and make_change("C1", each(correct, :reinstate)) is none
  expect Fs.files == files
}

test "a trace is marked when the last calibration that names its gauge goes, however long ago" {
  create("lab")
  _ = enter([numbered(0), numbered(1)])
  save_trace("of a", Fault { instrument: "a", since: day(5) })
  save_trace("of b", Fault { instrument: "b", since: day(5) })
  expect make_change("C0", :withdraw) == ChangeReceipt {}
  (request, outdated) = each<(Request, List<Text>)>(
    (:withdraw, ["of a", "of b"]),
    (:correct(Correction { reference: "b" }), ["of a"]),
    (:correct(Correction { instrument: "c" }), ["of b"]),
    (:correct(Correction { instrument: "a", reference: "b" }), []),
    (:correct(Correction { at: day(4) }), []),
  )

  expect make_change("C1", request) == ChangeReceipt { outdated }
}

test "a trace is marked by a calibration that moves out of its periods, or into them" {
  create("lab")
  _ = enter([numbered(0), numbered(6)])
  save_trace("recall", Fault { instrument: "a", since: day(5) })
  (certificate, to) = each(("C6", 4), ("C0", 5))
  expect make_change(certificate, :correct(Correction { at: day(to) }))
    == ChangeReceipt { outdated: ["recall"] }
  store = Store.open_to_read("lab")
  expect store.saved_trace("recall").outdated_by == certificate
}

// A damaged trace can't be compared with a new one.
test "an undoing traces again only if another certificate has been entered or changed" {
  create("lab")
  _ = enter([numbered(0), numbered(1)])
  save_trace("recall", Fault { instrument: "a", since: day(1) })
  _ = make_change("C1", :withdraw)
  Fs.files["lab/2.trace"] = []
  expect make_change("C1", :reinstate) == ChangeReceipt { current_again: ["recall"] }

  save_trace("recall", Fault { instrument: "a", since: day(1) })
  _ = make_change("C1", :withdraw)
  Fs.files["lab/5.trace"] = []
  if each(true, false) {
    _ = enter([numbered(-1)])
  } else {
    _ = make_change("C0", :correct(Correction { at: day(-1) }))
  }

  before = stored()
  expect make_change("C1", :reinstate) fails Unreadable { .. }
  expect stored() == before
  save_trace("recall", Fault { instrument: "a", since: day(1) })
  expect make_change("C1", :reinstate) == ChangeReceipt { outdated: ["recall"] }
}

test "a reference is new again once no standing calibration names it" {
  create("lab")
  _ = enter([numbered(0)])
  new = ChangeReceipt { new_references: [FirstUse { reference: "a", certificate: "C0" }] }
  expect make_change("C0", :withdraw) == ChangeReceipt {} and make_change("C0", :reinstate) == new
  expect make_change("C0", :correct(Correction { at: day(1) })) == ChangeReceipt {}
  expect make_change("C0", :correct(Correction { instrument: "c", reference: "c" }))
    == ChangeReceipt {}
  expect make_change("C0", :correct(Correction { reference: "a" })) == new
}

// C0 is withdrawn, and C1 has gone from the instrument b to c and then to d.
fn make_changed_store() {
  create("lab")
  _ = enter([numbered(0), numbered(1)])
  _ = make_change("C0", :withdraw)
  for instrument in ["c", "d"] { _ = make_change("C1", :correct(Correction { instrument })) }
}

test "every row that once stood is skipped, and its certificate is named once" {
  make_changed_store()
  before = stored()
  versions = ["b", "c", "d"].map(instrument => Calibration { ..numbered(1), instrument })
  expect enter(versions + [numbered(0), numbered(0)]) == EntryReceipt {
    stored: 0,
    repeated: 5,
    skipped: [
      Skipped { certificate: "C1", stands: true },
      Skipped { certificate: "C0", stands: false },
    ],
  }

  expect stored() == before
  _ = make_change("C0", :reinstate)
  expect enter([numbered(0), versions[2]]) == EntryReceipt { stored: 0, repeated: 2 }
}

test "a row that never stood is refused, even if its certificate is withdrawn" {
  make_changed_store()
  before = stored()
  clash = Calibration { ..numbered(each(0, 1)), instrument: "e" }
  expect enter([numbered(0), numbered(2), clash]) fails Refusal.certificate_taken(_)
  expect stored() == before
}

test "a skipped row plays no part in finding new references" {
  create("lab")
  _ = enter([numbered(0)])
  _ = make_change("C0", :withdraw)
  reference = each("a", "b")
  expect enter([
    numbered(0),
    Calibration { ..numbered(1), instrument: "c", reference },
  ]).new_references == [FirstUse { reference, certificate: "C1" }]
}

test "making a store harms nothing that's there" {
  expect stored() fails Refusal.no_store
  create("lab")
  _ = enter([numbered(1)])
  create("lab")
  expect stored() == [numbered(1)]

  io.remove("lab/manifest")
  expect enter([numbered(2)]) fails Refusal.no_store
  expect create("lab") fails Refusal.folder_in_use
  expect io.list_names("lab") == ["1.segment"]
}

test "tidying removes only the store's own leftovers" {
  create("lab")
  for name in ["1.segment", "1.trace", "my.segment", "notes"] { io.save("lab/{name}", "junk") }
  _ = enter([numbered(1)])
  expect io.list_names("lab") == ["1.segment", "manifest", "my.segment", "notes"]
  expect stored() == [numbered(1)]
}

test "tidying removes what's left of a save that was cut short" {
  create("lab")
  leftover = ".partial-tree-of-site"  // This is the sort of name that std gives one.
  io.save("lab/{leftover}", "junk")
  _ = enter([numbered(1)])
  expect io.list_names("lab") == ["1.segment", "manifest"]
}

// A crash leaves one entry uncommitted at most, so more than that can't be taken for a leftover.
test "a manifest that lacks two entries or more is never used" (earlier: u8, later: u8) {
  create("lab")
  _ = enter(List.filled_by(Int(earlier), numbered))
  backup = io.read("lab/manifest")
  for number in 0..2 + Int(later) % 8 { _ = enter([numbered(1000 + number)]) }

  Fs.files["lab/manifest"] = backup
  files = copy Fs.files
  expect Store.open_to_read("lab") fails _
  expect enter([numbered(2000)]) fails _
  expect Fs.files == files
}

// Each change removes the file of the record before it, so even the last one can't be dropped.
test "a manifest that lacks any change to its record is never used" {
  create("lab")
  _ = enter(List.filled_by(4, numbered))
  _ = make_change("C0", :withdraw)
  backup = io.read("lab/manifest")
  for number in 1..=each(1, 2, 3) { _ = make_change("C{number}", :withdraw) }

  Fs.files["lab/manifest"] = backup
  files = copy Fs.files
  expect stored() fails _
  expect Store.open_to_edit("lab") fails _
  expect Fs.files == files
}

test "a file that the store can't have made is never removed" {
  create("lab")
  _ = enter([numbered(1)])
  name = "lab/{each("3", "2026", "01", "+1", "1.1")}{each(".segment", ".trace", ".record")}"
  Fs.files[name] = copy "mine".bytes
  _ = enter([numbered(2)]) catch _ {}
  expect Fs.files.get(name) == "mine".bytes
}

test "a change to any byte of the manifest is noticed" {
  create("lab")
  _ = enter([numbered(1)])
  whole = io.read("lab/manifest")
  for position in 0..whole.size {
    var changed = copy whole
    changed[position] ^= 1
    Fs.files["lab/manifest"] = changed
    expect stored() fails Damaged { .. }
  }
}

// Reads each index from end to end, the record and the saved trace.
fn read_everything() {
  store = Store.open_to_read("lab")
  var history = store.history()
  for order in segment.Order.all {
    history.scan_all(order, _ => {})
  }

  _ = store.changes()
  _ = store.load_trace("recall")
}

test "a segment, a record or a saved trace that's changed, cut short or missing is reported" {
  create("lab")
  _ = enter(List.filled_by(120, numbered))
  _ = enter([numbered(120)])
  save_trace("recall", Fault { instrument: "a", since: day(110) })
  _ = make_change("C5", :correct(Correction { instrument: "c" }))

  expect read_everything() succeeds
  name = each("lab/1.segment", "lab/2.segment", "lab/3.trace", "lab/4.record")
  is_trace = name.ends_with(".trace")
  whole = copy Fs.files[name]
  for position in 0..whole.size by 1 + whole.size / 40 {
    var changed = copy whole
    changed[position] ^= 1
    for contents in [changed, copy whole[..position]] {
      Fs.files[name] = contents
      expect if is_trace {
        read_everything() fails Unreadable { .. }
      } else {
        read_everything() fails Damaged { .. }
      }
    }
  }

  _ = Fs.files.swap_remove(name)
  expect if is_trace {
    read_everything() fails Unreadable { .. }
  } else {
    read_everything() fails io.Error { reason: :missing, .. }
  }
}

type Step = enter(Event) | enter_two(Event, Event) | save(Gauge, Day) | forget_first
type Steps = List<Step> where it.size <= 24

test "a saved trace that's called current is what the model gives now" (steps: Steps) {
  create("lab")

  // These come before any fault, and only make each gauge known.
  var all = Gauge.all.map(gauge => {
    Calibration { certificate: gauge.name, at: day(-1), instrument: gauge.name, reference: "NPL" }
  })

  _ = enter(all)

  var names = List<Text>()
  for step in steps {
    var store = Store.open_to_edit("lab")
    known = all.size
    match step {
      :enter(event) => all.push(event.calibration(known))
      :enter_two(first, second) =>
        all.extend([first.calibration(known), second.calibration(known + 1)])
      :save(gauge, since) => {
        name = "{gauge.name}{since}"
        _ = store.trace_and_save(name, fault_of(gauge, since))
        expect store.saved_trace(name).outdated_by is none
        names.push_unique(name)
      }
      :forget_first => if not names.is_empty() { store.forget_trace(names.remove(0)) }
    }

    _ = store.enter(copy all[known..])
    store.tidy()
    expect store.saved_traces().map(saved => saved.name) == names.sorted()
    for saved in store.saved_traces() {
      trace = store.load_trace(saved.name)
      if saved.outdated_by is none { expect_right(trace, all, saved.fault) }
    }
  }
}

type Entry = List<Event> where it.size <= 5
type Entries = List<Entry> where it.size <= 5

test "an entry's new references are those that the rule gives, row by row" (entries: Entries) {
  create("lab")
  var all = List<Calibration>()
  for events in entries {
    // The certificates count down, and the entry ends with a repeat of the first one that's stored.
    rows = List.filled_by(events.size, row => events[row].calibration(99 - all.size - row))
      + all.first_items(1)
    var expected = List<FirstUse>()
    for row, each in rows {
      name = each.reference
      if not all.any(known => known.instrument == name or known.reference == name)
          and not rows.any(other => other.instrument == name)
          and not rows[..row].any(earlier => earlier.reference == name) {
        expected.push(FirstUse { reference: name, certificate: each.certificate })
      }
    }

    expect enter(rows).new_references == expected
    all.extend(rows[..events.size])
  }
}
