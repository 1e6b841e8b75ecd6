// The calibrations that stand: several segments and a patch, read as one. It keeps their files
// open, so it stays as it was whatever is entered or changed later.
import io
import ./blocks
import ./calibration { Calibration }
import ./index { Leaf, Reader }
import ./segment { Order, Patch, Segment }

// The calibrations that have `name` in this order, from one time to another, including both.
pub data Range { order: Order, name: Str = "", from: Moment? = none, to: Moment? = none }

pub spec fn Range.has(self, calibration: Calibration) -> Bool {
  is_named = match @order {
    :time => @name == ""
    :reference => @name == calibration.reference
    :instrument => @name == calibration.instrument
    :certificate => @name == calibration.certificate
  }

  is_named
    and not (@from is some(from) and calibration.at < from)
    and not (@to is some(to) and to < calibration.at)
}

// Whether `rows` are the calibrations of `all` that are in this range, or the first of them if the
// range wasn't read to its end.
pub spec fn Range.lists(self, rows: [Calibration], is_whole: Bool, all: [Calibration]) -> Bool {
  (every row in rows { all.has(row) and @has(row) }) and every each in all {
    not @has(each)
      or rows.has(each)
      or (not is_whole and every row in rows { not each.precedes(row) })
  }
}

pub spec fn Range.starts_with(self, found: Calibration?, all: [Calibration]) -> Bool {
  match found {
    some(first) => all.has(first)
      and @has(first)
      and every each in all { not (@has(each) and each.precedes(first)) }
    none => every each in all { not @has(each) }
  }
}

fn Range.starts_after(self, calibration: Calibration) -> Bool {
  name = @order.name_in(calibration)
  if name != @name { name < @name } else { @from is some(from) and calibration.at < from }
}

fn Range.ends_before(self, calibration: Calibration) -> Bool {
  name = @order.name_in(calibration)
  if name != @name { name > @name } else { @to is some(to) and calibration.at > to }
}

// The calibrations of one that `is_replaced` are taken out of what the others give.
data OpenSegment { segment: Segment, reader: Reader, is_replaced: Bool }

fn OpenSegment.new(folder: io.Folder, segment: Segment, is_replaced: Bool = false) -> OpenSegment {
  OpenSegment { segment, reader: Reader.new(folder.open(segment.file)), is_replaced }
}

// All that one scan had given, at some point.
spec data Answer { range: Range, rows: List<Calibration>, is_whole: Bool }

// `segment_count` leaves out the patch, which is small enough to stay in the readers' caches.
pub type History {
  pub readonly segment_count: Size,
  parts: List<OpenSegment>,
  answers: ProofOnly<List<Answer>> = proof_only([]),
}

// Whether every scan so far has given what it should, if these are the calibrations that stand.
// This is where the proofs stop: the claims about traces suppose it, and history.tests tries it.
pub spec fn History.agrees_with(self, all: [Calibration]) -> Bool {
  opaque
  every answer in @answers { answer.range.lists(answer.rows, answer.is_whole, all) }
}

pub fn History.open(folder: io.Folder, segments: [Segment], patch: Patch?) -> History {
  claim if succeeds {
    result.answers.is_empty()
      and result.parts.filter(part => not part.is_replaced).map(part => part.segment)
        == segments + if patch?.latest is some(latest) { [latest] } else { [] }
      and result.parts.filter(part => part.is_replaced).map(part => part.segment)
        == if patch is some(given) { [given.replaced] } else { [] }
  }

  var parts = List<OpenSegment>()
  for segment in segments { parts.push(OpenSegment.new(folder, segment)) }
  if patch is some(given) {
    if given.latest is some(latest) { parts.push(OpenSegment.new(folder, latest)) }
    parts.push(OpenSegment.new(folder, given.replaced, is_replaced: true))
  }

  History { segment_count: segments.size, parts }
}

// Reads only the pages at the two ends of the range.
pub fn History.count(edit self, range: Range) -> Int {
  claim if succeeds { blocks.load never failed }

  var count = 0
  for edit part in @parts {
    root = part.segment.root(range.order)
    start = part.reader.rank(root, each => range.starts_after(each))
    size = part.reader.rank(root, each => not range.ends_before(each)) - start
    count += if part.is_replaced { -size } else { size }
  }

  count
}

pub fn History.first(edit self, range: Range) -> Calibration? {
  claim every all: List<Calibration> {
    if succeeds and @agrees_with(all) {
      (old self).agrees_with(all) and range.starts_with(result, all)
    }
  }

  var scan = @start(range)
  @next(edit scan)
}

// Whether any calibration is of this instrument or from it.
pub fn History.knows(edit self, instrument: Str) -> Bool {
  claim every all: List<Calibration> {
    if succeeds and @agrees_with(all) {
      (old self).agrees_with(all) and result == all.any(each => each.mentions(instrument))
    }
  }

  @first(Range { order: :reference, name: instrument }) is not none
    or @first(Range { order: :instrument, name: instrument }) is not none
}

// Whether one is, other than the one with this certificate.
pub fn History.knows_besides(edit self, instrument: Str, certificate: Str) -> Bool {
  claim every all: List<Calibration> {
    if succeeds and @agrees_with(all) {
      (old self).agrees_with(all)
        and result == all.any(each => each.mentions(instrument) and each.certificate != certificate)
    }
  }

  claim if succeeds { blocks.load never failed }

  @has_besides(Range { order: :reference, name: instrument }, certificate)
    or @has_besides(Range { order: :instrument, name: instrument }, certificate)
}

fn History.has_besides(edit self, range: Range, certificate: Str) -> Bool {
  claim every all: List<Calibration> {
    if succeeds and @agrees_with(all) {
      (old self).agrees_with(all)
        and result == any each in all { range.has(each) and each.certificate != certificate }
    }
  }

  var scan = @start(range)
  while @next(edit scan) is some(each) {
    if each.certificate != certificate { return true }
  }

  false
}

// A reading of one range, in order. `rows` is what it has given so far.
pub type Scan {
  pub readonly range: Range,
  pub readonly rows: ProofOnly<List<Calibration>> = proof_only([]),
  cursors: Cursors,
}

pub fn History.start(edit self, range: Range) -> Scan {
  claim if succeeds { result.range == range and result.rows.is_empty() }
  claim every all: List<Calibration> { @agrees_with(all) == (old self).agrees_with(all) }

  Scan { range, cursors: @cursors_past(range.order, each => range.starts_after(each)) }
}

// Returns none at the end of the range.
pub inline fn History.next(edit self, edit scan: Scan) -> Calibration? {
  claim if succeeds { blocks.load never failed }
  claim scan.range == old scan.range
  claim if succeeds {
    scan.rows == if result is some(row) { old scan.rows + [row] } else { old scan.rows }
  }

  // A history agrees with a list just if it did before, and this scan does too.
  claim every all: List<Calibration> {
    if succeeds {
      @agrees_with(all)
        == ((old self).agrees_with(all) and scan.range.lists(scan.rows, result is none, all))
    }
  }

  row = @read_next(edit scan)
  scan.rows = proof_only(if row is some(found) { scan.rows + [found] } else { scan.rows })
  @answers =
    proof_only(@answers + [Answer { range: scan.range, rows: scan.rows, is_whole: row is none }])
  row
}

inline fn History.read_next(edit self, edit scan: Scan) -> Calibration? {
  loop {
    least = try find_least(scan.cursors.rows, scan.range.order)
    if scan.range.ends_before(scan.cursors.rows[least].current()) { return none }
    if @skip_if_replaced(edit scan.cursors, least, scan.range.order) { continue }
    calibration = copy scan.cursors.rows[least].current()
    @advance(edit scan.cursors.rows, least, scan.range.order)
    return calibration
  }
}

pub fn History.scan_all<E>(edit self, order: Order, visit: fn(Calibration) fails E) {
  claim if succeeds { blocks.load never failed }

  var cursors = @cursors_past(order, _ => false)
  while find_least(cursors.rows, order) is some(least) {
    if @skip_if_replaced(edit cursors, least, order) { continue }
    visit(cursors.rows[least].current())
    @advance(edit cursors.rows, least, order)
  }
}

// A place in the index of one of the parts.
data Cursor { part: Size, leaf: Leaf, position: Size }

fn Cursor.current(self) -> read Calibration { @leaf.calibrations.value[@position - @leaf.start] }

// `replaced` has one cursor at most, which is at the next calibration to take out of `rows`.
data Cursors { rows: List<Cursor> = [], replaced: List<Cursor> = [] }

// Returns a cursor for each part that has anything after what's skipped.
fn History.cursors_past(edit self, order: Order, is_skipped: fn(Calibration) -> Bool) -> Cursors {
  claim if succeeds { blocks.load never failed }

  var cursors = Cursors {}
  for part in 0..@parts.size {
    edit open = @parts[part]
    position = open.reader.rank(open.segment.root(order), is_skipped)
    edit kind = if open.is_replaced { cursors.replaced } else { cursors.rows }
    if @cursor_at(part, order, position) is some(cursor) { kind.push(cursor) }
  }

  cursors
}

// This merges the segments. There are few of them, so it compares every cursor at each step.
inline fn find_least(cursors: [Cursor], order: Order) -> Int? {
  cursors.find_min_by(cursor => order.key(cursor.current()))
}

// It compares whole calibrations, since correcting an instrument leaves three of the keys as they
// were. One that's been changed back is in `rows` twice, and is skipped once.
inline fn History.skip_if_replaced(
  edit self,
  edit cursors: Cursors,
  least: Int,
  order: Order,
) -> Bool {
  next = cursors.replaced.first() else return false
  if next.current() != cursors.rows[least].current() { return false }
  @advance(edit cursors.replaced, 0, order)
  @advance(edit cursors.rows, least, order)
  true
}

// Moves one cursor on, and removes it at the end of its index.
inline fn History.advance(edit self, edit cursors: List<Cursor>, which: Int, order: Order) {
  edit cursor = cursors[which]
  cursor.position += 1
  if cursor.position < cursor.leaf.start + cursor.leaf.calibrations.value.size { return }
  match @cursor_at(cursor.part, order, cursor.position) {
    some(next) => cursor = next
    none => _ = cursors.swap_remove(which)
  }
}

// Returns none at the end of the index.
fn History.cursor_at(edit self, part: Size, order: Order, position: Size) -> Cursor? {
  edit open = @parts[part]
  root = open.segment.root(order)
  if position == root.count { return none }
  Cursor { part, leaf: open.reader.leaf_at(root, position), position }
}
