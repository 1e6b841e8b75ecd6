import system { FakeDisk }
import ./model { day }

with Fs, Disk, FileInfo, FileControl = FakeDisk.new()

// Every day has two calibrations, so that a search often ends among equals.
fn numbered(number: Int) -> Calibration {
  Calibration { certificate: "C{number}", at: day(number / 2), instrument: "b", reference: "a" }
}

fn build(count: Int, fanout: Fanout) -> Node {
  var writer = blocks.Writer.create(io.Folder.open_or_create("lab"), "index")
  var builder = Builder.new(fanout)
  for number in 0..count { builder.add(edit writer, numbered(number)) }
  root = builder.finish(edit writer)
  writer.finish()
  root
}

fn read_all(root: Node) -> List<Calibration> {
  var reader = Reader.new(io.open("lab/index")), all = List<Calibration>()
  for position in 0..root.count {
    leaf = reader.leaf_at(root, position)
    all.push(leaf.calibrations.value[position - leaf.start])
  }

  all
}

test "a tree of any shape finds every position and every rank" {
  count = each(1..30)
  root = build(count, each(2, 3, 48))
  expect read_all(root) == List.filled_by(count, numbered)

  var reader = Reader.new(io.open("lab/index"))
  for number in 0..=count {
    expect reader.rank(root, each => each.at < day(number)) == min(2 * number, count)
  }
}

test "a tree can outgrow the writer's buffer and the reader's cache" {
  expect read_all(build(2500, 2)) == List.filled_by(2500, numbered)
}

test "a change to any byte is noticed, and so is a cut" {
  root = build(5, 2)
  whole = io.read("lab/index")
  expect root.check_pages(io.open("lab/index")) == whole.size
  for position in 0..whole.size {
    var changed = copy whole
    changed[position] ^= 1
    Fs.files["lab/index"] = changed
    expect read_all(root) fails blocks.Damaged { .. }
    expect root.check_pages(io.open("lab/index")) fails blocks.Damaged { .. }

    Fs.files["lab/index"] = copy whole[..position]
    expect read_all(root) fails blocks.Damaged { .. }
    expect root.check_pages(io.open("lab/index")) fails blocks.Damaged { .. }
  }
}
