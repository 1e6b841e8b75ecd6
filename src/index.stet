// An index is a B+ tree of calibrations, which is built from the bottom up and never changed. Its
// branches count what's below them, so the size of a range is known without reading it.
import bytes { Bytes }
import io
import lru { Lru }
import ./blocks { Block }
import ./calibration { Calibration }

pub type Fanout = Int where it >= 2

const usual_fanout = 48
const cached_pages = 1024

// A page, as its parent sees it. A page of height 0 is a list of calibrations, and any other is a
// list of nodes.
pub data Node is Bytes { first: Calibration, count: Size, height: Size, block: Block }

pub type Builder { fanout: Fanout, leaf: List<Calibration> = [], leaves: List<Node> = [] }

pub fn Builder.new(fanout: Fanout = usual_fanout) -> Builder { Builder { fanout } }

// The calibrations have to come in the index's order.
pub fn Builder.add(edit self, edit writer: blocks.Writer, take calibration: Calibration) {
  if @leaf.size == @fanout { @write_leaf(edit writer) }
  @leaf.push(calibration)
}

// Writes the branches, and returns the root. An index can't be empty.
pub fn Builder.finish(take self, edit writer: blocks.Writer) -> Node {
  @write_leaf(edit writer)
  var level = take @leaves
  while level.size > 1 {
    var parents = List<Node>()
    for children in level.chunks(@fanout) {
      parents.push(Node {
        first: children[0].first,
        count: children.sum(child => child.count),
        height: children[0].height + 1,
        block: writer.add(children),
      })
    }

    level = parents
  }

  level[0]
}

fn Builder.write_leaf(edit self, edit writer: blocks.Writer) {
  @leaves.push(Node { first: @leaf[0], count: @leaf.size, height: 0, block: writer.add(@leaf) })
  @leaf.clear()
}

// Reads this page and every one below it, and returns how many bytes they take.
pub fn Node.check_pages(self, file: io.File) -> Int {
  claim if succeeds { blocks.load never failed }

  var total: Int = @block.size
  if @height == 0 {
    _ = blocks.load<List<Calibration>>(file, @block)
  } else {
    for child in blocks.load<List<Node>>(file, @block) { total += child.check_pages(file) }
  }

  total
}

// Reads the indexes in one file, and keeps its latest pages by their offsets.
pub type Reader {
  file: io.File,
  branches: Lru<Size, Frozen<List<Node>>>,
  leaves: Lru<Size, Frozen<List<Calibration>>>,
}

pub fn Reader.new(take file: io.File) -> Reader {
  Reader {
    file,
    branches: Lru.new(cached_pages, cached_pages),
    leaves: Lru.new(cached_pages, cached_pages),
  }
}

// A leaf, and the position in the index of its first calibration.
pub data Leaf { start: Size, calibrations: Frozen<List<Calibration>> }

// Counts the calibrations for which `is_before` is true. They have to come before all the others.
pub fn Reader.rank(edit self, root: Node, is_before: fn(Calibration) -> Bool) -> Size {
  if not is_before(root.first) { return 0 }
  leaf = @descend(root, (child, _) => is_before(child.first))
  leaf.start + leaf.calibrations.value.partition_point(is_before)
}

pub fn Reader.leaf_at(edit self, root: Node, position: Size) -> Leaf {
  require position < root.count

  @descend(root, (_, start) => start <= position)
}

// Goes down to the last leaf that `is_reached`, given each node and the position where it starts.
fn Reader.descend(edit self, root: Node, is_reached: fn(Node, Size) -> Bool) -> Leaf {
  claim if succeeds { blocks.load never failed }

  var block = root.block, start: Size = 0
  for _ in 0..root.height {
    children = cached_page(edit @branches, @file, block)
    var chosen = 0
    while children.value.get(chosen + 1) is some(next) {
      next_start = start + children.value[chosen].count
      if not is_reached(next, next_start) { break }
      (chosen, start) = (chosen + 1, next_start)
    }

    block = children.value[chosen].block
  }

  Leaf { start, calibrations: cached_page(edit @leaves, @file, block) }
}

fn cached_page<T: Bytes<bytes.Anywhere> + Owned>(
  edit cache: Lru<Size, Frozen<T>>,
  file: io.File,
  block: Block,
) -> Frozen<T> {
  if cache.get(block.at) is some(page) { return page }
  page = Frozen.of(blocks.load<T>(file, block))
  _ = cache.put(block.at, page, weight: 1)
  page
}
