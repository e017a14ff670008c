// What the two long searches have in common. Either panics if a block reads back wrong.
//
// Each worker grows a subtree, reads it, and keeps it for a while. Then it reads it again, and
// discards it. A block ends with a mark, and has the links to its children before that.
import coppice { Block, Heap, handle_size }
import random { Rng }

pub const workers = 4
pub const budget = 256 << 20

const mark_size = 4
const live_blocks_per_worker = 250_000
const subtrees_per_opening = 200

// A mark's low bits say how many children its block has.
const max_children = 7

// How one of the searches makes a subtree's blocks, and gets rid of them. Each subtree has a value
// of its own, for whatever that search has to remember about it.
pub trait Style: Owned {
  // Whether a block also begins with its mark, ahead of its links.
  const has_first_mark: Bool

  start(size: Size) -> Self

  allocate(edit self, edit heap: Heap, size: Size, children: Size) -> Block
    fails coppice.AllocateError

  discard_here(take self, edit heap: Heap, root: Block) fails coppice.BadBlock
  leave_for_another(take self, edit heap: Heap, root: Block)
    fails coppice.AllocateError | coppice.BadBlock
}

type Subtree<S: Style> { root: Block, size: Int, contents: Contents<S> }

// `checksum` is the sum of the blocks' marks.
type Contents<S: Style> { style: S, checksum: Int = 0 }

type Worker<S: Style> {
  rng: Rng,
  to_allocate: Int,
  kept: List<Subtree<S>> = [],
  kept_blocks: Int = 0,
}

// Has one worker grow subtrees of this many blocks in all, and discard each of them.
pub fn work<S: Style>(number: Int, allocations: Size) {
  var worker = Worker<S> { rng: random.new(number), to_allocate: allocations }
  while worker.to_allocate > 0 {
    coppice.with_heap(number, heap => {
      for _ in 0..subtrees_per_opening {
        if worker.to_allocate == 0 { break }
        worker.add_subtree(edit heap)
        while worker.kept_blocks > live_blocks_per_worker { worker.discard_subtree(edit heap) }
        heap.sync()
      }
    })
  }

  coppice.with_heap(number, heap => {
    while not worker.kept.is_empty() { worker.discard_subtree(edit heap) }
  })
}

fn Worker.add_subtree(edit self, edit heap: Heap) {
  size = min(@rng.between(100, 20_000), @to_allocate)
  var contents = Contents { style: S.start(size) }
  root = contents.grow(edit heap, edit @rng, size)
  subtree = Subtree { root, size, contents }
  subtree.check(heap)
  @kept.push(subtree)
  @kept_blocks += size
  @to_allocate -= size
}

fn Worker.discard_subtree(edit self, edit heap: Heap) {
  subtree = @kept.swap_remove(@rng.below(@kept.size))
  @kept_blocks -= subtree.size
  subtree.check(heap)
  (root, style) = (subtree.root, take subtree.contents.style)
  if @rng.below(4) == 0 {
    style.discard_here(edit heap, root)
  } else {
    style.leave_for_another(edit heap, root)
  }
}

// Adds `count` blocks, depth first, and returns the one at their top.
// allow(may-not-terminate): a child's count is less than its parent's.
fn Contents.grow(edit self, edit heap: Heap, edit rng: Rng, count: Int) -> Block {
  bits = rng.next()
  marks_size = link_at<S>(0) + mark_size
  size = max(block_size(bits), marks_size + Int(count > 1) * handle_size)
  children = min(min((size - marks_size) / handle_size, max_children), count - 1)
  mark = (u32(bits >> 32) & ~u32(max_children)) | u32(children)

  block = @style.allocate(edit heap, size, children)
  write_marks<S>(edit heap, block, mark)
  @checksum += mark

  for i in 0..children {
    child = @grow(edit heap, edit rng, (count - 1 + i) / children)
    link<S>(edit heap, block, i, child)
  }

  block
}

// Nine in ten are nodes, one in a thousand is a table, and the rest are move lists.
fn block_size(bits: u64) -> Size {
  (low, high) = match (Int(bits & 0xffff) * 1000) >> 16 {
    0 => (1024, 8192)
    1..=99 => (129, 512)
    else => (16, 128)
  }

  low + ((Int((bits >> 16) & 0xffff) * (high - low + 1)) >> 16)
}

// Each write has to be proved to keep the heap's claims, which is quick in a small function.
inline fn write_marks<S: Style>(edit heap: Heap, block: Block, mark: u32) {
  edit bytes = heap.bytes(block)
  if S.has_first_mark { bytes.store_le32(0, mark) }
  bytes.store_le32(block.size() - mark_size, mark)
}

pub inline fn link<S: Style>(edit heap: Heap, parent: Block, position: Size, child: Block) {
  child.store(edit heap.bytes(parent), link_at<S>(position))
}

fn Subtree.check(self, heap: Heap) {
  if sum_marks<S>(heap, @root) != @contents.checksum {
    panic("a subtree's links or marks have changed")
  }
}

// allow(may-not-terminate): the links form a tree.
fn sum_marks<S: Style>(heap: Heap, block: Block) -> Int {
  bytes = heap.bytes(block)
  mark = bytes.load_le32(bytes.size - mark_size)
  if S.has_first_mark and bytes.load_le32(0) != mark { panic("a live block was overwritten") }

  var sum = Int(mark)
  for i in 0..Int(mark & max_children) {
    sum += sum_marks<S>(heap, Block.load(bytes, link_at<S>(i)) else panic("a link was overwritten"))
  }

  sum
}

inline fn link_at<S: Style>(child: Size) -> Size {
  Int(S.has_first_mark) * mark_size + child * handle_size
}
