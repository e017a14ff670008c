// A long game search, as an ordinary caller would write it. It panics if a block reads back wrong.
//
// Each worker grows a subtree, reads it, and keeps it for a while. Then it reads it again, and
// prunes it or leaves it for another worker to prune. A block has the same mark in its first and
// last four bytes, and the links to its children in between.
import coppice { Block, Heap, Inboxes, Store, handle_size }
import cores
import random { Rng }
import ./loads { Report }

pub const workers = 4

pub const budget = 256 << 20
pub const live_blocks_per_worker = 250_000
pub const subtrees_per_opening = 200
pub const mark_size = 4

// A mark's low bits say how many children its block has.
pub const max_children = 7

// `checksum` is the sum of the blocks' marks, and the root is the first block.
type Subtree { blocks: List<Block> = [], checksum: Int = 0 }

type Worker { rng: Rng, to_allocate: Int, kept: List<Subtree> = [], kept_blocks: Int = 0 }

// Subtrees wait here to be pruned. A worker takes its own only if the shelf is full of them.
type Shelf { subtrees: List<List<Block>> = [] }

const shelf_size = 8

locked port Discards = Shelf { exchange, clear }

// Leaves a subtree, and returns those that its grower should prune.
fn Shelf.exchange(edit self, take subtree: List<Block>) -> List<List<Block>> {
  is_from_another = @subtrees.first() is some(other) and other[0].owner() != subtree[0].owner()
  taken = if is_from_another or @subtrees.size == shelf_size { @clear() } else { [] }
  @subtrees.push(subtree)
  taken
}

fn Shelf.clear(edit self) -> List<List<Block>> { @subtrees.take() }

// Runs a search in which each worker allocates this many blocks, and all are freed.
pub fn run(allocations_per_worker: Size) -> Report {
  with Store = coppice.new_store(budget), Inboxes = coppice.new_inboxes(workers) {
    start = Clock.monotonic()
    with Discards = Shelf {} {
      cores.each(workers, number => work(number, allocations_per_worker))
      coppice.with_heap(0, heap => {
        for blocks in Discards.clear() { prune(edit heap, blocks) }
      })
    }

    loads.report(Clock.monotonic() - start, workers)
  }
}

fn work(number: Int, allocations: Size) {
  var worker = Worker { rng: random.new(number), to_allocate: allocations }
  while worker.to_allocate > 0 {
    coppice.with_heap(number, heap => {
      for _ in 0..subtrees_per_opening {
        if worker.to_allocate == 0 { break }
        worker.add_subtree(edit heap)
        while worker.kept_blocks > live_blocks_per_worker { worker.discard_subtree(edit heap) }
        heap.sync()
      }
    })
  }

  coppice.with_heap(number, heap => {
    while not worker.kept.is_empty() { worker.discard_subtree(edit heap) }
  })
}

fn Worker.add_subtree(edit self, edit heap: Heap) {
  count = min(@rng.between(100, 20_000), @to_allocate)
  var subtree = Subtree {}
  subtree.blocks.reserve_exact(count)
  _ = subtree.grow(edit heap, edit @rng, count)
  subtree.check(heap)
  @kept.push(subtree)
  @kept_blocks += count
  @to_allocate -= count
}

fn Worker.discard_subtree(edit self, edit heap: Heap) {
  subtree = @kept.swap_remove(@rng.below(@kept.size))
  @kept_blocks -= subtree.blocks.size
  subtree.check(heap)
  if @rng.below(4) == 0 {
    prune(edit heap, subtree.blocks)
  } else {
    for blocks in Discards.exchange(take subtree.blocks) { prune(edit heap, blocks) }
  }
}

fn prune(edit heap: Heap, blocks: [Block]) {
  for block in blocks { heap.free(block) }
}

// Adds `count` blocks, depth first, and returns the one at their top.
// allow(may-not-terminate): a child's count is less than its parent's.
fn Subtree.grow(edit self, edit heap: Heap, edit rng: Rng, count: Int) -> Block {
  bits = rng.next()
  size = max(block_size(bits), 2 * mark_size + Int(count > 1) * handle_size)
  children = min(min((size - 2 * mark_size) / handle_size, max_children), count - 1)
  mark = (u32(bits >> 32) & ~u32(max_children)) | u32(children)

  block = heap.allocate(size)
  edit bytes = heap.bytes(block)
  bytes.store_le32(0, mark)
  bytes.store_le32(size - mark_size, mark)
  @blocks.push(block)
  @checksum += mark

  for i in 0..children {
    child = @grow(edit heap, edit rng, (count - 1 + i) / children)
    link(edit heap, block, i, child)
  }

  block
}

// Each write has to be proved to keep the heap's claims, which is quick in a small function.
fn link(edit heap: Heap, parent: Block, position: Size, child: Block) {
  child.store(edit heap.bytes(parent), link_at(position))
}

// Nine in ten are nodes, one in a thousand is a table, and the rest are move lists.
pub fn block_size(bits: u64) -> Size {
  (low, high) = match (Int(bits & 0xffff) * 1000) >> 16 {
    0 => (1024, 8192)
    1..=99 => (129, 512)
    else => (16, 128)
  }

  low + ((Int((bits >> 16) & 0xffff) * (high - low + 1)) >> 16)
}

fn Subtree.check(self, heap: Heap) {
  if sum_marks(heap, @blocks[0]) != @checksum { panic("a subtree's links or marks have changed") }
}

// allow(may-not-terminate): the links form a tree.
fn sum_marks(heap: Heap, block: Block) -> Int {
  bytes = heap.bytes(block)
  mark = bytes.load_le32(0)
  if bytes.load_le32(bytes.size - mark_size) != mark { panic("a live block was overwritten") }

  var sum = Int(mark)
  for i in 0..Int(mark & max_children) {
    sum += sum_marks(heap, Block.load(bytes, link_at(i)) else panic("a link was overwritten"))
  }

  sum
}

fn link_at(child: Size) -> Size { mark_size + child * handle_size }
