// What the tests, the scripts and the benchmarks all do with a heap.
import coppice { Block, Heap, Stats, handle_size, max_block_size, with_heap }

// A page holds this many of the largest blocks, which `allocate_many` and `fill` make by default.
pub const blocks_per_page = 7

// Fails if memory runs out first.
pub fn allocate_many(edit heap: Heap, count: Size, size: Size = max_block_size) -> List<Block> {
  List.filled_by(count, _ => heap.allocate(size))
}

// Allocates blocks until memory runs out, or it has `most`.
pub fn fill(
  edit heap: Heap,
  size: Size = max_block_size,
  most: Size = Size.largest(),
) -> List<Block> {
  var blocks = List<Block>()
  while blocks.size < most {
    blocks.push(heap.allocate(size) catch :out_of_memory { break })
  }

  blocks
}

pub fn free_each(edit heap: Heap, blocks: [Block]) {
  for block in blocks { heap.free(block) }
}

// Allocates a block that has this mark in every byte.
pub fn marked(edit heap: Heap, mark: u8, size: Size = 48) -> Block {
  block = heap.allocate(size)
  heap.bytes(block).fill(mark)
  block
}

// Allocates a node that links to each of these.
pub fn node(edit heap: Heap, children: [Block], size: Size = 48) -> Block {
  parent = heap.allocate(size, links: children.size)
  for position, child in children { link(edit heap, parent, position, child) }
  parent
}

pub fn link(edit heap: Heap, parent: Block, position: Size, child: Block) {
  child.store(edit heap.bytes(parent), position * handle_size)
}

// Returns the first of `count` nodes, each of which links to the next.
pub fn chain(edit heap: Heap, count: Size, size: Size) -> Block {
  last = heap.allocate(size, links: 1)
  chain_to(edit heap, last, count - 1, size)
}

// The same, but the last of them links to `end`.
pub fn chain_to(edit heap: Heap, end: Block, count: Size, size: Size) -> Block {
  var first = end
  for _ in 0..count { first = node(edit heap, [first], size) }
  first
}

pub fn is_live(heap: Heap, block: Block) -> Bool {
  _ = heap.bytes(block).size catch :not_live { return false }
  true
}

pub fn stats_of(number: Int) -> Stats { with_heap(number, heap => heap.stats()) }
