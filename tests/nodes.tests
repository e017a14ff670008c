// Helpers for the tests that link blocks together.
import coppice { Block, Heap, Stats, handle_size, with_heap }

// Allocates a node that links to each of these.
pub fn node(edit heap: Heap, children: [Block], size: Size = 48) -> Block {
  parent = heap.allocate(size, links: children.size)
  for position, child in children { link(edit heap, parent, position, child) }
  parent
}

pub fn link(edit heap: Heap, parent: Block, position: Size, child: Block) {
  child.store(edit heap.bytes(parent), position * handle_size)
}

// Returns the first of `count` nodes, each of which links to the next.
pub fn chain(edit heap: Heap, count: Size, size: Size) -> Block {
  var first = heap.allocate(size, links: 1)
  for _ in 1..count { first = node(edit heap, [first], size) }
  first
}

pub fn is_live(heap: Heap, block: Block) -> Bool {
  _ = heap.bytes(block).size catch :not_live { return false }
  true
}

pub fn stats_of(number: Int) -> Stats { with_heap(number, heap => heap.stats()) }
