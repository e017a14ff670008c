// The helpers that only tests need.

pub fn numbered(edit heap: Heap, number: Int) -> Block {
  block = heap.allocate(max_block_size)
  write_number(edit heap, block, number)
  block
}

pub fn write_number(edit heap: Heap, block: Block, number: Int) {
  heap.bytes(block).store_le32(0, u32(number))
}

// Each block holds its position in the list.
pub fn expect_numbers(heap: Heap, blocks: [Block]) {
  for number, block in blocks { expect heap.bytes(block).load_le32(0) == u32(number) }
}

// Returns a chain that's in heaps 0 and 1 by turns, and fills two pages of each.
pub fn zigzag() -> List<Block> {
  var chain: List<Block> = [with_heap(1, heap => heap.allocate(8192))]
  for i in 0..27 {
    chain.insert(0, with_heap(i % 2, heap => node(edit heap, chain[..1], 8192)))
  }

  chain
}
