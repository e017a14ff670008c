// Games that share one store, each with inboxes of its own.
import coppice { Block, Heap, Inboxes, Store, page_size, with_heap }

// Allocates blocks until memory runs out, and returns them. A page holds 7.
fn fill(edit heap: Heap) -> List<Block> {
  var blocks = List<Block>()
  loop {
    blocks.push(heap.allocate(8192) catch :out_of_memory { return blocks })
  }
}

// Returns how many blocks fit in a new game, which then ends.
fn room_in_a_new_game() -> Int {
  with Inboxes = coppice.new_inboxes(1) { with_heap(0, fill).size }
}

fn numbered(edit heap: Heap, number: Int) -> Block {
  block = heap.allocate(8192)
  heap.bytes(block).store_le32(0, u32(number))
  block
}

fn expect_numbers(heap: Heap, blocks: [Block]) {
  for number, block in blocks { expect heap.bytes(block).load_le32(0) == u32(number) }
}

test "each game in a row can fill the budget" with Store = coppice.new_store(64 * page_size) {
  for _ in 0..100 {
    expect room_in_a_new_game() == 448 and Store.usage().pages_in_use == 0
  }
}

test "ending a game leaves another's blocks alone"
    with Store = coppice.new_store(64 * page_size), Inboxes = coppice.new_inboxes(1) {
  blocks = with_heap(0, heap => List.filled_by(70, number => numbered(edit heap, number)))
  expect room_in_a_new_game() == 378 and Store.usage().pages_in_use == 10
  expect room_in_a_new_game() == 378
  with_heap(0, heap => expect_numbers(heap, blocks))
}
