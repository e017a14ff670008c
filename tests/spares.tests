// How much of a store's budget its open heaps keep as spares.
import coppice { Heap, Inboxes, Store, page_size, with_heap }
import tasks

// Returns how many more blocks fit in the heap. A page holds 7.
fn room(edit heap: Heap) -> Int {
  var count = 0
  loop {
    _ = heap.allocate(8192) catch :out_of_memory { return count }
    count += 1
  }
}

// Fills this many pages, and frees every block.
fn churn(edit heap: Heap, pages: Size) {
  for block in List.filled_by(7 * pages, _ => heap.allocate(8192)) { heap.free(block) }
}

test "seventeen games that share a store can each have a block"
    with Store = coppice.new_store(16 << 20) {
  tasks.each_index(17, _ => with Inboxes = coppice.new_inboxes(1) {
    with_heap(0, heap => {
      block = heap.allocate(48)
      _ = tasks.sleep(1s)
      expect Store.usage().pages_in_use <= 83
      heap.free(block)
    })
  })

  expect Store.usage().pages_in_use == 0
}

test "eight games' idle heaps leave room for a ninth"
    with Store = coppice.new_store(1024 * page_size) {
  tasks.each_index(9, game => with Inboxes = coppice.new_inboxes(4) {
    if game < 8 {
      tasks.each_index(4, number => with_heap(number, heap => {
        churn(edit heap, 32)
        _ = tasks.sleep(2s)
      }))
    } else {
      _ = tasks.sleep(1s)
      expect Store.usage().pages_in_use <= 224
      expect with_heap(0, room) >= 5600
    }
  })
}
