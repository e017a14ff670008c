// Times a few blocks that come and go, beside others that leave their page nearly full.
import coppice { Block, Heap, Inboxes, Store }

// Keeps this many blocks, and times allocating and freeing one more, over and over.
pub fn time_beside(kept: Size, size: Size, allocations: Size) -> Duration {
  with Store = coppice.new_store(64 << 20), Inboxes = coppice.new_inboxes(1) {
    coppice.with_heap(0, heap => {
      for _ in 0..kept { _ = heap.allocate(size) }
      start = Clock.monotonic()
      for _ in 0..allocations { heap.free(heap.allocate(size)) }
      Clock.monotonic() - start
    })
  }
}

// Keeps this many blocks, and times freeing and replacing a few that are spread evenly among them,
// over and over.
pub fn time_in_gaps(kept: Size, gaps: Size, size: Size, allocations: Size) -> Duration {
  with Store = coppice.new_store(64 << 20), Inboxes = coppice.new_inboxes(1) {
    coppice.with_heap(0, heap => {
      all = List.filled_by(kept, _ => heap.allocate(size))
      var blocks = List.filled_by(gaps, i => all[(i + 1) * kept / gaps - 1])
      start = Clock.monotonic()
      for _ in 0..allocations / gaps { renew(edit heap, edit blocks, size) }
      Clock.monotonic() - start
    })
  }
}

fn renew(edit heap: Heap, edit blocks: [Block], size: Size) {
  for block in blocks { heap.free(block) }
  for edit block in blocks { block = heap.allocate(size) }
}
