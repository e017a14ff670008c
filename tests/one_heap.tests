// What one thread sees of its own heap.
import coppice { Block, Heap, Inboxes, Store, max_block_size, page_size, with_heap }
import sim
import tasks
import ../support/helpers { allocate_many, blocks_per_page, free_each }

with Store = coppice.new_store(1024 * page_size), Inboxes = coppice.new_inboxes(2)

data Stopped {}

test "a block has the size that was asked for, and starts as zeros" {
  size = each(0, 1, 8, 9, 129, max_block_size)
  with_heap(0, heap => {
    for _ in 0..2 {
      block = heap.allocate(size)
      expect block.size() == size and heap.bytes(block) == List.filled(size, u8(0))
      heap.bytes(block).fill(255)
      heap.free(block)
    }
  })
}

test "an oversized request is refused" {
  size = each(max_block_size + 1, 1 << 16, 1 << 56)
  with_heap(0, heap => { expect heap.allocate(size) fails :too_large })
}

test "a block's links count toward its size, and start as zeros" {
  (size, links) = each((32, 2), (8192, 512))
  with_heap(0, heap => {
    node = heap.allocate(size, links)
    expect heap.bytes(node) == List.filled(size, u8(0))
  })
}

test "links that don't fit are refused, unless the block is too large anyway" {
  with_heap(0, heap => {
    expect heap.allocate(31, links: 2) fails :too_many_links
    expect heap.allocate(0, links: 1) fails :too_many_links
    expect heap.allocate(8192, links: each(513, 1 << 16, 1 << 56)) fails :too_many_links
    expect heap.allocate(8193, links: 513) fails :too_large
    expect heap.stats().allocations == 0 and Store.usage().pages_in_use == 0
  })
}

test "a freed block can't be read or freed again, even once its cell is reused" {
  with_heap(0, heap => {
    stale = heap.allocate(4)
    heap.free(stale)
    fresh = heap.allocate(4)
    expect heap.bytes(stale) fails :not_live
    expect heap.free(stale) fails :not_live
    expect heap.bytes(fresh).size == 4
  })
}

test "a heap is open on one thread at a time" {
  with_heap(0, _ => {
    expect with_heap(0, _ => {}) fails :already_open
  })

  expect with_heap(each(-1, 2, 256, Int.min_value()), _ => {}) fails :no_such_heap
}

test "a block outlasts the thread that made it, and only its own heap can read it" {
  block = with_heap(0, heap => {
    made = heap.allocate(5)
    heap.bytes(made).copy_from("hello")
    made
  })

  expect Store.usage().pages_in_use == 1
  with_heap(1, heap => { expect heap.bytes(block) fails :other_heap })
  with_heap(0, heap => {
    expect heap.bytes(block) == "hello".bytes
    heap.free(block)
  })

  expect Store.usage().pages_in_use == 0
}

fn churn_and_fail(edit heap: Heap) {
  heap.free(heap.allocate(5))
  fail Stopped {}
}

test "work that fails still finishes its heap" {
  expect with_heap(0, churn_and_fail) fails Stopped {}
  expect Store.usage().pages_in_use == 0
  expect with_heap(0, _ => {}) succeeds
}

fn allocate_and_panic(edit heap: Heap) {
  _ = heap.allocate(5)
  panic("a bug in the search")
}

test "work that's stopped leaves its heap free to open, and the others carry on" {
  sim.allow_panics(1)
  kept = with_heap(1, heap => heap.allocate(5))
  expect tasks.isolated(() => with_heap(0, allocate_and_panic)) fails tasks.StopReport { .. }
  expect with_heap(0, _ => {}) succeeds
  expect with_heap(1, heap => heap.free(kept)) succeeds
}

test "all of a small budget can be used, by one class after another" {
  with Store = coppice.new_store(2 * page_size) {
    with_heap(0, heap => {
      for (size, room) in [(8192, 14), (4096, 30), (1024, 126)] {
        blocks = allocate_many(edit heap, room, size)
        expect heap.allocate(size) fails :out_of_memory
        free_each(edit heap, blocks)
      }
    })
  }
}

test "a budget of less than a page holds nothing" {
  with Store = coppice.new_store(page_size - 1) {
    with_heap(0, heap => { expect heap.allocate(0) fails :out_of_memory })
  }
}

test "a running heap gives back the pages that it has emptied, many at a time" {
  with_heap(0, heap => {
    blocks = allocate_many(edit heap, 320 * blocks_per_page)
    expect Store.usage().pages_in_use == 320 and Store.usage().visits == 20
    free_each(edit heap, blocks)
    expect Store.usage().pages_in_use <= 33 and Store.usage().visits <= 40
  })
}

test "a full page of long-lived blocks can reuse its last cell for as long as it likes" {
  with Store = coppice.new_store(page_size) {
    with_heap(0, heap => {
      kept = allocate_many(edit heap, blocks_per_page - 1)
      for i, block in kept { heap.bytes(block).fill(u8(i)) }

      // These run through the page's tags several times.
      stale = List.filled_by(100_000, _ => {
        block = heap.allocate(8192)
        heap.free(block)
        block
      })

      for i, block in kept {
        expect heap.bytes(block) == List.filled(8192, u8(i))
        heap.free(block)
      }

      // The page starts again from its first tag, and its cells have the same slots.
      heap.trim()
      _ = allocate_many(edit heap, blocks_per_page)
      for block in kept + stale { expect heap.free(block) fails :not_live }
      expect heap.stats().live_blocks() == blocks_per_page
    })
  }
}

test "a heap that finds the store dry gives back the empty pages that it doesn't need" {
  with Store = coppice.new_store(39 * page_size) {
    with_heap(0, heap => {
      // This leaves an empty page in each class but the last.
      for size in 0..=7168 by 8 { heap.free(heap.allocate(size)) }
      expect Store.usage().pages_in_use == 39

      // Now there's a page for this block, and at most two spares.
      _ = heap.allocate(8192)
      expect Store.usage().pages_in_use <= 3
      expect with_heap(1, other => other.allocate(8)) succeeds
    })
  }
}
