// Blocks that are freed far from where they were allocated. One thread plays each heap in turn.
import coppice { Block, Heap, Inboxes, Stats, Store, page_size, with_heap }
import ../support/helpers { allocate_many, blocks_per_page, free_each, link }

with Store = coppice.new_store(8 * page_size), Inboxes = coppice.new_inboxes(3)

fn free_on(number: Int, blocks: [Block]) { with_heap(number, heap => free_each(edit heap, blocks)) }

test "frees travel in batches, and a sync sends the rest" {
  with_heap(0, owner => with_heap(1, pruner => {
    for block in allocate_many(edit owner, 1100, 56) { pruner.free(block) }
    owner.sync()
    expect owner.stats() == Stats { allocations: 1100, remote_frees: 1024, batches: 2 }

    pruner.sync()
    owner.trim()
    expect owner.stats() == Stats { allocations: 1100, remote_frees: 1100, batches: 3 }
    expect owner.stats().live_blocks() == 0 and Store.usage().pages_in_use == 0
  }))
}

test "one sync reclaims every batch that's waiting, in the order that they were sent" {
  count = each(7, 8, 9, 16, 17, 100)
  with_heap(0, owner => {
    for _ in 0..count {
      (leaf, root) = (owner.allocate(8), owner.allocate(16, links: 1))
      link(edit owner, root, 0, leaf)

      // The other way round, the prune would be refused, and the leaf would stay.
      with_heap(1, pruner => pruner.prune(root))
      free_on(1, [root])
    }

    owner.sync()
    expect owner.stats().live_blocks() == 0 and owner.stats().batches == 2 * count
  })
}

test "a heap reclaims its batches before it asks for another page" {
  with_heap(0, owner => {
    for _ in 0..20 { free_on(1, allocate_many(edit owner, blocks_per_page)) }
  })

  expect Store.usage().peak_pages == 1 and Store.usage().pages_in_use == 0
}

test "a finished owner's pages return as others free its blocks" {
  blocks = with_heap(0, heap => allocate_many(edit heap, 3 * blocks_per_page))
  free_on(1, blocks[..10])
  expect Store.usage().pages_in_use == 2
  free_on(2, blocks[10..])
  expect Store.usage().pages_in_use == 0
  expect with_heap(0, heap => heap.stats()).remote_frees == 21
}

test "a batch that was begun before its owner finished still arrives" {
  with_heap(1, pruner => {
    with_heap(0, owner => pruner.free(owner.allocate(8)))
    expect Store.usage().pages_in_use == 1
  })

  expect Store.usage().pages_in_use == 0
}

test "a heap that's out of pages sends its own batches to get some" {
  blocks = with_heap(0, heap => allocate_many(edit heap, 50))
  with_heap(1, heap => {
    expect heap.allocate(8) fails :out_of_memory
    heap.free(blocks[49])  // This is alone on its page, and doesn't fill a batch.
    expect heap.allocate(8) succeeds
  })
}

test "a second free is counted, and spares the block that has taken its cell" {
  with_heap(0, owner => {
    stale = owner.allocate(3)
    free_on(1, [stale])
    owner.sync()
    fresh = owner.allocate(3)
    owner.bytes(fresh).copy_from("new")

    free_on(2, [stale, stale])
    owner.sync()
    expect owner.bytes(fresh) == "new".bytes
    expect owner.stats() == Stats { allocations: 2, remote_frees: 1, batches: 2, refused_frees: 2 }
  })
}

test "a handle from a heap that doesn't exist is refused" {
  foreign = with Store = coppice.new_store(page_size), Inboxes = coppice.new_inboxes(256) {
    with_heap(255, heap => heap.allocate(8))
  }

  expect foreign.owner() == 255
  expect free_on(0, [foreign]) fails :not_live
}

test "a batch of empty blocks still fills up" {
  with_heap(0, owner => with_heap(1, pruner => {
    for block in allocate_many(edit owner, 4096, 0) { pruner.free(block) }
    owner.sync()
    expect owner.stats().live_blocks() == 0
  }))
}

// The heaps do the same work, so that their handles are as alike as they can be.
test "a handle with one byte damaged reaches no block but its own" {
  (at, size) = (each(0..coppice.handle_size), each(8, 8192))
  blocks = List
    .filled_by(3, owner => with_heap(owner, heap => allocate_many(edit heap, 9, size)))
    .flatten()
  victim = blocks[1]
  for value in 0..=255 {
    var stored = [u8(0); coppice.handle_size]
    victim.store(edit stored, 0)
    stored[at] = u8(value)
    if Block.load(stored, 0) is some(damaged) {
      free_on(1, [damaged]) catch :not_live {}
    }
  }

  for block in blocks.filter(block => block != victim) {
    expect with_heap(block.owner(), heap => heap.bytes(block).size) == size
  }
}

test "pages that come back from a finished owner go to the store many at a time" {
  with Store = coppice.new_store(1024 * page_size) {
    blocks = with_heap(0, heap => allocate_many(edit heap, 320 * blocks_per_page))
    before = Store.usage().visits
    free_on(1, blocks)
    expect Store.usage().pages_in_use == 0 and Store.usage().visits - before <= 20
  }
}
