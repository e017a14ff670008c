// Subtrees that are pruned by their roots. One thread plays each heap in turn.
import coppice { Block, Inboxes, Stats, Store, page_size, with_heap }
import ../support/helpers { chain, is_live, link, node, stats_of }

with Store = coppice.new_store(128 << 20), Inboxes = coppice.new_inboxes(3)

test "a prune follows links and no other handle, and a free follows none" {
  is_pruned = each(true, false)
  with_heap(0, heap => {
    (b, c, p) = (heap.allocate(48), heap.allocate(48), heap.allocate(48))
    heap.bytes(p)[0] = 7
    a = node(edit heap, [c])
    r = node(edit heap, [a, b])
    p.store(edit heap.bytes(r), 32)

    if is_pruned { heap.prune(r) } else { heap.free(r) }
    expect heap.bytes(r) fails :not_live
    for block in [a, b, c] { expect is_live(heap, block) == not is_pruned }
    expect heap.prune(r) fails :not_live
    expect heap.stats() == Stats { allocations: 5, local_frees: if is_pruned { 4 } else { 1 } }
    expect heap.bytes(p)[0] == 7
  })
}

test "links whose bytes can't be handles are skipped, and aren't stale" {
  (size, links) = each((32, 2), (8192, 512))
  with_heap(0, heap => {
    root = heap.allocate(size, links)
    heap.bytes(root).fill(each(0, 255))
    heap.prune(root)
    expect heap.stats() == Stats { allocations: 1, local_frees: 1 }
  })
}

test "a prune passes from one open heap to the next as each syncs" {
  with_heap(0, zero => with_heap(1, one => with_heap(2, pruner => {
    b = zero.allocate(48)
    a = node(edit one, [b])
    r = node(edit zero, [a])

    pruner.prune(r)
    pruner.sync()
    expect is_live(zero, r) and is_live(one, a) and is_live(zero, b)
    zero.sync()
    expect not is_live(zero, r) and is_live(one, a) and is_live(zero, b)
    one.sync()
    expect not is_live(one, a) and is_live(zero, b)
    zero.sync()
    expect zero.stats() == Stats { allocations: 2, remote_frees: 2, batches: 2 }
    expect one.stats() == Stats { allocations: 1, remote_frees: 1, batches: 1 }
  })))
}

// Returns a root in heap 0, which links to a node in heap 1, which links to a block in heap 0.
fn there_and_back() -> Block {
  b = with_heap(0, heap => heap.allocate(48))
  a = with_heap(1, heap => node(edit heap, [b]))
  with_heap(0, heap => node(edit heap, [a]))
}

test "a pruner carries its prune through heaps that have finished" {
  root = there_and_back()
  with_heap(2, heap => heap.prune(root))
  expect Store.usage().pages_in_use == 0
}

test "an idle heap carries on a prune as it finishes" {
  root = there_and_back()
  with_heap(1, _ => {
    with_heap(2, heap => heap.prune(root))
    expect Store.usage().pages_in_use == 2
  })

  expect Store.usage().pages_in_use == 0
}

test "a prune that comes back to its pruner ends in one sync, as a remote free" {
  root = there_and_back()
  with_heap(0, heap => {
    heap.prune(root)
    expect heap.stats() == Stats { allocations: 2, local_frees: 1 }
    if each(true, false) { heap.sync() } else { heap.trim() }
    expect heap.stats() == Stats { allocations: 2, local_frees: 1, remote_frees: 1, batches: 1 }
  })
}

test "shared nodes and cycles are freed once" {
  with_heap(0, heap => {
    c = heap.allocate(48, links: 1)
    (a, b) = (node(edit heap, [c]), node(edit heap, [c]))
    r = node(edit heap, [a, b])
    link(edit heap, c, 0, r)
    heap.prune(r)
    expect heap.stats() == Stats { allocations: 4, local_frees: 4, stale_links: 2 }
  })
}

test "a heap carries its prunes through before it runs out of memory" {
  with Store = coppice.new_store(64 * page_size) {
    first = with_heap(0, heap => chain(edit heap, 448, 8192))
    with_heap(1, heap => {
      heap.prune(first)
      for _ in 0..448 { _ = heap.allocate(8192) }
      expect heap.allocate(8192) fails :out_of_memory
    })
  }
}

test "another heap's root that isn't live counts as a refused free" {
  root = there_and_back()
  with_heap(2, heap => {
    heap.free(root)
    heap.prune(root)
  })

  expect stats_of(0) == Stats { allocations: 2, remote_frees: 1, batches: 1, refused_frees: 1 }
  expect stats_of(1) == Stats { allocations: 1 }
}

test "a handle of a heap that doesn't exist is refused as a root, and stale as a link" {
  foreign = with Store = coppice.new_store(page_size), Inboxes = coppice.new_inboxes(4) {
    with_heap(3, heap => heap.allocate(8))
  }

  root = with_heap(1, heap => node(edit heap, [foreign]))
  with_heap(each(0, 1), heap => {
    expect heap.prune(foreign) fails :not_live
    heap.prune(root)
  })

  expect [0, 1, 2].map(number => stats_of(number).stale_links) == [0, 1, 0]
  expect [0, 1, 2].all(number => stats_of(number).refused_frees == 0)
}

test "a block doesn't inherit the links of the node whose cell it takes" {
  with Store = coppice.new_store(page_size) {
    with_heap(0, heap => {
      kept = List.filled_by(6, _ => heap.allocate(8192))
      heap.free(node(edit heap, kept, 8192))
      plain = heap.allocate(8192)
      link(edit heap, plain, 0, kept[0])
      heap.prune(plain)
      expect heap.stats().live_blocks() == 6
    })
  }
}

test "a node's links count as they stand when it's reclaimed" {
  with_heap(0, owner => {
    (unlinked, linked) = (owner.allocate(8), owner.allocate(8))
    root = node(edit owner, [unlinked])
    with_heap(1, pruner => pruner.prune(root))
    link(edit owner, root, 0, linked)
    owner.sync()
    expect is_live(owner, unlinked) and not is_live(owner, linked)
  })
}

test "a handle whose size was altered still prunes through every link" {
  with_heap(0, heap => {
    children = [heap.allocate(8), heap.allocate(8)]
    var stored = [u8(0); coppice.handle_size]
    node(edit heap, children).store(edit stored, 0)
    stored.store_le16(14, 0)
    heap.prune(Block.load(stored, 0) else panic("a block may have a size of 0"))
    expect heap.stats().live_blocks() == 0
  })
}

test "links into another heap are sent as their batches fill" {
  with_heap(0, pruner => with_heap(1, owner => {
    leaves = List.filled_by(512, _ => owner.allocate(152))
    pruner.prune(node(edit pruner, leaves, 8192))
    owner.sync()
    expect owner.stats() == Stats { allocations: 512, remote_frees: 410, batches: 2 }

    pruner.sync()
    owner.sync()
    expect owner.stats() == Stats { allocations: 512, remote_frees: 512, batches: 3 }
  }))
}

test "a heap that's out of memory carries on the prunes that it has received" {
  with Store = coppice.new_store(4 * page_size) {
    first = with_heap(0, heap => chain(edit heap, 21, 8192))
    with_heap(1, heap => {
      root = node(edit heap, [first])
      _ = heap.allocate(48)  // This keeps the root's page in use.
      with_heap(2, pruner => pruner.prune(root))
      expect heap.allocate(8192) succeeds
    })
  }
}
