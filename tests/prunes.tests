// Subtrees that are pruned by their roots. One thread plays each heap in turn.
import coppice { Block, Inboxes, Stats, Store, page_size, with_heap }
import ./nodes { chain, is_live, link, node }

with Store = coppice.new_store(128 << 20), Inboxes = coppice.new_inboxes(3)

test "a prune follows links and no other handle, and a free follows none" {
  is_pruned = each(true, false)
  with_heap(0, heap => {
    (b, c, p) = (heap.allocate(48), heap.allocate(48), heap.allocate(48))
    heap.bytes(p)[0] = 7
    a = node(edit heap, [c])
    r = node(edit heap, [a, b])
    p.store(edit heap.bytes(r), 32)

    if is_pruned { heap.prune(r) } else { heap.free(r) }
    expect heap.bytes(r) fails :not_live
    for block in [a, b, c] { expect is_live(heap, block) == not is_pruned }
    expect heap.prune(r) fails :not_live
    expect heap.stats() == Stats { allocations: 5, local_frees: if is_pruned { 4 } else { 1 } }
    expect heap.bytes(p)[0] == 7
  })
}

test "links whose bytes can't be handles are skipped, and aren't stale" {
  (size, links) = each((32, 2), (8192, 512))
  with_heap(0, heap => {
    root = heap.allocate(size, links)
    heap.bytes(root).fill(each(0, 255))
    heap.prune(root)
    expect heap.stats() == Stats { allocations: 1, local_frees: 1 }
  })
}

test "a prune passes from one open heap to the next as each syncs" {
  with_heap(0, zero => with_heap(1, one => with_heap(2, pruner => {
    b = zero.allocate(48)
    a = node(edit one, [b])
    r = node(edit zero, [a])

    pruner.prune(r)
    pruner.sync()
    expect is_live(zero, r) and is_live(one, a) and is_live(zero, b)
    zero.sync()
    expect not is_live(zero, r) and is_live(one, a) and is_live(zero, b)
    one.sync()
    expect not is_live(one, a) and is_live(zero, b)
    zero.sync()
    expect zero.stats() == Stats { allocations: 2, remote_frees: 2, batches: 2 }
    expect one.stats() == Stats { allocations: 1, remote_frees: 1, batches: 1 }
  })))
}

// Returns a root in heap 0, which links to a node in heap 1, which links to a block in heap 0.
fn there_and_back() -> Block {
  b = with_heap(0, heap => heap.allocate(48))
  a = with_heap(1, heap => node(edit heap, [b]))
  with_heap(0, heap => node(edit heap, [a]))
}

test "a pruner carries its prune through heaps that have finished" {
  root = there_and_back()
  with_heap(2, heap => heap.prune(root))
  expect Store.usage().pages_in_use == 0
}

test "an idle heap carries on a prune as it finishes" {
  root = there_and_back()
  with_heap(1, _ => {
    with_heap(2, heap => heap.prune(root))
    expect Store.usage().pages_in_use == 2
  })

  expect Store.usage().pages_in_use == 0
}

test "a prune that comes back to its pruner ends in one sync, as a remote free" {
  root = there_and_back()
  with_heap(0, heap => {
    heap.prune(root)
    expect heap.stats() == Stats { allocations: 2, local_frees: 1 }
    if each(true, false) { heap.sync() } else { heap.trim() }
    expect heap.stats() == Stats { allocations: 2, local_frees: 1, remote_frees: 1, batches: 1 }
  })
}

test "shared nodes and cycles are freed once" {
  with_heap(0, heap => {
    c = heap.allocate(48, links: 1)
    (a, b) = (node(edit heap, [c]), node(edit heap, [c]))
    r = node(edit heap, [a, b])
    link(edit heap, c, 0, r)
    heap.prune(r)
    expect heap.stats() == Stats { allocations: 4, local_frees: 4, stale_links: 2 }
  })
}

test "a heap carries its prunes through before it runs out of memory" {
  with Store = coppice.new_store(64 * page_size) {
    first = with_heap(0, heap => chain(edit heap, 448, 8192))
    with_heap(1, heap => {
      heap.prune(first)
      for _ in 0..448 { _ = heap.allocate(8192) }
      expect heap.allocate(8192) fails :out_of_memory
    })
  }
}
