// Counts the locks that a heap takes, and chooses when its batches arrive.
import ./support/helpers { free_each, node, zigzag }

test "local work takes no lock once the heap has its pages" {
  with Store = new_store(1024 * page_size), Inboxes = new_inboxes(2) {
    with_heap(0, heap => {
      heap.free(heap.allocate(8))
      before = (Store.usage().visits, Inboxes.receive.calls.size, Inboxes.send.calls.size)
      for round in 0..50 {
        var blocks = List<Block>()
        for i in 0..200 {
          blocks.push(heap.allocate(8 * ((round + i) % 8) + 1000 * (i % 2)))
        }

        free_each(edit heap, blocks)
      }

      expect before == (1, 1, 0)
      expect (Store.usage().visits, Inboxes.receive.calls.size, Inboxes.send.calls.size) == before
    })
  }
}

test "a prune of a heap's own blocks takes no lock" {
  with Store = new_store(1024 * page_size), Inboxes = new_inboxes(2) {
    leaf = with_heap(1, heap => heap.allocate(8))
    with_heap(0, heap => {
      var root = leaf
      for _ in 0..10_000 { root = node(edit heap, [root]) }
      before = (Store.usage().visits, Inboxes.receive.calls.size, Inboxes.send.calls.size)
      heap.prune(root)
      expect heap.stats().local_frees == 10_000
      expect (Store.usage().visits, Inboxes.receive.calls.size, Inboxes.send.calls.size) == before
    })
  }
}

test "a prune that arrives after a heap's last sync is carried on as it finishes" {
  with Store = new_store(16 * page_size), Inboxes = new_inboxes(3) {
    root = zigzag()[0]
    with_heap(0, _ => {
      with_heap(2, pruner => pruner.prune(root))
      Inboxes.receive.answer_next([])
    })

    expect Store.usage().pages_in_use == 0
  }
}

test "a sync leaves the batches that arrive meanwhile, so senders can't keep it going" {
  with Store = new_store(page_size), Inboxes = new_inboxes(1) {
    with_heap(0, heap => {
      for _ in 0..3 {
        Inboxes.receive.answer_next(List.filled(portion_batches, []))
      }

      Inboxes.waiting_count.answer_next(portion_batches + 1)
      heap.sync()
      expect Inboxes.receive.calls.size == 3
    })
  }
}
