// A program with two allocators, such as one for a table and one for a search, nests their `with`s.
import coppice { Block, Heap, Inboxes, Store, page_size, with_heap }
import runtime
import sim
import tasks

const other_inboxes = "a heap is only used under the Inboxes that opened it"

// Returns the message of the panic that ended `work`, or none if it ended by itself.
fn panic_of<E: Copy>(work: concurrent fn() fails E) -> Text? fails E {
  sim.allow_panics(1)
  tasks.isolated(work) catch tasks.StopReport(_) { return runtime.last_stop()?.message }
  none
}

fn sync_inside_another_allocator() {
  with Store = coppice.new_store(page_size), Inboxes = coppice.new_inboxes(2) {
    with_heap(0, outer => {
      kept = outer.allocate(8)
      with Store = coppice.new_store(page_size), Inboxes = coppice.new_inboxes(2) {
        with_heap(0, inner => {
          pruned = inner.allocate(8)
          with_heap(1, pruner => pruner.free(pruned))
          outer.sync()
        })
      }

      _ = outer.bytes(kept).size  // Nobody has freed it.
    })
  }
}

test "a heap can't take the batches of another allocator's heap" {
  expect panic_of(sync_inside_another_allocator) == other_inboxes
}
