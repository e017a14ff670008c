// A program with two allocators, such as one for a table and one for a search, nests their `with`s.
import coppice { Block, Heap, Inboxes, Store, page_size, with_heap }
import runtime
import sim
import tasks
import ../support/helpers { allocate_many, blocks_per_page, free_each }

const other_inboxes = "a heap is only used under the Inboxes that opened it"
const other_store = "a page only goes back to the Store that lent it"

// Returns the message of the panic that ended `work`, or none if it ended by itself.
fn panic_of<E: Copy>(work: concurrent fn() fails E) -> Text? fails E {
  sim.allow_panics(1)
  tasks.isolated(work) catch tasks.StopReport(_) { return runtime.last_stop()?.message }
  none
}

fn sync_inside_another_allocator() {
  with Store = coppice.new_store(page_size), Inboxes = coppice.new_inboxes(2) {
    with_heap(0, outer => {
      kept = outer.allocate(8)
      with Store = coppice.new_store(page_size), Inboxes = coppice.new_inboxes(2) {
        with_heap(0, inner => {
          pruned = inner.allocate(8)
          with_heap(1, pruner => pruner.free(pruned))
          outer.sync()
        })
      }

      _ = outer.bytes(kept).size  // Nobody has freed it.
    })
  }
}

test "a heap can't take the batches of another allocator's heap" {
  expect panic_of(sync_inside_another_allocator) == other_inboxes
}

// Every way in which a heap reaches its ports.
type Call = allocate | free_own | free_others | prune_others | sync | trim

// Freeing this many blocks sends batches, and makes more spares than a heap keeps.
const plenty = 5 * blocks_per_page

// The live blocks of heap 0, and of heap 1.
type Live { own: List<Block>, others: List<Block> }

fn Live.make(edit self, call: Call, edit heap: Heap) {
  match call {
    :allocate => @own.append(allocate_many(edit heap, 2 * plenty))
    :free_own => free_each(edit heap, @own.take())
    :free_others => free_each(edit heap, @others.take())
    :prune_others => for block in @others.take() { heap.prune(block) }
    :sync => heap.sync()
    :trim => heap.trim()
  }
}

// The other allocator is in use too, so that its own counts don't give the mistake away.
fn Live.make_beside_twin(edit self, call: Call, edit heap: Heap) {
  with_heap(0, twin => {
    _ = allocate_many(edit twin, plenty)
    @make(call, edit heap)
  })
}

type Replaced = nothing | store | inboxes | both

// Makes the call under other providers, and then frees everything under the heap's own. Returns how
// many pages are left.
fn call_under(replaced: Replaced, call: Call) -> Int {
  budget = 32 * page_size
  with Store = coppice.new_store(budget), Inboxes = coppice.new_inboxes(2) {
    with_heap(0, heap => {
      own = allocate_many(edit heap, plenty)
      var live = Live { own, others: with_heap(1, other => allocate_many(edit other, plenty)) }
      arriving = allocate_many(edit heap, plenty)
      with_heap(1, pruner => free_each(edit pruner, arriving))

      match replaced {
        :nothing => live.make(call, edit heap)
        :store => with Store = coppice.new_store(budget) {
          with Inboxes = coppice.new_inboxes(1) {
            _ = with_heap(0, other => allocate_many(edit other, plenty))
          }

          live.make(call, edit heap)
        }
        :inboxes => with Inboxes = coppice.new_inboxes(2) { live.make_beside_twin(call, edit heap) }
        :both => with Store = coppice.new_store(budget), Inboxes = coppice.new_inboxes(2) {
          live.make_beside_twin(call, edit heap)
        }
      }

      free_each(edit heap, live.own + live.others)
    })

    Store.usage().pages_in_use
  }
}

// A local free doesn't need the inboxes.
table expected_panic(replaced: Replaced, call: Call) -> Str? {
  :nothing | _         => none
  :store   | _         => other_store
  :inboxes | :free_own => none
  :both    | :free_own => other_store
  _        | _         => other_inboxes
}

test "no batch or page passes from one allocator to another" {
  (replaced, call) = (each(Replaced.all), each(Call.all))
  message = panic_of(() => {
    // The twin keeps its five pages.
    expect call_under(replaced, call) == if replaced == :inboxes { 5 } else { 0 }
  })

  expect message == expected_panic(replaced, call)
}

fn free_under_another_store(number: Int) {
  with Inboxes = coppice.new_inboxes(2) {
    block = with Store = coppice.new_store(page_size) { with_heap(0, heap => heap.allocate(8)) }
    with Store = coppice.new_store(page_size) {
      with Inboxes = coppice.new_inboxes(1) { _ = with_heap(0, heap => heap.allocate(8)) }
      with_heap(number, heap => heap.free(block))
    }
  }
}

test "a finished heap's pages don't go to another store" {
  number = each(0, 1)
  expect panic_of(() => free_under_another_store(number)) == other_store
}

test "nor does freeing them all put them in another store's budget" {
  expect panic_of(() => with Inboxes = coppice.new_inboxes(1) {
    with Store = coppice.new_store(page_size) { _ = with_heap(0, heap => heap.allocate(8)) }
    with Store = coppice.new_store(page_size) { coppice.free_all() }
  }) == other_store
}

test "inboxes that hold no pages can carry on under a new store" {
  with Inboxes = coppice.new_inboxes(1) {
    for _ in 0..2 {
      with Store = coppice.new_store(5 * page_size) {
        with_heap(0, heap => free_each(edit heap, allocate_many(edit heap, plenty)))
        expect Store.usage().pages_in_use == 0
      }
    }
  }
}

test "a handle from the last search's allocator doesn't free a block of the next" {
  stale = with Store = coppice.new_store(page_size), Inboxes = coppice.new_inboxes(1) {
    with_heap(0, heap => heap.allocate(8))
  }

  with Store = coppice.new_store(page_size), Inboxes = coppice.new_inboxes(1) {
    with_heap(0, heap => {
      _ = heap.allocate(8)
      expect heap.free(stale) fails :not_live
    })
  }
}

// Has each of three heaps fill some pages, give them up and fill them again.
fn blocks_of_a_search(size: Size) -> List<Block> {
  List
    .filled_by(3, number => with_heap(number, heap => {
      pruned = allocate_many(edit heap, 30, size)
      free_each(edit heap, pruned)
      heap.trim()
      pruned + allocate_many(edit heap, 30, size)
    }))
    .flatten()
}

test "every heap refuses the handles of an allocator that did just the same work" {
  (size, number) = (each(0, 48, 8192), each(0..3))
  foreign = with Store = coppice.new_store(32 * page_size), Inboxes = coppice.new_inboxes(3) {
    blocks_of_a_search(size)
  }

  with Store = coppice.new_store(32 * page_size), Inboxes = coppice.new_inboxes(3) {
    _ = blocks_of_a_search(size)
    with_heap(number, heap => {
      for block in foreign {
        if block.owner() == heap.number {
          expect heap.bytes(block) fails :not_live
          expect heap.free(block) fails :not_live
        } else {
          heap.free(block)
        }
      }
    })

    for owner in 0..3 {
      stats = with_heap(owner, heap => heap.stats())
      expect stats.live_blocks() == 30
        and stats.refused_frees == if owner == number { 0 } else { 60 }
    }
  }
}
