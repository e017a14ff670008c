// A budget that changes while the allocator is in use.
import coppice { Block, Heap, Inboxes, Store, Usage, page_size, with_heap }
import cores
import sim
import tasks
import ../support/helpers {
  allocate_many, blocks_per_page, chain, expect_numbers, fill, free_each, write_number,
}

with Inboxes = coppice.new_inboxes(3)

test "an open heap can fill a raised budget, and keeps its blocks"
    with Store = coppice.new_store(4 * page_size) {
  with_heap(0, heap => {
    first = fill(edit heap)
    expect first.size == 28
    for number, block in first { write_number(edit heap, block, number) }

    expect Store.set_budget(524_288) == 8
    expect fill(edit heap).size == 28
    expect_numbers(heap, first)
  })
}

test "a budget is rounded down to whole pages, and setting it isn't a visit"
    with Store = coppice.new_store(64 * page_size) {
  expect Store.set_budget(65_535) == 0 and Store.usage().visits == 0
  expect with_heap(0, fill).size == 0

  visits = Store.usage().visits
  expect Store.set_budget(131_077) == 2 and Store.usage().visits == visits
  expect with_heap(0, fill).size == 14
}

test "a budget can be lowered below the peak, and raised again"
    with Store = coppice.new_store(64 * page_size) {
  with_heap(0, heap => {
    blocks = fill(edit heap)
    expect blocks.size == 448
    free_each(edit heap, blocks)
  })

  expect Store.set_budget(16 * page_size) == 16
  expect Store.usage() is Usage { budget_pages: 16, pages_in_use: 0, peak_pages: 64, .. }
  with_heap(1, heap => {
    expect fill(edit heap).size == 112
    expect Store.set_budget(64 * page_size) == 64
    expect fill(edit heap).size == 336
  })
}

test "a prune makes room within a lowered budget" with Store = coppice.new_store(64 * page_size) {
  first = with_heap(0, heap => chain(edit heap, 70, 8192))
  expect Store.set_budget(12 * page_size) == 12
  with_heap(1, heap => {
    expect fill(edit heap).size == 14
    heap.prune(first)
    expect fill(edit heap).size == 70
  })
}

test "a budget outlasts a stop of the work that set it"
    with Store = coppice.new_store(8 * page_size) {
  sim.allow_panics(1)
  expect tasks.isolated(() => with_heap(0, heap => {
    _ = allocate_many(edit heap, 56)
    _ = Store.set_budget(16 * page_size)
    _ = allocate_many(edit heap, 56)
    panic("a bug in the search")
  })) fails tasks.StopReport { .. }

  expect Store.usage() is Usage { budget_pages: 16, pages_in_use: 0, peak_pages: 16, .. }
  expect with_heap(1, fill).size == 112
}

test "a budget goes no lower than the pages in use, until they're back and it's set again"
    with Store = coppice.new_store(64 * page_size) {
  pages = each(0, 4, 9, 10)
  blocks = with_heap(0, heap => allocate_many(edit heap, 70))
  with_heap(0, heap => {
    for number, block in blocks { write_number(edit heap, block, number) }
  })

  expect Store.set_budget(pages * page_size) == 10
  expect Store.usage() is Usage { budget_pages: 10, pages_in_use: 10, .. }
  expect with_heap(1, fill).size == 0
  with_heap(0, heap => {
    expect_numbers(heap, blocks)
    free_each(edit heap, blocks)
  })

  expect Store.usage() is Usage { budget_pages: 10, pages_in_use: 0, .. }
  expect Store.set_budget(pages * page_size) == pages
  expect with_heap(1, fill).size == pages * blocks_per_page
}

test "an open heap's spares hold the budget up until it trims"
    with Store = coppice.new_store(1024 * page_size) {
  with_heap(0, heap => {
    heap.free(heap.allocate(8192))
    expect Store.set_budget(0) == 16
    heap.trim()
    expect Store.set_budget(0) == 0 and fill(edit heap).size == 0
  })
}

test "a few survivors keep their pages from other classes, and hold the budget up"
    with Store = coppice.new_store(4 * page_size) {
  with_heap(0, heap => {
    blocks = fill(edit heap, 48)
    expect blocks.size == 4596
    for i, block in blocks {
      if not [0, 1149, 2298, 3447].has(i) { heap.free(block) }
    }

    heap.trim()
    expect heap.allocate(64) fails :out_of_memory
    expect Store.set_budget(0) == 4 and fill(edit heap, 48).size == 4592
  })
}

test "a lowered budget lowers a heap's limit on spares"
    with Store = coppice.new_store(1024 * page_size) {
  expect Store.set_budget(16 * page_size) == 16
  with_heap(0, heap => {
    free_each(edit heap, fill(edit heap))
    expect Store.usage().pages_in_use <= 3  // That's two spares, and its class's page.
  })
}

test "an open heap's refills grow with a raised budget" with Store = coppice.new_store(page_size) {
  with_heap(0, heap => {
    _ = Store.set_budget(1024 * page_size)
    _ = heap.allocate(48)
    expect Store.usage().pages_in_use == 16
  })
}

test "heaps that have run out can share all of a raised budget" with Store = coppice.new_store(0) {
  with_heap(0, zero => with_heap(1, one => {
    expect fill(edit zero).size == 0 and fill(edit one).size == 0
    expect Store.set_budget(3 * page_size) == 3
    _ = allocate_many(edit zero, blocks_per_page)
    expect fill(edit one).size == 14 and fill(edit zero).size == 0
  }))
}

type Ending = free | keep | stop
type Pages = Int where 0 <= it <= 6

// Takes all the blocks that it can get, and returns those that are still live afterward.
fn take_turn(worker: Int, ending: Ending) -> List<Block> {
  sim.allow_panics(3)  // Each thread may be in here at once.
  tasks.isolated(() => with_heap(worker, heap => {
    blocks = fill(edit heap)
    for number, block in blocks { write_number(edit heap, block, number) }
    if ending == :stop { panic("a bug in the search") }
    if ending == :keep { return blocks }

    free_each(edit heap, blocks)
    List<Block>()
  })) catch tasks.StopReport(_) {
    expect ending == :stop
    List<Block>()
  }
}

test "however changes race with heaps and their stops, the last budget is exact" (
  endings: [Ending; 3],
  budgets: [Pages; 4],
) with Store = coppice.new_store(3 * page_size) {
  kept = simulate(only: [], () => cores.map([0, 1, 2, 3], thread => {
    if thread < 3 { return take_turn(thread, endings[thread]) }

    for pages in budgets {
      in_force = Store.set_budget(pages * page_size)
      usage = Store.usage()
      expect in_force >= pages and usage.budget_pages == in_force
      expect usage.pages_in_use <= in_force
    }

    List<Block>()
  }))

  for worker in 0..3 {
    with_heap(worker, heap => {
      expect_numbers(heap, kept[worker])
      free_each(edit heap, kept[worker])
    })
  }

  expect Store.usage().pages_in_use == 0
  expect with_heap(0, fill).size == Store.usage().budget_pages * blocks_per_page
}
