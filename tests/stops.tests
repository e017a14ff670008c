// Work that a panic or a limit stops, in a program that carries on.
import coppice { Block, Heap, Inboxes, Stats, Store, page_size, with_heap }
import sim
import tasks

with Store = coppice.new_store(64 * page_size), Inboxes = coppice.new_inboxes(3)

type Cause = bug | time_limit

// Opens the heap, and stops its work once that has done `first`.
fn stop<E: Copy>(number: Int, cause: Cause, first: concurrent fn(edit Heap) fails E) {
  sim.allow_panics(1000)
  limits = tasks.Limits { cpu: if cause == :time_limit { :total(200ms) } else { :unset } }
  expect tasks.isolated(limits: limits, () => with_heap(number, heap => {
    first(edit heap)
    if cause == :bug { panic("a bug in the search") }
    while heap.stats().allocations >= 0 { heap.free(heap.allocate(8)) }
  })) fails tasks.StopReport { .. }
}

fn grow(edit heap: Heap, count: Size) -> List<Block> {
  List.filled_by(count, _ => heap.allocate(8192))
}

fn marked(edit heap: Heap, mark: u8) -> Block {
  block = heap.allocate(48)
  heap.bytes(block).fill(mark)
  block
}

test "a stopped heap's pages are back in the budget" {
  _ = with_heap(0, heap => grow(edit heap, 420))
  stop(0, each(Cause.all), _ => {})
  expect Store.usage().pages_in_use == 0 and Store.usage().peak_pages >= 60
  with_heap(2, heap => {
    _ = grow(edit heap, 448)
    expect heap.allocate(8192) fails :out_of_memory
  })
}
