// How each failure is shown as text.
import coppice { Inboxes, Store, with_heap }

with Store = coppice.new_store(0), Inboxes = coppice.new_inboxes(3)

fn failure_of<E: Shown>(work: fn() fails E) -> Text {
  work() catch e { return "{e}" }
  panic("the work didn't fail")
}

test "a heap that can't be opened says why" {
  expect failure_of(() => with_heap(3, _ => {})) == "there's no inbox for a heap of that number"
  with_heap(0, _ => {
    expect failure_of(() => with_heap(0, _ => {})) == "that heap is already open"
  })
}

test "a block that can't be allocated says why" {
  (size, links, message) = each(
    (8193, 0, "a block can't be larger than 8192 bytes"),
    (31, 2, "a block needs 16 bytes for each of its links"),
    (8, 0, "the store's budget is used up"),
  )

  with_heap(0, heap => {
    expect failure_of(() => { _ = heap.allocate(size, links) }) == message
  })
}

test "a game that can't be ended names the lowest of its open heaps"
    with Store = coppice.new_store(64 * coppice.page_size) {
  with_heap(2, _ => with_heap(1, _ => {
    expect failure_of(() => coppice.free_all()) == "heap 1 is still open"
  }))
}
