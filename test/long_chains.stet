// Checks that a prune's time is in proportion to its nodes, however deep they go.
import coppice { Block, HeapCount, Inboxes, Store, handle_size, with_heap }
import ../support/helpers { chain, node }

const length = 2_000_000

fn chain_by_turns() -> Block {
  with_heap(0, zero => with_heap(1, one => {
    var first = node(edit zero, [one.allocate(handle_size, links: 1)], handle_size)
    for _ in 1..length / 2 {
      first = node(edit zero, [node(edit one, [first], handle_size)], handle_size)
    }

    first
  }))
}

type Shape = by_turns | own

fn check(shape: Shape, heaps: HeapCount) {
  with Store = coppice.new_store(128 << 20), Inboxes = coppice.new_inboxes(heaps) {
    first = match shape {
      :own => with_heap(2, heap => chain(edit heap, length, handle_size))
      :by_turns => chain_by_turns()
    }

    start = Clock.monotonic()
    with_heap(2, heap => heap.prune(first))
    elapsed = Clock.monotonic() - start

    Console.print("{shape}, among {heaps} heaps: {elapsed.ms()} ms")
    if Store.usage().pages_in_use != 0 { panic("the prune has left some of the chain") }
    if elapsed > 10s { panic("pruning a chain is slow") }
  }
}

fn main() {
  for shape in Shape.all { check(shape, 3) }
  check(:by_turns, 256)
}
