// Checks that a prune's time is in proportion to its nodes, however deep they go.
import coppice { Block, Heap, HeapCount, Inboxes, Store, handle_size, with_heap }
import ../bench/root_search { link }

const length = 2_000_000

fn prepend(edit heap: Heap, next: Block?) -> Block {
  node = heap.allocate(handle_size, links: 1)
  if next is some(child) { link(edit heap, node, 0, child) }
  node
}

fn chain_by_turns() -> Block {
  with_heap(0, zero => with_heap(1, one => {
    var first = prepend(edit zero, prepend(edit one, none))
    for _ in 1..length / 2 { first = prepend(edit zero, prepend(edit one, first)) }
    first
  }))
}

fn own_chain() -> Block {
  with_heap(2, heap => {
    var first = prepend(edit heap, none)
    for _ in 1..length { first = prepend(edit heap, first) }
    first
  })
}

type Chain = by_turns | own

fn check(chain: Chain, heaps: HeapCount) {
  with Store = coppice.new_store(128 << 20), Inboxes = coppice.new_inboxes(heaps) {
    first = if chain == :own { own_chain() } else { chain_by_turns() }
    start = Clock.monotonic()
    with_heap(2, heap => heap.prune(first))
    elapsed = Clock.monotonic() - start

    Console.print("{chain}, among {heaps} heaps: {elapsed.ms()} ms")
    if Store.usage().pages_in_use != 0 { panic("the prune has left some of the chain") }
    if elapsed > 10s { panic("pruning a chain is slow") }
  }
}

fn main() {
  for chain in Chain.all { check(chain, 3) }
  check(:by_turns, 256)
}
