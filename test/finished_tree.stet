// Checks that work with little memory can prune a large tree of a heap that has finished.
import coppice { Inboxes, Store, with_heap }
import tasks
import ./peak_memory
import ../support/helpers { chain_to, marked }

fn check(nodes: Size, memory: Int) {
  with Store = coppice.new_store(256 << 20), Inboxes = coppice.new_inboxes(3) {
    end = with_heap(2, heap => heap.allocate(48))
    first = with_heap(0, heap => chain_to(edit heap, end, nodes, 48))
    own = with_heap(1, heap => marked(edit heap, 7))
    tasks.isolated(limits: tasks.Limits { memory }, () => with_heap(1, heap => {
      heap.prune(first)
      heap.sync()
    }))

    with_heap(1, heap => {
      if heap.stats().stops != 0 or heap.bytes(own)[0] != 7 { panic("the pruner was harmed") }
    })

    if Store.usage().pages_in_use != 1 { panic("the prune has left some of the chain") }
  }
}

fn main() {
  check(4_000_000, 64 << 20)
  check(1_000_000, 16 << 20)
  peak_memory.insist_on(most_mib: 320)
}
