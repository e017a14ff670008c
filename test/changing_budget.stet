// Changes the budget over and over, while three real threads allocate and free.
import coppice { Heap, Inboxes, Store, with_heap }
import cores
import ../support/helpers { allocate_many, free_each }

const workers = 3
const allocations = 1_000_000
const most_live = 1000
const changes = 10_000

fn churn(edit heap: Heap) {
  for _ in 0..allocations / most_live {
    free_each(edit heap, allocate_many(edit heap, most_live, 48))
  }
}

fn change_by_turns() {
  for turn in 0..changes {
    (bytes, pages) = if turn % 2 == 0 { (128 << 20, 2048) } else { (64 << 20, 1024) }
    if Store.set_budget(bytes) != pages { panic("the budget isn't the one that was set") }

    // Otherwise the changes would be over before the workers had got far.
    until = Clock.monotonic() + 2us
    while Clock.monotonic() < until {}
  }
}

fn main() {
  with Store = coppice.new_store(64 << 20), Inboxes = coppice.new_inboxes(workers) {
    cores.each(workers + 1, thread => {
      if thread == workers { change_by_turns() } else { with_heap(thread, churn) }
    })

    Console.print("{Store.usage()}")
    if Store.usage().pages_in_use != 0 { panic("some pages haven't come back") }
  }
}
