// Checks that the rest of a program can use the memory that a lower budget lets go of.
import coppice { Inboxes, Store, with_heap }
import ./peak_memory
import ../support/helpers { fill, free_each }

fn main() {
  with Store = coppice.new_store(256 << 20), Inboxes = coppice.new_inboxes(3) {
    with_heap(0, heap => free_each(edit heap, fill(edit heap)))
    _ = Store.set_budget(16 << 20)
    with Store = coppice.new_store(240 << 20), Inboxes = coppice.new_inboxes(3) {
      _ = with_heap(0, fill)
      if Store.usage().pages_in_use != 3840 { panic("the second allocator isn't full") }
    }

    if Store.usage().peak_pages != 4096 { panic("the first allocator was never full") }
  }

  peak_memory.insist_on(most_mib: 320)
}
