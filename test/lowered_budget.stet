// Checks that the rest of a program can use the memory that a lower budget lets go of.
import coppice { Block, Heap, Inboxes, Store, with_heap }
import io

fn fill(edit heap: Heap) -> List<Block> {
  var blocks = List<Block>()
  loop {
    blocks.push(heap.allocate(coppice.max_block_size) catch :out_of_memory { return blocks })
  }
}

// Returns the most memory that the process has had, in KiB. Only Linux says so in this way.
fn peak_kib() -> Int? {
  status = io.read_text("/proc/self/status") catch io.Error { reason: :missing, .. } { return none }
  line = try status.lines().first_where(line => line.starts_with("VmHWM:"))
  (try line.words().get(1)).to_int()
}

fn main() {
  with Store = coppice.new_store(256 << 20), Inboxes = coppice.new_inboxes(3) {
    with_heap(0, heap => {
      for block in fill(edit heap) { heap.free(block) }
    })

    _ = Store.set_budget(16 << 20)
    with Store = coppice.new_store(240 << 20), Inboxes = coppice.new_inboxes(3) {
      _ = with_heap(0, fill)
      if Store.usage().pages_in_use != 3840 { panic("the second allocator isn't full") }
    }

    if Store.usage().peak_pages != 4096 { panic("the first allocator was never full") }
  }

  peak = peak_kib() else {
    skip_file = Env.get("SKIP_FILE") else panic("this system doesn't report its peak memory")
    io.save("{skip_file}", "this system doesn't report its peak memory")
    return
  }

  Console.print("the program took at most {peak >> 10} MiB")
  if peak > 320 << 10 { panic("the lower budget kept its pages") }
}
