// The load that asks the most of a page's tags: a whole budget of blocks that all outlive theirs.
import coppice { Block, Inboxes, Store }
import ../support/helpers { fill }

// This is more allocations than a page has tags.
const turnovers = 70_000

// Run this under `time -v`, to see that the program takes little more than its budget.
fn main() {
  Console.print("16 MiB holds {run(16 << 20, 8)} blocks of 8 bytes")
}

// Fills the budget with blocks that stay live, and allocates and frees each page's last cell over
// and over before it fills the next page. Returns how many blocks it kept.
pub fn run(budget: Size, size: Size) -> Int {
  cells = cells_per_page(size)
  with Store = coppice.new_store(budget), Inboxes = coppice.new_inboxes(1) {
    coppice.with_heap(0, heap => {
      var firsts = List<Block>()
      for _ in 0..Store.usage().budget_pages {
        firsts.push(heap.allocate(size))
        for _ in 2..cells { _ = heap.allocate(size) }
        for _ in 0..turnovers { heap.free(heap.allocate(size)) }
        _ = heap.allocate(size)
      }

      for block in firsts { _ = heap.bytes(block).size }  // This fails if one has been lost.
      heap.stats().live_blocks()
    })
  }
}

pub fn cells_per_page(size: Size) -> Size {
  with Store = coppice.new_store(coppice.page_size), Inboxes = coppice.new_inboxes(1) {
    coppice.with_heap(0, heap => fill(edit heap, size).size)
  }
}
