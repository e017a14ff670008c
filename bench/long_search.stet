// A long search that lists each subtree's blocks, and frees them one by one.
//
// A worker frees one in four of the subtrees that it discards, and leaves the rest for the others.
import coppice { Block, Heap, Inboxes, Store }
import cores
import ../support/helpers { free_each }
import ./loads { Report }
import ./search { Style, budget, workers }

// Subtrees wait here to be freed. A worker takes its own only if the shelf is full of them.
type Shelf { subtrees: List<List<Block>> = [] }

const shelf_size = 8

locked port Discards = Shelf { exchange, clear }

// Leaves a subtree, and returns those that its grower should free.
fn Shelf.exchange(edit self, take subtree: List<Block>) -> List<List<Block>> {
  is_from_another = @subtrees.first() is some(other) and other[0].owner() != subtree[0].owner()
  taken = if is_from_another or @subtrees.size == shelf_size { @clear() } else { [] }
  @subtrees.push(subtree)
  taken
}

fn Shelf.clear(edit self) -> List<List<Block>> { @subtrees.take() }

// Runs a search in which each worker allocates this many blocks, and all are freed.
pub fn run(allocations_per_worker: Size) -> Report {
  with Store = coppice.new_store(budget), Inboxes = coppice.new_inboxes(workers) {
    start = Clock.monotonic()
    with Discards = Shelf {} {
      cores.each(workers, number => search.work<Listed>(number, allocations_per_worker))
      coppice.with_heap(0, heap => {
        for blocks in Discards.clear() { free_each(edit heap, blocks) }
      })
    }

    loads.report(Clock.monotonic() - start, workers)
  }
}

type Listed { blocks: List<Block> }

Listed is Style {
  has_first_mark = true

  fn start(size: Size) -> Listed {
    var blocks = List<Block>()
    blocks.reserve_exact(size)
    Listed { blocks }
  }

  inline fn allocate(edit self, edit heap: Heap, size: Size, _children: Size) -> Block {
    block = heap.allocate(size)
    @blocks.push(block)
    block
  }

  fn discard_here(take self, edit heap: Heap, _root: Block) { free_each(edit heap, @blocks) }

  fn leave_for_another(take self, edit heap: Heap, _root: Block) {
    for blocks in Discards.exchange(take @blocks) { free_each(edit heap, blocks) }
  }
}
