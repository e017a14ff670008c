// A long search that prunes by root, and keeps no lists of nodes. It panics if a block reads back
// wrong.
//
// Its sizes are those of long_search.stet. A worker prunes one in four of the subtrees that it
// discards. It hangs each of the others under a new node, beside whatever tree was last left on the
// shelf, so the trees that are pruned from there have been extended by several workers.
import coppice { Block, Heap, Inboxes, Store, handle_size }
import cores
import random { Rng }
import ./loads { Report }
import ./long_search {
  block_size, budget, live_blocks_per_worker, mark_size, max_children, subtrees_per_opening,
  workers,
}

const subtrees_per_tree = 4

// A block ends with a mark, and `checksum` is the sum of those.
type Subtree { root: Block, size: Int, checksum: Int }

type Worker { rng: Rng, to_allocate: Int, kept: List<Subtree> = [], kept_blocks: Int = 0 }

type Tree { root: Block, subtrees: Int }
type Shelf { trees: List<Tree> = [] }

locked port Discards = Shelf { leave, pick_up }

fn Shelf.leave(edit self, tree: Tree) { @trees.push(tree) }
fn Shelf.pick_up(edit self) -> Tree? { @trees.pop() }

// Runs a search in which each worker's subtrees have this many blocks, and all are freed.
pub fn run(allocations_per_worker: Size) -> Report {
  with Store = coppice.new_store(budget), Inboxes = coppice.new_inboxes(workers) {
    start = Clock.monotonic()
    with Discards = Shelf {} {
      cores.each(workers, number => work(number, allocations_per_worker))
      coppice.with_heap(0, heap => {
        while Discards.pick_up() is some(tree) { heap.prune(tree.root) }
      })
    }

    loads.report(Clock.monotonic() - start, workers)
  }
}

fn work(number: Int, allocations: Size) {
  var worker = Worker { rng: random.new(number), to_allocate: allocations }
  while worker.to_allocate > 0 {
    coppice.with_heap(number, heap => {
      for _ in 0..subtrees_per_opening {
        if worker.to_allocate == 0 { break }
        worker.add_subtree(edit heap)
        while worker.kept_blocks > live_blocks_per_worker { worker.discard_subtree(edit heap) }
        heap.sync()
      }
    })
  }

  coppice.with_heap(number, heap => {
    while not worker.kept.is_empty() { worker.discard_subtree(edit heap) }
  })
}

fn Worker.add_subtree(edit self, edit heap: Heap) {
  size = min(@rng.between(100, 20_000), @to_allocate)
  var checksum = 0
  root = grow(edit heap, edit @rng, edit checksum, size)
  subtree = Subtree { root, size, checksum }
  subtree.check(heap)
  @kept.push(subtree)
  @kept_blocks += size
  @to_allocate -= size
}

fn Worker.discard_subtree(edit self, edit heap: Heap) {
  subtree = @kept.swap_remove(@rng.below(@kept.size))
  @kept_blocks -= subtree.size
  subtree.check(heap)
  if @rng.below(4) == 0 { return heap.prune(subtree.root) }

  var tree = Tree { root: subtree.root, subtrees: 1 }
  if Discards.pick_up() is some(other) {
    tree = Tree { root: heap.allocate(2 * handle_size, links: 2), subtrees: other.subtrees + 1 }
    link(edit heap, tree.root, 0, subtree.root)
    link(edit heap, tree.root, 1, other.root)
  }

  if tree.subtrees == subtrees_per_tree { heap.prune(tree.root) } else { Discards.leave(tree) }
}

// Adds `count` blocks, depth first, and returns the one at their top.
// allow(may-not-terminate): a child's count is less than its parent's.
fn grow(edit heap: Heap, edit rng: Rng, edit checksum: Int, count: Int) -> Block {
  bits = rng.next()
  size = max(block_size(bits), mark_size + Int(count > 1) * handle_size)
  children = min(min((size - mark_size) / handle_size, max_children), count - 1)
  mark = (u32(bits >> 32) & ~u32(max_children)) | u32(children)

  block = heap.allocate(size, links: children)
  set_mark(edit heap, block, mark)
  checksum += mark

  for i in 0..children {
    child = grow(edit heap, edit rng, edit checksum, (count - 1 + i) / children)
    link(edit heap, block, i, child)
  }

  block
}

fn set_mark(edit heap: Heap, block: Block, mark: u32) {
  heap.bytes(block).store_le32(block.size() - mark_size, mark)
}

fn link(edit heap: Heap, parent: Block, position: Size, child: Block) {
  child.store(edit heap.bytes(parent), position * handle_size)
}

fn Subtree.check(self, heap: Heap) {
  if sum_marks(heap, @root) != @checksum { panic("a subtree's links or marks have changed") }
}

// allow(may-not-terminate): the links form a tree.
fn sum_marks(heap: Heap, block: Block) -> Int {
  bytes = heap.bytes(block)
  mark = bytes.load_le32(bytes.size - mark_size)
  var sum = Int(mark)
  for i in 0..Int(mark & max_children) {
    sum += sum_marks(heap, Block.load(bytes, i * handle_size) else panic("a link was overwritten"))
  }

  sum
}
