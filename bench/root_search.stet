// A long search that prunes by root, and keeps no lists of nodes.
//
// A worker prunes one in four of the subtrees that it discards. It hangs each of the others under a
// new node, beside whatever tree was last left on the shelf, so the trees that are pruned from
// there have been extended by several workers.
import coppice { Block, Heap, Inboxes, Store, handle_size }
import cores
import ./loads { Report }
import ./search { Style, budget, link, workers }

const subtrees_per_tree = 4

type Tree { root: Block, subtrees: Int }
type Shelf { trees: List<Tree> = [] }

locked port Discards = Shelf { leave, pick_up }

fn Shelf.leave(edit self, tree: Tree) { @trees.push(tree) }
fn Shelf.pick_up(edit self) -> Tree? { @trees.pop() }

// Runs a search in which each worker's subtrees have this many blocks, and all are freed.
pub fn run(allocations_per_worker: Size) -> Report {
  with Store = coppice.new_store(budget), Inboxes = coppice.new_inboxes(workers) {
    start = Clock.monotonic()
    with Discards = Shelf {} {
      cores.each(workers, number => search.work<Linked>(number, allocations_per_worker))
      coppice.with_heap(0, heap => {
        while Discards.pick_up() is some(tree) { heap.prune(tree.root) }
      })
    }

    loads.report(Clock.monotonic() - start, workers)
  }
}

type Linked {}

Linked is Style {
  has_first_mark = false

  fn start(_size: Size) -> Linked { Linked {} }

  inline fn allocate(edit self, edit heap: Heap, size: Size, children: Size) -> Block {
    heap.allocate(size, links: children)
  }

  fn discard_here(take self, edit heap: Heap, root: Block) { heap.prune(root) }

  fn leave_for_another(take self, edit heap: Heap, root: Block) {
    var tree = Tree { root, subtrees: 1 }
    if Discards.pick_up() is some(other) {
      tree = Tree { root: heap.allocate(2 * handle_size, links: 2), subtrees: other.subtrees + 1 }
      link<Linked>(edit heap, tree.root, 0, root)
      link<Linked>(edit heap, tree.root, 1, other.root)
    }

    if tree.subtrees == subtrees_per_tree { heap.prune(tree.root) } else { Discards.leave(tree) }
  }
}
