// Work that holds next to nothing needs only a few MiB, whatever the other heaps hold or do.
import coppice { Block, Heap, Inboxes, Store, with_heap }
import tasks
import ../support/helpers { allocate_many, chain, link, marked, node, stats_of }

with Store = coppice.new_store(64 << 20), Inboxes = coppice.new_inboxes(3)

// Each load below is more than twice this.
const limits = tasks.Limits { memory: 6 << 20 }

// Every way in which a heap sends its batches and reclaims those that have arrived.
type Ending = sync | trim | finish | run_out

fn Ending.make(self, edit heap: Heap) {
  match self {
    :sync => heap.sync()
    :trim => heap.trim()
    :finish => {}
    :run_out => {
      _ = Store.set_budget(0)
      heap.free(heap.allocate(8192) catch :out_of_memory { return })
    }
  }
}

// Heap 1 has kept its one block, and every other page is back.
fn expect_unharmed(own: Block) {
  expect stats_of(1).stops == 0 and with_heap(1, heap => heap.bytes(own)[0]) == 7
  expect Store.usage().pages_in_use == 1
}

// Returns the first of a chain of nodes, each of which also links to the leaf 511 times.
fn fan_in(edit heap: Heap, leaf: Block, nodes: Size) -> Block {
  var first = leaf
  for _ in 0..nodes {
    parent = heap.allocate(8192, links: 512)
    link(edit heap, parent, 0, first)
    for position in 1..512 { link(edit heap, parent, position, leaf) }
    first = parent
  }

  first
}

// Returns blocks that are each alone on a page.
fn survivors(edit heap: Heap, pages: Size) -> List<Block> {
  per_page = 1149
  blocks = allocate_many(edit heap, pages * per_page, 48)
  for i, block in blocks {
    if i % per_page != 0 { heap.free(block) }
  }

  List.filled_by(pages, page => blocks[page * per_page])
}

// What heap 0 leaves behind when it finishes.
type Garbage = own_chain | chain_to_chain | links_to_finished | links_to_open | lone_blocks

fn Garbage.grow(self) -> List<Block> {
  match self {
    :own_chain => [with_heap(0, heap => chain(edit heap, 1750, 8192))]
    :chain_to_chain => {
      rest = with_heap(2, heap => chain(edit heap, 1750, 8192))
      [with_heap(0, heap => node(edit heap, [rest]))]
    }
    :links_to_finished | :links_to_open => {
      leaf = with_heap(2, heap => heap.allocate(8))
      [with_heap(0, heap => fan_in(edit heap, leaf, 1750))]
    }
    :lone_blocks => with_heap(0, heap => survivors(edit heap, 250))
  }
}

fn discard(blocks: [Block], garbage: Garbage, ending: Ending) {
  tasks.isolated(limits: limits, () => with_heap(1, heap => {
    for block in blocks {
      if garbage == :lone_blocks { heap.free(block) } else { heap.prune(block) }
    }

    ending.make(edit heap)
  }))
}

test "whatever finished heaps hold, discarding it fits a small limit" {
  set_time_limit(120s)
  (garbage, ending) = (each(Garbage.all), each(Ending.all))
  own = with_heap(1, heap => marked(edit heap, 7, size: 8))
  blocks = garbage.grow()
  if garbage == :links_to_open {
    with_heap(2, _ => discard(blocks, garbage, ending))
  } else {
    discard(blocks, garbage, ending)
  }

  expect_unharmed(own)
}

// How requests come to be waiting for heap 1.
type Flood = frees | roots | links | links_of_its_own_prune

const flood_nodes = 1500

fn Flood.send(self, leaf: Block, first: Block) {
  with_heap(2, heap => match self {
    :frees => for _ in 0..flood_nodes * 511 + 1 { heap.free(leaf) }
    :roots => for _ in 0..flood_nodes * 511 + 1 { heap.prune(leaf) }
    :links => heap.prune(first)
    :links_of_its_own_prune => {}
  })
}

test "however many batches wait for a heap, reclaiming them fits a small limit" {
  set_time_limit(120s)
  (flood, ending) = (each(Flood.all), each(Ending.all))
  (own, leaf) = with_heap(1, heap => (marked(edit heap, 7, size: 8), heap.allocate(8)))
  first = with_heap(0, heap => fan_in(edit heap, leaf, flood_nodes))
  tasks.isolated(limits: limits, () => with_heap(1, heap => {
    flood.send(leaf, first)
    if flood == :links_of_its_own_prune { heap.prune(first) }
    ending.make(edit heap)
  }))

  stats = stats_of(1)
  expect stats.remote_frees == 1 and stats.refused_frees + stats.stale_links == flood_nodes * 511
  with_heap(2, heap => heap.prune(first))
  expect_unharmed(own)
}
