// Loads for real threads. Each checks the blocks' contents as it goes, and panics if they're wrong.
import coppice { Block, Heap, Inboxes, Stats, Store, Usage }
import cores
import random

pub type Load =
  | local   // Each thread keeps some blocks, and replaces them at random.
  | remote  // Each thread grows subtrees, and frees those that other threads grew.
  | relay   // The same, but each thread finishes its heap and opens it again every few subtrees.

pub data Report { elapsed: Duration, heaps: List<Stats>, usage: Usage }

// A thread that the system has paused can't reclaim its batches, so with few cores every heap can
// be at its own peak at once. That's a shelf full of its subtrees, or about 8 MiB.
const budget_per_thread = 16 << 20

pub const subtree_size = 2000

// This many blocks of each thread are live throughout the local load.
const kept_blocks = 20_000
const subtrees_per_opening = 5

// Subtrees wait here to be pruned. A thread takes one of its own only if the shelf is full of them.
type Shelf { subtrees: List<List<Block>> = [] }

const shelf_size = 32

locked port Subtrees = Shelf { exchange, clear }

fn Shelf.exchange(edit self, take subtree: List<Block>) -> List<Block> {
  grower = subtree[0].owner()
  @subtrees.push(subtree)
  if @subtrees.size <= shelf_size { return [] }
  @subtrees.remove(@subtrees.find_where(other => other[0].owner() != grower) else 0)
}

fn Shelf.clear(edit self) -> List<Block> { replace(edit @subtrees, []).flatten() }

// Runs a load in which each thread allocates `subtrees * subtree_size` blocks, and all are freed.
pub fn run(load: Load, threads: coppice.HeapCount, subtrees: Size) -> Report {
  with Store = coppice.new_store(threads * budget_per_thread),
      Inboxes = coppice.new_inboxes(threads) {
    start = Clock.monotonic()
    with Subtrees = Shelf {} {
      cores.each(threads, worker => work(load, worker, subtrees))
      coppice.with_heap(0, heap => {
        for block in Subtrees.clear() { heap.free(block) }
      })
    }

    report(Clock.monotonic() - start, threads)
  }
}

// Gathers the statistics of a load whose heaps have all finished.
pub fn report(elapsed: Duration, threads: coppice.HeapCount) -> Report {
  var heaps = List<Stats>()
  for worker in 0..threads { heaps.push(coppice.with_heap(worker, heap => heap.stats())) }
  Report { elapsed, heaps, usage: Store.usage() }
}

fn work(load: Load, worker: Int, subtrees: Size) {
  var rng = random.new(u64(worker))
  match load {
    :local => coppice.with_heap(worker, heap => churn(edit heap, edit rng, subtrees * subtree_size))
    :remote => coppice.with_heap(worker, heap => trade(edit heap, edit rng, subtrees))
    :relay => for done in 0..subtrees by subtrees_per_opening {
      count = min(subtrees_per_opening, subtrees - done)
      coppice.with_heap(worker, heap => trade(edit heap, edit rng, count))
    }
  }
}

fn churn(edit heap: Heap, edit rng: random.Rng, allocations: Int) {
  var kept = List<(Block, u64)>()
  for _ in 0..allocations {
    mark = rng.next()
    if kept.size < kept_blocks {
      kept.push((allocate_marked(edit heap, mark), mark))
      continue
    }

    victim = Int(mark >> 32) % kept_blocks
    (block, old_mark) = kept[victim]
    check_mark(heap, block, old_mark)
    heap.free(block)
    kept[victim] = (allocate_marked(edit heap, mark), mark)
  }

  for (block, _) in kept { heap.free(block) }
}

fn trade(edit heap: Heap, edit rng: random.Rng, subtrees: Int) {
  for _ in 0..subtrees {
    var replay = copy rng, subtree = List<Block>()
    subtree.reserve(subtree_size)
    for _ in 0..subtree_size { subtree.push(allocate_marked(edit heap, rng.next())) }
    for block in subtree { check_mark(heap, block, replay.next()) }
    for block in Subtrees.exchange(subtree) { heap.free(block) }
  }
}

// Allocates 16 to 128 bytes, and writes a random mark at both ends.
fn allocate_marked(edit heap: Heap, mark: u64) -> Block {
  block = heap.allocate(16 + 16 * Int(mark % 8))
  edit bytes = heap.bytes(block)
  bytes.store_le64(0, mark)
  bytes.store_le64(bytes.size - 8, mark)
  block
}

fn check_mark(heap: Heap, block: Block, mark: u64) {
  bytes = heap.bytes(block)
  if bytes.load_le64(0) != mark or bytes.load_le64(bytes.size - 8) != mark {
    panic("a live block was overwritten")
  }
}

pub fn Report.total(self, field: fn(Stats) -> Int) -> Int { @heaps.sum(stats => field(stats)) }

pub Report is Shown {
  fn text(self) -> Text {
    allocations = @total(stats => stats.allocations)
    "{allocations.with_commas()} allocations in {@elapsed.ms()} ms, "
      + "{100 * @total(stats => stats.remote_frees) / max(allocations, 1)}% freed remotely "
      + "in {@total(stats => stats.batches).with_commas()} batches, "
      + "{@usage.visits.with_commas()} store visits, {@usage.peak_pages} pages at most"
  }
}
