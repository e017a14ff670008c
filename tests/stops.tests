// Work that a panic or a limit stops, in a program that carries on.
import coppice { Block, Heap, Inboxes, Stats, Store, page_size, with_heap }
import cores
import sim
import tasks
import ../support/helpers { allocate_many, blocks_per_page, marked, node, stats_of }

with Store = coppice.new_store(64 * page_size), Inboxes = coppice.new_inboxes(3)

type Cause = bug | time_limit

// Opens the heap, and stops its work once that has done `first`.
fn stop<E: Copy>(number: Int, cause: Cause, first: concurrent fn(edit Heap) fails E) {
  sim.allow_panics(3)  // Each thread may be in here at once.
  limits = tasks.Limits { cpu: if cause == :time_limit { :total(200ms) } else { :unset } }
  expect tasks.isolated(limits: limits, () => with_heap(number, heap => {
    first(edit heap)
    if cause == :bug { panic("a bug in the search") }
    while heap.stats().allocations >= 0 { heap.free(heap.allocate(8)) }
  })) fails tasks.StopReport { .. }
}

test "a stopped heap's pages are back in the budget" {
  _ = with_heap(0, heap => allocate_many(edit heap, 420))
  stop(0, each(Cause.all), _ => {})
  expect Store.usage().pages_in_use == 0 and Store.usage().peak_pages >= 60
  with_heap(2, heap => {
    _ = allocate_many(edit heap, 448)
    expect heap.allocate(8192) fails :out_of_memory
  })
}

test "a stopped heap opens empty, and its old handles reach no new block" {
  a = with_heap(0, heap => heap.allocate(48))
  stop(0, each(Cause.all), _ => {})
  with_heap(0, heap => {
    expect heap.stats() == Stats { stops: 1 }
    b = marked(edit heap, 7)
    expect heap.bytes(a) fails :not_live
    expect heap.free(a) fails :not_live

    with_heap(1, other => other.free(a))
    heap.sync()
    expect heap.stats().refused_frees == 1 and heap.bytes(b)[0] == 7
  })
}

test "a free that was sent before a stop is reclaimed, and other blocks are untouched" {
  (c, d) = with_heap(1, heap => (heap.allocate(48), marked(edit heap, 9)))
  stop(0, each(Cause.all), heap => {
    heap.free(c)
    heap.sync()
  })

  with_heap(1, heap => {
    expect heap.stats().stops == 0 and heap.stats().live_blocks() == 1
    expect heap.bytes(c) fails :not_live
    expect heap.bytes(d)[0] == 9
  })
}

test "a free that a stop lost can be made again" {
  e = with_heap(1, heap => heap.allocate(48))
  stop(0, each(Cause.all), heap => heap.free(e))
  with_heap(2, heap => heap.free(e))
  expect stats_of(1).live_blocks() == 0 and stats_of(1).remote_frees == 1
  expect Store.usage().pages_in_use == 0
}

test "a heap can fill the budget and be stopped, over and over" {
  for _ in 0..100 {
    stop(0, :bug, heap => { _ = allocate_many(edit heap, 448) })
  }

  expect stats_of(0) == Stats { stops: 100 }
  expect Store.usage().pages_in_use == 0 and Store.usage().peak_pages == 64
}

test "work that fails isn't stopped, and keeps its blocks" {
  block = with_heap(0, heap => marked(edit heap, 5))
  expect with_heap(0, heap => heap.allocate(9000)) fails :too_large
  with_heap(0, heap => { expect heap.stats().stops == 0 and heap.bytes(block)[0] == 5 })
}

test "a stop drops the batches that were waiting, and later ones don't wait" {
  block = with_heap(0, heap => heap.allocate(48))
  stop(0, :bug, _ => with_heap(1, other => other.free(block)))
  expect stats_of(0) == Stats { stops: 1 } and stats_of(1) == Stats {}

  with_heap(1, other => other.free(block))
  expect stats_of(0) == Stats { stops: 1, batches: 1, refused_frees: 1 }
}

test "a stop leaves alone the heaps of other inboxes that share the store" {
  with_heap(0, outer => {
    _ = allocate_many(edit outer, 14)
    with Inboxes = coppice.new_inboxes(3) {
      stop(0, :bug, heap => { _ = allocate_many(edit heap, 21) })
    }

    expect Store.usage().pages_in_use == 2
  })
}

test "a stop under the wrong store writes none of the heap's old pages off that budget" {
  _ = with_heap(0, heap => allocate_many(edit heap, blocks_per_page))
  with Store = coppice.new_store(page_size) {
    _ = with_heap(1, heap => allocate_many(edit heap, blocks_per_page))
    stop(0, :bug, _ => {})
    expect Store.usage().pages_in_use == 1
  }
}

fn mark_end(edit heap: Heap, block: Block, mark: u8) { heap.bytes(block)[47] = mark }

test "a stale link reaches no newer block, whether a free or a stop took its own" {
  with Store = coppice.new_store(128 << 20) {
    b = with_heap(2, heap => marked(edit heap, 9))
    a = with_heap(1, heap => node(edit heap, [b]))
    r = with_heap(0, heap => node(edit heap, [a]))
    if each(true, false) {
      stop(1, :bug, _ => {})
    } else {
      with_heap(1, heap => heap.free(a))
    }

    newer = with_heap(1, heap => List.filled_by(100_000, _ => {
      block = node(edit heap, [b])
      mark_end(edit heap, block, 7)
      block
    }))

    with_heap(0, heap => heap.prune(r))
    with_heap(1, heap => {
      expect heap.stats().stale_links == 1 and heap.stats().live_blocks() == 100_000
      expect heap.stats().refused_frees == 0
      for block in newer { expect heap.bytes(block)[47] == 7 }
    })

    expect with_heap(2, heap => heap.bytes(b)[0]) == 9
  }
}

type Involvement = no_prune | carrying | waited_for

test "a stop follows no links, and what it cuts off from a prune can be pruned again" {
  involvement = each(Involvement.all)
  leaf = with_heap(1, heap => marked(edit heap, 9))
  root = with_heap(0, heap => node(edit heap, [leaf]))
  stop(0, :bug, heap => match involvement {
    :no_prune => {}
    :carrying => heap.prune(root)
    :waited_for => with_heap(2, pruner => pruner.prune(root))
  })

  expect stats_of(1) == Stats { allocations: 1 }
  expect with_heap(1, heap => heap.bytes(leaf)[0]) == 9
  with_heap(2, heap => heap.prune(leaf))
  expect Store.usage().pages_in_use == 0
}

// Blocks wait here for another worker to free them, by when their heap may have been stopped.
type Shelf {
  blocks: List<Block> = [],
  ever_left: List<Block> = [],
  // A turn that's stopped may lose its frees, so these have to be freed again.
  taken_by_stopped: List<Block> = [],
}

fn Shelf.exchange(edit self, take blocks: List<Block>, is_stopped: Bool) -> List<Block> {
  if is_stopped { @taken_by_stopped.extend(@blocks) }
  @ever_left.extend(blocks)
  replace(edit @blocks, blocks)
}

fn Shelf.left_by(self, worker: Int) -> List<Block> {
  @ever_left.filter(block => block.owner() == worker)
}

fn Shelf.leftovers(self) -> List<Block> { @blocks + @taken_by_stopped }

locked port Swaps = Shelf { exchange, left_by, leftovers }

type Move = trade(count: u8) | sync | trim
type Turn { moves: List<Move>, is_stopped: Bool } where moves.size <= 4

fn play(edit heap: Heap, turn: Turn) {
  for move in turn.moves {
    match move {
      :trade(count) => for block in Swaps.exchange(
        allocate_many(edit heap, count % 16),
        turn.is_stopped,
      ) {
        heap.free(block) catch :not_live {}  // One of its own may have gone in a stop.
      }
      :sync => heap.sync()
      :trim => heap.trim()
    }
  }
}

// Returns the blocks that the worker has kept since its last stop.
fn take_turns(worker: Int, turns: [Turn]) -> List<Block> {
  var kept = List<Block>(), gone = List<Block>()
  for turn in turns {
    if turn.is_stopped {
      stop(worker, :bug, heap => play(edit heap, turn))
      gone.append(kept.take() + Swaps.left_by(worker))
      expect stats_of(worker).allocations == 0
      continue
    }

    with_heap(worker, heap => {
      kept.push(marked(edit heap, u8(1 + worker)))
      play(edit heap, turn)
      for block in gone {
        expect heap.bytes(block) fails :not_live
        expect heap.free(block) fails :not_live
      }
    })
  }

  kept
}

test "whichever turns of three threads are stopped, no page is lost and no old handle works" (
  turns: [[Turn; 4]; 3],
) with Swaps = Shelf {} {
  kept = simulate(only: [], () => cores.map([0, 1, 2], worker => take_turns(worker, turns[worker])))
  with_heap(0, heap => {
    for block in Swaps.leftovers() {
      heap.free(block) catch :not_live {}
    }
  })

  for worker, blocks in kept {
    with_heap(worker, heap => {
      expect heap.stats().live_blocks() == blocks.size
      for block in blocks {
        expect heap.bytes(block) == List.filled(48, u8(1 + worker))
        heap.free(block)
      }
    })
  }

  expect Store.usage().pages_in_use == 0
}
