// Several threads at once, in many orders.
import coppice { Block, Heap, Inboxes, Store, page_size, with_heap }
import cores
import ../support/helpers { blocks_per_page, chain, fill, free_each, marked }

const workers = 3

type Shelf { blocks: List<Block> = [] }

fn Shelf.exchange(edit self, take blocks: List<Block>) -> List<Block> {
  replace(edit @blocks, blocks)
}

locked port Swaps = Shelf { exchange }

// Grows six blocks, of which it keeps one, and frees whichever blocks were last left on the shelf.
fn take_turn(worker: Int, mark: u8) -> Block {
  with_heap(worker, heap => {
    var grown = List.filled_by(6, _ => marked(edit heap, mark, size: 8192))
    kept = grown.remove(0)
    free_each(edit heap, Swaps.exchange(grown))
    kept
  })
}

test "batches race with owners that open and finish" {
  with Store = coppice.new_store(16 * page_size), Inboxes = coppice.new_inboxes(workers) {
    with Swaps = Shelf {} {
      kept = simulate(only: [], () => cores.map([0, 1, 2], worker => {
        [take_turn(worker, u8(10 + worker)), take_turn(worker, u8(20 + worker))]
      }))

      for worker, blocks in kept {
        with_heap(worker, heap => {
          expect heap.bytes(blocks[0]) == List.filled(8192, u8(10 + worker))
          expect heap.bytes(blocks[1]) == List.filled(8192, u8(20 + worker))
          free_each(edit heap, blocks)
          free_each(edit heap, Swaps.exchange([]))
        })
      }
    }

    expect Store.usage().pages_in_use == 0
    for worker in 0..workers {
      stats = with_heap(worker, heap => heap.stats())
      expect stats.allocations == 12 and stats.live_blocks() == 0 and stats.refused_frees == 0
    }
  }
}

test "blocks that two threads both free are reclaimed once" {
  with Store = coppice.new_store(page_size), Inboxes = coppice.new_inboxes(workers) {
    blocks = with_heap(0, heap => [heap.allocate(8), heap.allocate(8)])
    _ = simulate(only: [], () => cores.map([0, 1, 2], worker => with_heap(worker, heap => {
      if worker != 0 { free_each(edit heap, blocks) }

      worker
    })))

    stats = with_heap(0, heap => heap.stats())
    expect stats.remote_frees == 2 and stats.refused_frees == 2
    expect Store.usage().pages_in_use == 0
  }
}

test "threads that prune one finished heap's trees at once return every page" {
  with Store = coppice.new_store(64 * page_size), Inboxes = coppice.new_inboxes(workers + 1) {
    roots = with_heap(workers, heap => List.filled_by(workers, _ => chain(edit heap, 130, 8192)))
    _ = simulate(only: [], () => cores.map([0, 1, 2], worker => with_heap(worker, heap => {
      heap.prune(roots[worker])
      worker
    })))

    expect with_heap(workers, heap => heap.stats()).remote_frees == workers * 130
    expect Store.usage().pages_in_use == 0
  }
}

test "threads that race for the last pages get exactly the budget" {
  with Store = coppice.new_store(4 * page_size), Inboxes = coppice.new_inboxes(workers) {
    counts = simulate(only: [], () => cores.map([0, 1, 2], worker => with_heap(worker, fill).size))
    expect counts.sum() == 4 * blocks_per_page and Store.usage().peak_pages == 4
  }
}

type Move = grow(count: u8) | trade | trade_twice | sync | trim
type Moves = List<Move> where it.size <= 8

// The blocks that a worker will never free, and how many second frees it has made.
type Outcome { kept: List<Block> = [], repeats: Int = 0 }

fn Outcome.play(edit self, edit heap: Heap, moves: [Move]) {
  var grown = List<Block>()
  for move in moves {
    match move {
      :grow(count) => for i in 0..=count % 10 {
        block = heap.allocate(8192)
        expect heap.bytes(block) == List.filled(8192, u8(0))
        heap.bytes(block).fill(1 + heap.number)
        if i == 0 { @kept.push(block) } else { grown.push(block) }
      }
      :trade => free_each(edit heap, Swaps.exchange(grown.take()))
      :trade_twice => {
        blocks = Swaps.exchange(grown.take())
        free_each(edit heap, blocks)

        // By now the owner may have given those cells to other blocks.
        heap.sync()
        for block in blocks.filter(block => block.owner() != heap.number) {
          heap.free(block)
          @repeats += 1
        }
      }
      :sync => heap.sync()
      :trim => heap.trim()
    }
  }

  free_each(edit heap, grown)
}

test "whatever three threads do at once, each block is kept or reclaimed once" (
  openings: [[Moves; 2]; workers],
) {
  with Store = coppice.new_store(128 * page_size), Inboxes = coppice.new_inboxes(workers) {
    with Swaps = Shelf {} {
      outcomes = simulate(only: [], () => cores.map([0, 1, 2], worker => {
        var outcome = Outcome {}
        for moves in openings[worker] { with_heap(worker, heap => outcome.play(edit heap, moves)) }
        outcome
      }))

      with_heap(0, heap => free_each(edit heap, Swaps.exchange([])))
      var refused = 0
      for worker, outcome in outcomes {
        with_heap(worker, heap => {
          expect heap.stats().live_blocks() == outcome.kept.size
          refused += heap.stats().refused_frees
          for block in outcome.kept {
            expect heap.bytes(block) == List.filled(8192, u8(1 + worker))
            heap.free(block)
          }
        })
      }

      expect refused == outcomes.sum(outcome => outcome.repeats)
    }

    expect Store.usage().pages_in_use == 0
  }
}

test "threads that race to open one heap never share it" {
  with Store = coppice.new_store(page_size), Inboxes = coppice.new_inboxes(1) {
    blocks = simulate(only: [], () => cores.map([0, 1, 2], _ => {
      some(with_heap(0, heap => heap.allocate(8))) catch :already_open { none }
    })).filter_map(block => block)

    with_heap(0, heap => {
      expect blocks.size >= 1 and heap.stats().live_blocks() == blocks.size
      free_each(edit heap, blocks)
    })

    expect Store.usage().pages_in_use == 0
  }
}
