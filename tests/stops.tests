// Work that a panic or a limit stops, in a program that carries on.
import coppice { Block, Heap, Inboxes, Stats, Store, page_size, with_heap }
import cores
import sim
import tasks

with Store = coppice.new_store(64 * page_size), Inboxes = coppice.new_inboxes(3)

type Cause = bug | time_limit

// Opens the heap, and stops its work once that has done `first`.
fn stop<E: Copy>(number: Int, cause: Cause, first: concurrent fn(edit Heap) fails E) {
  sim.allow_panics(1000)
  limits = tasks.Limits { cpu: if cause == :time_limit { :total(200ms) } else { :unset } }
  expect tasks.isolated(limits: limits, () => with_heap(number, heap => {
    first(edit heap)
    if cause == :bug { panic("a bug in the search") }
    while heap.stats().allocations >= 0 { heap.free(heap.allocate(8)) }
  })) fails tasks.StopReport { .. }
}

fn grow(edit heap: Heap, count: Size) -> List<Block> {
  List.filled_by(count, _ => heap.allocate(8192))
}

fn marked(edit heap: Heap, mark: u8) -> Block {
  block = heap.allocate(48)
  heap.bytes(block).fill(mark)
  block
}

test "a stopped heap's pages are back in the budget" {
  _ = with_heap(0, heap => grow(edit heap, 420))
  stop(0, each(Cause.all), _ => {})
  expect Store.usage().pages_in_use == 0 and Store.usage().peak_pages >= 60
  with_heap(2, heap => {
    _ = grow(edit heap, 448)
    expect heap.allocate(8192) fails :out_of_memory
  })
}

// Blocks wait here for another worker to free them, by when their heap may have been stopped.
type Shelf { blocks: List<Block> = [], ever_left: List<Block> = [] }

fn Shelf.exchange(edit self, take blocks: List<Block>) -> List<Block> {
  @ever_left.extend(blocks)
  replace(edit @blocks, blocks)
}

fn Shelf.left_by(self, worker: Int) -> List<Block> {
  @ever_left.filter(block => block.owner() == worker)
}

locked port Swaps = Shelf { exchange, left_by }

type Move = trade(count: u8) | sync | trim
type Turn { moves: List<Move>, is_stopped: Bool } where moves.size <= 4

fn play(edit heap: Heap, moves: [Move]) {
  for move in moves {
    match move {
      :trade(count) => for block in Swaps.exchange(grow(edit heap, count % 16)) {
        heap.free(block) catch :not_live {}  // One of its own may have gone in a stop.
      }
      :sync => heap.sync()
      :trim => heap.trim()
    }
  }
}

// Returns the blocks that the worker has kept since its last stop.
fn take_turns(worker: Int, turns: [Turn]) -> List<Block> {
  var kept = List<Block>(), gone = List<Block>()
  for turn in turns {
    if turn.is_stopped {
      stop(worker, :bug, heap => play(edit heap, turn.moves))
      gone.append(kept.take() + Swaps.left_by(worker))
      expect with_heap(worker, heap => heap.stats()).allocations == 0
      continue
    }

    with_heap(worker, heap => {
      kept.push(marked(edit heap, u8(1 + worker)))
      play(edit heap, turn.moves)
      for block in gone {
        expect heap.bytes(block) fails :not_live
        expect heap.free(block) fails :not_live
      }
    })
  }

  kept
}

test "whichever turns of three threads are stopped, no page is lost and no old handle works" (
  turns: [[Turn; 4]; 3],
) with Swaps = Shelf {} {
  kept = simulate(only: [], () => cores.map([0, 1, 2], worker => take_turns(worker, turns[worker])))
  with_heap(0, heap => play(edit heap, [:trade(0)]))
  for worker, blocks in kept {
    with_heap(worker, heap => {
      expect heap.stats().live_blocks() == blocks.size
      for block in blocks {
        expect heap.bytes(block) == List.filled(48, u8(1 + worker))
        heap.free(block)
      }
    })
  }

  expect Store.usage().pages_in_use == 0
}
