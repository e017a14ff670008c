// How much of a store's budget its open heaps keep as spares.
import coppice { Block, Heap, Inboxes, Store, page_size, with_heap }
import sim
import tasks
import ../support/helpers { allocate_many, blocks_per_page, chain, fill, free_each }

// Fills this many pages, and frees every block.
fn churn(edit heap: Heap, pages: Size) {
  free_each(edit heap, allocate_many(edit heap, pages * blocks_per_page))
}

test "seventeen games that share a store can each have a block"
    with Store = coppice.new_store(16 << 20) {
  tasks.each_index(17, _ => with Inboxes = coppice.new_inboxes(1) {
    with_heap(0, heap => {
      block = heap.allocate(48)
      _ = tasks.sleep(1s)
      expect Store.usage().pages_in_use <= 83
      heap.free(block)
    })
  })

  expect Store.usage().pages_in_use == 0
}

test "eight games' idle heaps leave room for a ninth"
    with Store = coppice.new_store(1024 * page_size) {
  tasks.each_index(9, game => with Inboxes = coppice.new_inboxes(4) {
    if game < 8 {
      tasks.each_index(4, number => with_heap(number, heap => {
        churn(edit heap, 32)
        _ = tasks.sleep(2s)
      }))
    } else {
      _ = tasks.sleep(1s)
      expect Store.usage().pages_in_use <= 224
      expect with_heap(0, fill).size >= 5600
    }
  })
}

test "one game alone fetches and keeps as many pages as its budget allows" {
  (pages, heaps, refill) = each((256, 1, 16), (1024, 4, 16), (1023, 4, 15), (100, 3, 2), (64, 8, 1))
  with Store = coppice.new_store(pages * page_size), Inboxes = coppice.new_inboxes(heaps) {
    tasks.each_index(heaps, number => with_heap(number, heap => {
      _ = tasks.sleep(1s)
      before = Store.usage().pages_in_use
      heap.free(heap.allocate(8192))
      expect Store.usage().pages_in_use - before == refill

      // Beside its class's page, this leaves it as many spares as two refills can.
      churn(edit heap, 2 * refill)
      expect Store.usage().pages_in_use - before == 2 * refill
      _ = tasks.sleep(1s)
    }))
  }
}

test "a heap that has finished or been stopped leaves its room for spares to the next game"
    with Store = coppice.new_store(256 * page_size) {
  is_stopped = each(false, true)
  sim.allow_panics(1)
  with Inboxes = coppice.new_inboxes(1) {
    tasks.isolated(() => with_heap(0, _ => {
      if is_stopped { panic("a bug in the search") }
    })) catch tasks.StopReport(_) {}
  }

  with Inboxes = coppice.new_inboxes(1) {
    with_heap(0, heap => {
      _ = heap.allocate(48)
      expect Store.usage().pages_in_use == 16
    })
  }
}

test "a game that came first makes room for a second, so that both visit the store rarely"
    with Store = coppice.new_store(1024 * page_size) {
  tasks.each_index(2, game => with Inboxes = coppice.new_inboxes(4) {
    tasks.each_index(4, number => with_heap(number, heap => {
      _ = tasks.sleep(1s * (1 + game))
      before = Store.usage().pages_in_use
      _ = heap.allocate(48)
      expect Store.usage().pages_in_use - before == 8
      _ = tasks.sleep(2s)
    }))
  })
}

test "heaps that were opened under a higher budget share the lower one"
    with Store = coppice.new_store(256 << 20), Inboxes = coppice.new_inboxes(4) {
  with_heap(0, zero => with_heap(1, one => {
    expect Store.set_budget(1 << 20) == 16
    _ = (zero.allocate(48), one.allocate(48))
    expect Store.usage().pages_in_use <= 8 and fill(edit one).size >= 56
  }))
}

// Every way in which a heap comes to return pages.
type Return = free | prune | prune_finished | sync | trim

test "however a heap next returns pages, it goes by the lower budget from then on"
    with Store = coppice.new_store(256 << 20), Inboxes = coppice.new_inboxes(2) {
  way = each(Return.all)
  root =
    with_heap(Int(way == :prune_finished), heap => chain(edit heap, 34 * blocks_per_page, 8192))
  with_heap(0, heap => {
    blocks = allocate_many(edit heap, 34 * blocks_per_page)
    expect Store.set_budget(96 * page_size) == 96

    // Of the two sets of 34 pages, one stays in use.
    match way {
      :free => free_each(edit heap, blocks)
      :prune | :prune_finished => heap.prune(root)
      :sync => with_heap(1, pruner => pruner.prune(root))
      :trim => {
        heap.trim()
        heap.prune(root)
      }
    }

    heap.sync()
    expect Store.usage().pages_in_use <= 34 + 1 + 96 / 8 / 2
  })
}

// The spares of each open heap, worked out from how its moves have changed the pages in use. A heap
// that hasn't visited the store since the budget was lowered is left out.
type Ledger { spares: Map<(Int, Int), Int> = Map() }

fn Ledger.record(edit self, seat: (Int, Int), spares: Int) { @spares[seat] = spares }
fn Ledger.strike(edit self, seat: (Int, Int)) { _ = @spares.swap_remove(seat) }

fn Ledger.has(self, seat: (Int, Int)) -> Bool { @spares.has(seat) }
fn Ledger.strike_all(edit self) { @spares.clear() }

fn Ledger.is_within(self, budget: Int) -> Bool {
  @spares.values().sum() <= budget / 8 + 2 * @spares.size
}

shared port Books = Ledger { record, strike, has, strike_all, is_within }

type Move = churn(pages: u8) | trim
type Opening { delay: u8, moves: List<Move> } where moves.size <= 4
type Game = List<Opening> where 1 <= it.size <= 3

// The heaps take turns, and stay open for a while after their last move.
fn Opening.play(self, seat: (Int, Int)) {
  _ = tasks.sleep(1s * Int(@delay % 8))
  with_heap(seat.1, heap => {
    var held = 0
    Books.record(seat, 0)
    for move in @moves {
      _ = tasks.sleep(1s)
      before = Store.usage()
      match move {
        :churn(pages) => {
          blocks = fill(edit heap, most: (1 + Int(pages % 40)) * blocks_per_page)
          free_each(edit heap, blocks)
        }
        :trim => heap.trim()
      }

      held += Store.usage().pages_in_use - before.pages_in_use
      if Books.has(seat) or Store.usage().visits > before.visits {
        Books.record(seat, max(held - 1, 0))  // If it has any page, one is its class's.
      }

      expect Books.is_within(Store.usage().budget_pages)
    }

    _ = tasks.sleep(3s)
    Books.strike(seat)
  })
}

type Budget = Int where 0 <= it <= 1024

fn change_budget(budgets: [Budget]) {
  for pages in budgets {
    _ = tasks.sleep(1500ms)
    before = Store.usage().budget_pages
    if Store.set_budget(pages * page_size) < before { Books.strike_all() }
  }
}

fn play_at_once(games: [Game]) {
  tasks.each_index(games.size, game => with Inboxes = coppice.new_inboxes(games[game].size) {
    tasks.each_index(games[game].size, number => games[game][number].play((game, number)))
  })
}

test "whatever games do, their spares stay within an eighth of the budget, and 2 each" (
  games: [Game; 5],
  budget: Budget,
) with Books = Ledger {} {
  with Store = coppice.new_store(budget * page_size) {
    play_at_once(games)
    expect Store.usage().pages_in_use == 0
  }
}

test "and as the budget changes, so do those of the heaps that have visited since it fell" (
  games: [Game; 3],
  budgets: [Budget; 4],
) with Books = Ledger {}, Store = coppice.new_store(4096 * page_size) {
  _ = tasks.all(() => play_at_once(games), () => change_budget(budgets))
  expect Store.usage().pages_in_use == 0
}
