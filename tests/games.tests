// Games that share one store, each with inboxes of its own.
import coppice { Block, Heap, Inboxes, Stats, StillOpen, Store, Usage, page_size, with_heap }
import cores
import sim
import tasks
import ../support/helpers {
  allocate_many, blocks_per_page, chain, expect_numbers, fill, free_each, is_live, node, numbered,
  stats_of,
}

// Returns how many blocks fit in a new game, which then ends.
fn room_in_a_new_game() -> Int {
  with Inboxes = coppice.new_inboxes(1) {
    blocks = with_heap(0, fill)
    coppice.free_all()
    blocks.size
  }
}

test "each game in a row can fill the budget" with Store = coppice.new_store(64 * page_size) {
  for _ in 0..100 {
    expect room_in_a_new_game() == 448 and Store.usage().pages_in_use == 0
  }
}

test "ending a game leaves another's blocks alone"
    with Store = coppice.new_store(64 * page_size), Inboxes = coppice.new_inboxes(1) {
  blocks = with_heap(0, heap => List.filled_by(70, number => numbered(edit heap, number)))
  expect room_in_a_new_game() == 378 and Store.usage().pages_in_use == 10
  expect room_in_a_new_game() == 378
  with_heap(0, heap => expect_numbers(heap, blocks))
}

test "a game with an open heap can't be ended, and keeps all that it has"
    with Store = coppice.new_store(64 * page_size), Inboxes = coppice.new_inboxes(3) {
  open = each(0..3)
  blocks = List.filled_by(3, number => with_heap(number, heap => [numbered(edit heap, 0)]))
  with_heap(open, _ => {
    before = Store.usage()
    expect coppice.free_all() fails StillOpen { heap: open }
    expect Store.usage() == before
  })

  for number, own in blocks {
    expect stats_of(number) == Stats { allocations: 1 }
    with_heap(number, heap => expect_numbers(heap, own))
  }
}

test "an ended game's heaps open empty, and their old handles reach no new block"
    with Store = coppice.new_store(4 * page_size), Inboxes = coppice.new_inboxes(256) {
  stale = with_heap(255, heap => allocate_many(edit heap, 20))
  for _ in 0..each(1, 2) { coppice.free_all() }
  expect stats_of(255) == Stats { allocations: 20, remote_frees: 20 }

  fresh = with_heap(255, fill)
  with_heap(0, heap => free_each(edit heap, stale))
  with_heap(255, heap => {
    expect fresh.size == 28 and fresh.all(block => is_live(heap, block))
    expect heap.stats().refused_frees == 20 and not stale.any(block => is_live(heap, block))
  })
}

test "ending a game counts its blocks as remote frees, and isn't a stop or a visit"
    with Store = coppice.new_store(64 * page_size), Inboxes = coppice.new_inboxes(3) {
  sim.allow_panics(1)
  expect tasks.isolated(() => with_heap(0, _ => {
    panic("a bug in the search")
  })) fails tasks.StopReport { .. }

  with_heap(0, heap => {
    blocks = allocate_many(edit heap, 10, 48)
    free_each(edit heap, blocks[..3])
  })

  before = Store.usage()
  expect before.pages_in_use == 1
  coppice.free_all()
  expect Store.usage() == Usage { ..before, pages_in_use: 0 }
  expect stats_of(0) == Stats { allocations: 10, local_frees: 3, remote_frees: 7, stops: 1 }
}

test "ending a game frees what a stop cut off from a prune"
    with Store = coppice.new_store(64 * page_size), Inboxes = coppice.new_inboxes(3) {
  first = with_heap(1, heap => chain(edit heap, 70, 8192))
  sim.allow_panics(1)
  expect tasks.isolated(() => with_heap(0, heap => {
    heap.prune(node(edit heap, [first]))
    panic("a bug in the search")
  })) fails tasks.StopReport { .. }

  expect Store.usage().pages_in_use == 10
  coppice.free_all()
  expect Store.usage().pages_in_use == 0 and with_heap(2, fill).size == 448
}

test "a link from before a game ended is stale, and spares the block that has taken its place"
    with Store = coppice.new_store(64 * page_size), Inboxes = coppice.new_inboxes(3) {
  a = with_heap(0, heap => heap.allocate(48))
  coppice.free_all()
  b = with_heap(0, heap => heap.allocate(48))
  with_heap(1, heap => heap.prune(node(edit heap, [a])))
  expect with_heap(0, heap => is_live(heap, b))
  expect stats_of(0) is Stats { stale_links: 1, refused_frees: 0, .. }
}

test "an ended game's inboxes can carry on under a new store, and refuse their old handles"
    with Store = coppice.new_store(4 * page_size), Inboxes = coppice.new_inboxes(3) {
  stale = with_heap(0, fill)
  coppice.free_all()
  expect stale.size == 28 and Store.set_budget(0) == 0
  with Store = coppice.new_store(2 * page_size) {
    with_heap(0, heap => {
      expect fill(edit heap).size == 14
      for block in stale { expect heap.bytes(block) fails :not_live }
    })
  }
}

test "calls that end a game race with one another, and with a heap that opens"
    with Store = coppice.new_store(8 * page_size), Inboxes = coppice.new_inboxes(2) {
  _ = with_heap(0, heap => heap.allocate(8))
  succeeded = simulate(only: [], () => cores.map([0, 1, 2], thread => {
    if thread == 0 {
      with_heap(1, heap => {
        blocks = List.filled_by(9, number => numbered(edit heap, number))
        expect_numbers(heap, blocks)
      }) catch :already_open {
        return false
      }

      return true
    }

    coppice.free_all() catch StillOpen(_) { return false }
    true
  }))

  live = (stats_of(0).live_blocks(), stats_of(1).live_blocks())
  expect match (succeeded[0], succeeded[1] or succeeded[2]) {
    (true, true) => live == (0, 0) or live == (0, 9)
    (true, false) => live == (1, 9)
    (false, true) => live == (0, 0)
    (false, false) => false
  }

  expect Store.usage().pages_in_use == live.0 + live.1.ceil_div(blocks_per_page)
}

test "a call that's refused keeps no other heap from opening"
    with Store = coppice.new_store(page_size), Inboxes = coppice.new_inboxes(2) {
  with_heap(1, _ => simulate(only: [], () => cores.each(2, thread => {
    if thread == 0 {
      expect with_heap(0, _ => {}) succeeds
    } else {
      expect coppice.free_all() fails StillOpen { .. }
    }
  })))
}

type Number = Int where 0 <= it < 3

// One opening of a heap, which frees some of the blocks that its game has, and makes more.
type Turn { heap: Number, frees: u8, allocations: u8, is_stopped: Bool }
type Game = List<Turn> where it.size <= 4

// Returns the blocks that it made, unless it's stopped.
fn Turn.play(self, earlier: [Block]) -> List<Block> {
  sim.allow_panics(3)  // Each thread may be in here at once.
  tasks.isolated(() => with_heap(@heap, heap => {
    for block in earlier.first_items(@frees % 24) {
      heap.free(block) catch :not_live {}
    }

    blocks = allocate_many(edit heap, @allocations % 24)
    if @is_stopped { panic("a bug in the search") }
    blocks
  })) catch tasks.StopReport(_) {
    expect @is_stopped
    List<Block>()
  }
}

fn play_to_the_end(game: Game) {
  with Inboxes = coppice.new_inboxes(3) {
    var blocks = List<Block>()
    for turn in game { blocks = turn.play(blocks) + blocks }
    coppice.free_all()
  }
}

test "whatever three games at once did before they ended, each of their pages is back once" (
  games: [Game; 3],
) with Store = coppice.new_store(64 * page_size), Inboxes = coppice.new_inboxes(1) {
  blocks = with_heap(0, heap => List.filled_by(14, number => numbered(edit heap, number)))
  _ = simulate(only: [], () => cores.map(games, game => {
    play_to_the_end(game)
    game.size
  }))

  expect Store.usage().pages_in_use == 2 and room_in_a_new_game() == 62 * blocks_per_page
  with_heap(0, heap => expect_numbers(heap, blocks))
}
