// Stops work before each of its calls that change the store or an inbox, in turn.
import sim
import tasks
import ./support/helpers { allocate_many, blocks_per_page, free_each, node, zigzag }

// The calls that a stop can fall just before.
type Call =
  | open_account
  | grant_limit
  | write_off
  | close_account
  | lend
  | take_back
  | hold
  | free_all
  | open
  | send
  | collect
  | abandon
  | receive
  | finish
  | release
  | restart

// Lets this many calls through, and stops the next.
type Countdown { left: Int, call: Call? = none }

fn Countdown.is_up(edit self, call: Call) -> Bool {
  if @left == 0 { @call = call }
  @left -= 1
  @left == -1
}

fn Countdown.stopped_call(self) -> Call? { @call }

locked port Fuse = Countdown { is_up, stopped_call }

// Passes each call on, unless the fuse stops the caller first. Just before that, heap 2 frees
// `last_frees`, as another thread might. With `has_late_batches`, no batch arrives in time for a
// sync.
type Tripwire { last_frees: List<Block> = [], home: Identity = 0, has_late_batches: Bool = false }

fn Tripwire.cross(self, call: Call) {
  if not Fuse.is_up(call) { return }

  if not @last_frees.is_empty() {
    ticket = Store.open_account()
    sender = Sender { heap: 2, ticket }
    _ = Store.grant_limit(ticket, 3)
    batch = @last_frees.map(block => Request { block, kind: :free })
    if Inboxes.send(0, batch, @home, sender) {
      _ = Store.take_back(Inboxes.collect(0, sender).remains.pages, ticket)
    }
  }

  panic("the fuse has burnt down")
}

Tripwire is Store {
  forward usage, set_budget, borrowed_by

  fn open_account(self) -> Ticket {
    @cross(:open_account)
    Store.open_account()
  }

  fn grant_limit(self, ticket: Ticket, heap_count: HeapCount) -> SpareLimit {
    @cross(:grant_limit)
    Store.grant_limit(ticket, heap_count)
  }

  fn write_off(self, ticket: Ticket, from_inboxes: Int) {
    @cross(:write_off)
    Store.write_off(ticket, from_inboxes)
  }

  fn close_account(self, ticket: Ticket) {
    @cross(:close_account)
    Store.close_account(ticket)
  }

  fn lend(self, ticket: Ticket) -> Loan {
    @cross(:lend)
    Store.lend(ticket)
  }

  fn take_back(self, take pages: List<Page>, ticket: Ticket) -> SpareLimit {
    @cross(:take_back)
    Store.take_back(pages, ticket)
  }
}

Tripwire is Inboxes {
  forward is_held_by, waiting_count, count, is_open, has_only_pages_from

  fn hold(self, number: Int, ticket: Ticket) -> Bool {
    @cross(:hold)
    Inboxes.hold(number, ticket)
  }

  fn free_all(self, number: Int, ticket: Ticket) -> Int {
    @cross(:free_all)
    Inboxes.free_all(number, ticket)
  }

  fn open(self, number: Int, ticket: Ticket) -> (Arena, HeapCount) fails OpenError {
    @cross(:open)
    Inboxes.open(number, ticket)
  }

  fn send(self, number: Int, take batch: Batch, home: Identity, sender: Sender) -> Bool {
    @cross(:send)
    Inboxes.send(number, batch, home, sender)
  }

  fn collect(self, number: Int, sender: Sender) -> Portion {
    @cross(:collect)
    Inboxes.collect(number, sender)
  }

  fn abandon(self, number: Int, sender: Sender) -> Int {
    @cross(:abandon)
    Inboxes.abandon(number, sender)
  }

  fn receive(self, number: Int, home: Identity) -> List<Batch> {
    @cross(:receive)
    if @has_late_batches { [] } else { Inboxes.receive(number, home) }
  }

  fn finish(self, number: Int, take arena: Arena) -> Remains {
    @cross(:finish)
    Inboxes.finish(number, arena)
  }

  fn release(self, number: Int, ticket: Ticket) {
    @cross(:release)
    Inboxes.release(number, ticket)
  }

  fn restart(self, number: Int, gained: Size) -> Int {
    @cross(:restart)
    Inboxes.restart(number, gained)
  }
}

// Returns none if the fuse stopped the work.
fn tripped<T: Copy + Owned, E: Copy>(work: concurrent fn() -> T fails E) -> T? fails E {
  sim.allow_panics(1)
  some(tasks.isolated(work)) catch tasks.StopReport(_) { none }
}

// Has pages pass in every way: from the heap's inbox, from a finished heap's, and from the store,
// and then back to the store both while it runs and as it finishes. Returns the blocks that it
// kept.
fn pass_pages_about(edit heap: Heap, others: [Block]) -> List<Block> {
  kept = allocate_many(edit heap, 2 * blocks_per_page)
  free_each(edit heap, others + allocate_many(edit heap, 4 * blocks_per_page))
  kept
}

// `with_heap` begins with these, and its heap is open once they've been made.
const calls_to_open: List<Call> = [:open_account, :open]

// This is more calls than any work below makes. Each test checks that, by expecting its last run to
// end without a stop.
const ample_calls = 70

test "wherever a stop falls, the heap's pages are back in the budget exactly once" {
  calls = each(0..=ample_calls)
  with Store = new_store(16 * page_size),
      Inboxes = new_inboxes(3),
      Fuse = Countdown { left: calls } {
    own = with_heap(0, heap => allocate_many(edit heap, 2 * blocks_per_page))
    others = with_heap(1, heap => allocate_many(edit heap, 3 * blocks_per_page))
    home = with_heap(0, heap => heap.arena.home())

    // allow(unused-provider): it passes the calls outward.
    kept = with Store, Inboxes = Tripwire { last_frees: own[..blocks_per_page], home } {
      tripped(() => with_heap(0, heap => pass_pages_about(edit heap, others[blocks_per_page..])))
    }

    expect calls < ample_calls or kept is not none
    stops = with_heap(0, heap => heap.stats().stops)

    // A stop is too early if the heap isn't open yet, and too late once its account is closed.
    is_early = calls < calls_to_open.size
    was_open = not is_early and kept is none and Fuse.stopped_call() != :release
    expect stops == Int(was_open)

    // The stop may have lost these frees.
    with_heap(2, heap => free_each(edit heap, others[blocks_per_page..]))

    // Heap 0 began with 2 pages, and its work keeps 2 more. Heap 2 empties one just before a stop.
    own_pages = if was_open { 0 } else if is_early { 1 } else if kept is none { 3 } else { 4 }
    expect Store.usage().pages_in_use == 1 + own_pages
    with_heap(0, heap => {
      _ = allocate_many(edit heap, (15 - own_pages) * blocks_per_page)
      expect heap.allocate(8192) fails :out_of_memory
      for block in own[blocks_per_page..] { expect (heap.arena.bytes(block) is none) == was_open }
    })
  }
}

test "wherever a stop falls in a prune, the budget is exact and the rest can be pruned" {
  (calls, has_late_batches) = (each(calls_to_open.size..=ample_calls), each(false, true))
  with Store = new_store(16 * page_size),
      Inboxes = new_inboxes(3),
      Fuse = Countdown { left: calls } {
    chain = zigzag()

    // allow(unused-provider): it passes the calls outward.
    ended = with Store, Inboxes = Tripwire { has_late_batches } {
      tripped(() => with_heap(0, heap => heap.prune(chain[0])))
    }

    expect calls < ample_calls or ended is not none
    left = with_heap(1, heap => chain.filter(block => heap.arena.bytes(block) is not none))
    expect left.is_empty() or ended is none
    expect Store.usage().pages_in_use == left.size.ceil_div(blocks_per_page)
    with_heap(0, heap => {
      for block in left { heap.prune(block) }
      _ = allocate_many(edit heap, 16 * blocks_per_page)
      expect heap.allocate(8192) fails :out_of_memory
    })
  }
}

// Returns the nodes of a chain, root last, that fills 40 pages. Each also links to the leaf 16
// times, so there are several portions of pages, and of links.
fn long_chain(edit heap: Heap, leaf: Block) -> List<Block> {
  var nodes = List<Block>()
  for _ in 0..40 * blocks_per_page {
    nodes.push(node(edit heap, List.filled(16, leaf) + [nodes.last() else leaf], 8192))
  }

  nodes
}

test "wherever a stop falls between portions, each page goes back exactly once" {
  calls = each(calls_to_open.size..=ample_calls)
  with Store = new_store(48 * page_size),
      Inboxes = new_inboxes(3),
      Fuse = Countdown { left: calls } {
    leaf = with_heap(2, heap => heap.allocate(8))
    nodes = with_heap(0, heap => long_chain(edit heap, leaf))

    // allow(unused-provider): it passes the calls outward.
    ended = with Store, Inboxes = Tripwire {} {
      tripped(() => with_heap(1, heap => heap.prune(nodes[nodes.size - 1])))
    }

    expect calls < ample_calls or ended is not none
    expect ended is none or Store.usage().pages_in_use == 0
    for block in nodes + [leaf] {
      with_heap(block.owner(), heap => heap.free(block)) catch :not_live {}
    }

    expect Store.usage().pages_in_use == 0
    with_heap(0, heap => {
      _ = allocate_many(edit heap, 48 * blocks_per_page)
      expect heap.allocate(8192) fails :out_of_memory
    })
  }
}

fn for_three_heaps(call: Call) -> List<Call> { List.filled(3, call) }

const calls_to_recover =
  for_three_heaps(:abandon) + [:restart, :write_off, :close_account, :release]

test "a recovery that's stopped can run again, and one that's repeated later does nothing" {
  calls = each(0..=calls_to_recover.size)
  with Store = new_store(16 * page_size),
      Inboxes = new_inboxes(3),
      Fuse = Countdown { left: calls } {
    _ = with_heap(0, heap => allocate_many(edit heap, 2 * blocks_per_page))
    others = with_heap(1, heap => allocate_many(edit heap, 3 * blocks_per_page))
    var lost = Heap.open(0)
    stale = pass_pages_about(edit lost, others[blocks_per_page..])
      + allocate_many(edit lost, 6 * blocks_per_page)
    lost.sync()
    ticket = lost.opening.ticket

    // allow(unused-provider): it passes the calls outward.
    with Store, Inboxes = Tripwire {} {
      expect (tripped(() => recover(0, ticket)) is none) == (calls < calls_to_recover.size)
      expect Fuse.stopped_call() == calls_to_recover.get(calls)
    }

    recover(0, ticket)
    expect Store.usage().pages_in_use == 1
    with_heap(0, heap => {
      fresh = allocate_many(edit heap, 15 * blocks_per_page)
      recover(0, ticket)
      expect Store.usage().pages_in_use == 16 and heap.stats().stops == 1
      expect with_heap(0, _ => {}) fails :already_open

      // However far the lost stamps had got, an old handle is refused for its page alone.
      expect fresh.all(block => stale.all(other => other.page != block.page))
    })
  }
}

// `free_all` goes ahead, even if it's stopped, once it has made the first of these series.
const calls_to_hold = [Call.open_account] + for_three_heaps(:hold)
const calls_to_empty = for_three_heaps(:free_all) + [:write_off]
const calls_to_release = [Call.close_account] + for_three_heaps(:release)
const calls_to_free_all = calls_to_hold + calls_to_empty + calls_to_release

test "wherever a stop falls in free_all, it frees all or nothing, and the budget is exact" {
  calls = each(0..=calls_to_free_all.size)
  (other_game_pages, heap_pages) = (7, 2)
  with Store = new_store(16 * page_size), Fuse = Countdown { left: calls } {
    with Inboxes = new_inboxes(1) {
      _ = with_heap(0, heap => allocate_many(edit heap, other_game_pages * blocks_per_page))
    }

    with Inboxes = new_inboxes(3) {
      for number in 0..3 {
        _ = with_heap(number, heap => allocate_many(edit heap, heap_pages * blocks_per_page))
      }

      // allow(unused-provider): it passes the calls outward.
      ended = with Store, Inboxes = Tripwire {} { tripped(() => free_all()) }
      expect (ended is none) == (calls < calls_to_free_all.size)
      expect Fuse.stopped_call() == calls_to_free_all.get(calls)

      pages_left = if calls < calls_to_hold.size { heap_pages } else { 0 }
      expect Store.usage().pages_in_use == other_game_pages + 3 * pages_left
      for number in 0..3 {
        stats = with_heap(number, heap => heap.stats())
        expect stats.stops == 0 and stats.live_blocks() == pages_left * blocks_per_page
      }
    }
  }
}
