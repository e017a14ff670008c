// How a heap sends batches to the others, reclaims those that it's sent, and carries on the prunes
// in both.
part of coppice

// A batch is sent once it weighs this much. Weighing the blocks' bytes, and not counting blocks,
// limits how much freed memory a sender can hold back.
const full_weight = 32 << 10

// A request weighs this plus its block's size, so that a batch of empty blocks fills up too.
const base_weight = 8

type Outgoing { batch: Batch = [], weight: Int = 0 }
  claim @weight == weight_of(@batch)

inline fn Outgoing.add(edit self, request: Request) {
  @batch.push(request)
  @weight += base_weight + request.block.size()
}

fn Outgoing.is_full(self) -> Bool { @weight >= full_weight }

fn Heap.new_walk(self) -> Walk { Walk { owner: @number, heap_count: @outgoing.size } }

inline fn Heap.ask_owner(edit self, request: Request) fails BadBlock {
  claim succeeds == (request.block.owner() < old @outgoing.size) and @keeps_all(old self)
  claim @has_passed_on(old self, if succeeds { request } else { none })
  claim if request.kind != :link { @has_relayed([], old self) }
  claim if not (old self).fills_batch(request.block) { took_no_lock() }
  claim if (old self).fills_batch(request.block) { @has_sent_asked(request.block.owner()) }

  owner = Int(request.block.owner())
  edit outgoing = @outgoing.get(owner) else fail :not_live
  outgoing.add(request)
  if outgoing.is_full() { @send_batch(owner) }
}

// Has the heaps that these links lead into carry on their prunes.
fn Heap.pass_on(edit self, take links: List<Block>) {
  claim @keeps_all(old self) and @has_relayed(old links, old self)
  claim not Inboxes.collect called or Inboxes.send called

  var to_collect = List<Int>()
  @post_links(links, edit to_collect)
  @collect_all(to_collect)
}

// Sends every batch, and then those for the links that come back, until none do.
fn Heap.send_all(edit self) {
  claim @keeps_all(old self) and @has_sent_all() and @has_relayed([], old self)

  while @outgoing.any(outgoing => not outgoing.batch.is_empty()) {
    // A round only moves requests along, and loses none.
    invariant @keeps_all(old self) and @has_passed_on(old self, none) and @has_relayed([], old self)

    for owner in 0..@outgoing.size {
      if not @outgoing[owner].batch.is_empty() { @send_batch(owner) }
    }
  }
}

// Sends one heap its batch, and collects whatever that leaves.
fn Heap.send_batch(edit self, owner: Int) {
  claim @keeps_all(old self) and @has_relayed([], old self)
  claim @has_sent_asked(owner)

  var to_collect = List<Int>()
  @post_batch(owner, edit to_collect)
  @collect_all(to_collect)
}

// Takes all that these finished heaps have left it, and passes on their links, which may lead to
// more. It holds only one portion at a time.
fn Heap.collect_all(edit self, take to_collect: List<Int>) {
  claim @keeps_all(old self) and @has_relayed([], old self)
  claim every owner in old to_collect { was_collected(owner) }
  claim @has_added_only_links(old self)
  claim if (old to_collect).is_empty() { Inboxes.collect never called }

  while to_collect.last() is some(owner) {
    invariant every other in old to_collect { to_collect.has(other) or was_collected(other) }
    invariant has_collected(but_for: to_collect)
    invariant if (old to_collect).is_empty() {
      to_collect.is_empty() and not Inboxes.collect called
    }

    Portion { remains, is_last } = take Inboxes.collect(owner, @opening.sender())
    if is_last { to_collect.pop() }

    // A finished owner's pages often come back one or two at a time, which isn't worth a visit to
    // the store.
    @arena.add_spares(take remains.pages)
    @limit_spares()
    @post_links(take remains.links, edit to_collect)
  }
}

// The two steps below list the heaps to collect from, and leave that to `collect_all`. A prune can
// cross between finished heaps millions of times, which is too deep to recurse.

// Adds links to their heaps' batches, and sends those that fill up.
fn Heap.post_links(edit self, take links: List<Block>, edit to_collect: List<Int>) {
  claim identical(@arena, old @arena) and @has_relayed(old links, old self)
  claim has_listed(to_collect, old to_collect) and @has_added_only_links(old self)

  while links.pop() is some(block) {
    invariant every link: Block {
      (@has_posted(link) or links.has(link)) == ((old links).has(link) or (old self).owes(link))
    }

    invariant has_listed(to_collect, old to_collect) and @has_added_only_links(old self)
    invariant identical(@arena, old @arena) and @has_passed_on(old self, none)

    owner = Int(block.owner())
    edit outgoing = @outgoing[owner]
    outgoing.add(Request { block, kind: :link })
    if outgoing.is_full() { @post_batch(owner, edit to_collect) }
  }
}

// Loops that call `free` are about 2% slower if this isn't inlined.
inline fn Heap.post_batch(edit self, owner: Int, edit to_collect: List<Int>) {
  claim identical(@arena, old @arena)
  claim @outgoing == (old @outgoing).with_item_at(owner, Outgoing {})
  claim every link: Block { @has_posted(link) == (old self).is_waiting(link) }
  claim has_listed(to_collect, old to_collect)

  // Sending a copy keeps this list in the cache, and saves growing a new one.
  edit outgoing = @outgoing[owner]
  batch = copy outgoing.batch
  outgoing.batch.clear()
  outgoing.weight = 0
  has_remains = Inboxes.send(owner, batch, @arena.home(), @opening.sender())
  if has_remains { to_collect.push_unique(owner) }
}

// How far the prunes in some batches have got.
type Prunes = ended | passed_on

fn Heap.reclaim_batches(edit self) -> Prunes {
  claim @has_synced(old self) and @has_carried(old self)
  claim every link: Block {
    is_found = any Inboxes.receive returned batches { (old @arena).sends_on(batches, link) }
    is_found or (old self).owes(link) or not @has_posted(link)
  }

  claim if result == :ended { @outgoing == old @outgoing }
  claim before Inboxes.receive(number) { number == old @number }

  var walk = @new_walk()
  if @reclaim_portion(edit walk) == portion_batches {
    // It stops at those that have arrived by now, so that senders can't keep it here.
    for _ in 0..Inboxes.waiting_count(@number).ceil_div(portion_batches) {
      invariant @has_synced(old self) and @has_walked(walk, old self, [])

      proof arenas.links_stay(@arena, old @arena)
      proof arenas.reach_only_shrinks(@arena, old @arena)
      _ = @reclaim_portion(edit walk)
    }
  }

  @limit_spares()
  if walk.onward.is_empty() { return :ended }

  @pass_on(walk.onward)
  :passed_on
}

// Returns how many batches were in the portion. If it was full, more may be waiting.
fn Heap.reclaim_portion(edit self, edit walk: Walk) -> Size {
  proved require @arena.can_start(walk), walk.heap_count == @outgoing.size

  claim @arena.can_start(walk) and walk.heap_count == @outgoing.size
  claim @has_synced(old self) and @has_walked(walk, old self, old walk.onward)

  batches = Inboxes.receive(@number, @arena.home())
  @arena.reclaim_all(batches, edit walk)
  batches.size
}
