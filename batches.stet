// How a heap sends batches to the others, reclaims those that it's sent, and carries on the prunes
// in both.
part of coppice

// A batch is sent once it weighs this much. Weighing the blocks' bytes, and not counting blocks,
// limits how much freed memory a sender can hold back.
const full_weight = 32 << 10

// A request weighs this plus its block's size, so that a batch of empty blocks fills up too.
const base_weight = 8

type Outgoing { batch: Batch = [], weight: Int = 0 }
  claim @weight == weight_of(@batch)

inline fn Outgoing.add(edit self, request: Request) {
  @batch.push(request)
  @weight += base_weight + request.block.size()
}

fn Outgoing.is_full(self) -> Bool { @weight >= full_weight }

fn Heap.new_walk(self) -> Walk { Walk { owner: @number, heap_count: @outgoing.size } }

inline fn Heap.ask_owner(edit self, request: Request) fails BadBlock {
  claim succeeds == (request.block.owner() < old @outgoing.size) and @keeps_all(old self)
  claim @has_passed_on(old self, if succeeds { request } else { none })
  claim if request.kind != :link { @has_relayed([], old self) }
  claim if not (old self).fills_batch(request.block) { took_no_lock() }
  claim if (old self).fills_batch(request.block) {
    @outgoing.get(request.block.owner()) is some(outgoing) and asked(outgoing.batch).is_empty()
  }

  owner = Int(request.block.owner())
  edit outgoing = @outgoing.get(owner) else fail :not_live
  outgoing.add(request)
  if outgoing.is_full() and @send_batch(owner) { @pass_on([], [owner]) }
}

// Adds links to their heaps' batches, and then collects all that these finished heaps, and any
// that it sends to, have left it. It holds only one portion of their links at a time.
fn Heap.pass_on(edit self, take links: List<Block>, take to_collect: List<Int> = []) {
  claim @keeps_all(old self) and @has_relayed(old links, old self)
  claim every owner in old to_collect { was_collected(owner) }
  claim not (old to_collect).is_empty() or not Inboxes.collect called or Inboxes.send called

  loop {
    invariant every owner in old to_collect { to_collect.has(owner) or was_collected(owner) }
    invariant has_collected(but_for: to_collect)
    invariant not (old to_collect).is_empty()
      or Inboxes.send called
      or (to_collect.is_empty() and not Inboxes.collect called)
    invariant every link: Block {
      (@has_posted(link) or links.has(link)) == ((old links).has(link) or (old self).owes(link))
    }

    invariant @keeps_all(old self) and @has_passed_on(old self, none)
    invariant @arena.comes_after(old @arena) and @arena.revives_nothing(old @arena)

    if links.pop() is some(block) {
      owner = Int(block.owner())
      edit outgoing = @outgoing[owner]
      outgoing.add(Request { block, kind: :link })
      if outgoing.is_full() and @send_batch(owner) { to_collect.push_unique(owner) }
    } else {
      owner = to_collect.last() else return
      if @collect(owner, edit links) { to_collect.pop() }
    }
  }
}

// Sends every batch, and then those for the links that come back, until none do.
fn Heap.send_all(edit self) {
  claim @keeps_all(old self) and @has_sent_all() and @has_relayed([], old self)

  while @outgoing.any(outgoing => not outgoing.batch.is_empty()) {
    // A round only moves requests along, and loses none.
    invariant @keeps_all(old self) and @has_passed_on(old self, none) and @has_relayed([], old self)

    for owner in 0..@outgoing.size {
      if not @outgoing[owner].batch.is_empty() and @send_batch(owner) { @pass_on([], [owner]) }
    }
  }
}

// Returns whether the owner has finished, and has left this heap something to collect.
fn Heap.send_batch(edit self, owner: Int) -> Bool {
  claim identical(@arena, old @arena)
  claim @outgoing == (old @outgoing).with_item_at(owner, Outgoing {})
  claim every link: Block { @has_posted(link) == (old self).is_waiting(link) }

  // Sending a copy keeps this list in the cache, and saves growing a new one.
  edit outgoing = @outgoing[owner]
  batch = copy outgoing.batch
  outgoing.batch.clear()
  outgoing.weight = 0
  Inboxes.send(owner, batch, @arena.home(), @opening.sender())
}

// Takes a portion of what a finished heap has left it, and returns whether that was the last.
fn Heap.collect(edit self, owner: Int, edit links: List<Block>) -> Bool {
  claim @keeps_all(old self) and @outgoing == old @outgoing
  claim every link: Block {
    links.has(link) == ((old links).has(link) or came_back(link))
  }

  Portion { remains, is_last } = take Inboxes.collect(owner, @opening.sender())
  links.append(remains.links)

  // A finished owner's pages often come back one or two at a time, which isn't worth a visit to the
  // store.
  @arena.add_spares(take remains.pages)
  @limit_spares()
  is_last
}

// Returns whether their prunes lead on into other heaps.
fn Heap.reclaim_batches(edit self) -> Bool {
  claim @has_synced(old self) and @has_carried(old self)
  claim every link: Block {
    is_found = any Inboxes.receive returned batches { (old @arena).sends_on(batches, link) }
    is_found or (old self).owes(link) or not @has_posted(link)
  }

  claim if not result { @outgoing == old @outgoing }
  claim before Inboxes.receive(number) { number == old @number }

  var walk = @new_walk()
  if @reclaim_portion(edit walk) {
    // It stops at those that have arrived by now, so that senders can't keep it here.
    for _ in 0..Inboxes.waiting_count(@number).ceil_div(portion_batches) {
      invariant @has_synced(old self) and @has_walked(walk, old self, [])

      proof arenas.links_stay(@arena, old @arena)
      proof arenas.reach_only_shrinks(@arena, old @arena)
      _ = @reclaim_portion(edit walk)
    }
  }

  @limit_spares()
  if walk.onward.is_empty() { return false }

  @pass_on(walk.onward)
  true
}

// Returns whether the portion was full, so that more may be waiting.
fn Heap.reclaim_portion(edit self, edit walk: Walk) -> Bool {
  proved require @arena.can_start(walk), walk.heap_count == @outgoing.size

  claim @arena.can_start(walk) and walk.heap_count == @outgoing.size
  claim @has_synced(old self) and @has_walked(walk, old self, old walk.onward)

  batches = Inboxes.receive(@number, @arena.home())
  @arena.reclaim_all(batches, edit walk)
  batches.size == portion_batches
}
