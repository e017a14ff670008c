// An allocator for threads that free one another's blocks, as the workers of a game search do.
//
//     with Store = coppice.new_store(64 << 20), Inboxes = coppice.new_inboxes(4) {
//       cores.each(4, worker => coppice.with_heap(worker, heap => {
//         block = heap.allocate(48)
//         heap.bytes(block).store_le32(0, 7)
//         heap.free(block)
//       }))
//     }

pub module

part store, inbox, opening, ending

import ./accounts { Accounts }
import ./arena as arenas { Arena, Past }
import ./block as blocks
import ./identity { Identity }
import ./link_counts { LinkCount }
import ./page { Page }
import ./request { Batch, Request }
import ./size_class { BlockSize }
import ./spare_limit { SpareLimit }
import ./walk { Walk }

pub type Block = blocks.Block
pub type Stats = arenas.Stats

pub const page_size = size_class.page_size
pub const max_block_size = size_class.max_block_size
pub const handle_size = blocks.handle_size

// A batch is sent once it weighs this much. Weighing the blocks' bytes, and not counting blocks,
// limits how much freed memory a sender can hold back.
const full_weight = 32 << 10

// A request weighs this plus its block's size, so that a batch of empty blocks fills up too.
const base_weight = 8

pub type OpenError = no_such_heap | already_open
pub type AllocateError = too_large | out_of_memory | too_many_links
pub type BadBlock = not_live | other_heap

OpenError is Shown {
  fn text(self) -> Text {
    match self {
      :no_such_heap => "there's no inbox for a heap of that number"
      :already_open => "that heap is already open"
    }
  }
}

AllocateError is Shown {
  fn text(self) -> Text {
    match self {
      :too_large => "a block can't be larger than {max_block_size} bytes"
      :out_of_memory => "the store's budget is used up"
      :too_many_links => "a block needs {handle_size} bytes for each of its links"
    }
  }
}

BadBlock is Shown {
  fn text(self) -> Text {
    match self {
      :not_live => "the handle doesn't name a live block"
      :other_heap => "the block belongs to another heap"
    }
  }
}

// One thread's heap, which `with_heap` lends it.
pub unique type Heap {
  pub readonly number: u8,
  arena: Arena,
  // The store sets this at each visit, so that all its heaps' spares leave most of the budget free.
  spare_limit: SpareLimit,
  // The batch that's being gathered for each heap. Its own is for links that have led back to it.
  outgoing: List<Outgoing>,
  opening: Opening,
}
  claim @number == @arena.owner()
  // It doesn't sit on pages that another heap could use.
  claim every method except [bytes, reclaim_portion, return_pages] {
    if (old self).has_few_spares() { @has_few_spares() }
  }
  // It holds back less than a batch for each heap, which limits the frees that a stop can lose.
  claim every method except [bytes] {
    if (old self).has_no_full_batch() { @has_no_full_batch() }
  }
  // No stamp is given out twice, and a freed block's handle is refused for good.
  claim every method except [bytes] {
    @arena.comes_after(old @arena) and @arena.revives_nothing(old @arena)
  }
  // A free or a root that's waiting to be sent is sent once, to its own heap, or is still waiting.
  claim every method except [bytes, free, prune, ask_owner] { @has_passed_on(old self, none) }
  // Nor is a link lost, whether it was waiting or a finished heap has handed it back.
  claim every method except [bytes, collect] { @has_lost_no_link(old self) }
  // It collects all that its batches leave it in finished heaps' inboxes, before the call returns.
  // That's the job of `send_batch`'s caller, and the other exceptions send nothing.
  claim every method except [
    bytes,
    send_batch,
    collect,
    reclaim_portion,
    allocate_or_refill,
    limit_spares,
    return_spares,
    return_pages,
  ] { has_collected(but_for: []) }

type Outgoing { batch: Batch = [], weight: Int = 0 }
  claim @weight == weight_of(@batch)

inline fn Outgoing.add(edit self, request: Request) {
  @batch.push(request)
  @weight += base_weight + request.block.size()
}

fn Outgoing.is_full(self) -> Bool { @weight >= full_weight }

// Opens a heap, calls `work` with it, and finishes it, even if `work` fails. Finishing sends its
// batches and returns its empty pages. Blocks that are still live stay so: other heaps can free
// them, and any thread can open this heap again, to read them and to fill its pages further.
//
// If a panic or a limit stops the call, all of the heap's blocks count as freed, and its pages are
// back in the budget. It can be opened again, and its `stops` has gone up.
pub fn with_heap<T: Owned, E>(number: Int, work: fn(edit Heap) -> T fails E) -> T
    fails OpenError | E uses Store, Inboxes {
  claim after Heap.open returned _ { Heap.finish returned _ } except [work]

  var heap = Heap.open(number)
  answer = work(edit heap) catch e {
    heap.finish()
    fail e
  }

  heap.finish()
  answer
}

fn Heap.open(number: Int) -> Heap {
  opening = Opening { heap: number, ticket: Store.open_account() }
  (arena, heap_count) = Inboxes.open(number, opening.ticket)
  Heap {
    number: arena.owner(),
    arena,
    spare_limit: Store.grant_limit(opening.ticket, heap_count),
    outgoing: List.filled(heap_count, Outgoing {}),
    opening,
  }
}

fn Heap.finish(take self) {
  claim every owner, outgoing in @outgoing { asked_of(owner) == asked(outgoing.batch) }
  claim every link: Block {
    is_left = any Inboxes.finish returned remains { remains.links.has(link) }
    not (@is_waiting(link) or came_back(link) or is_left) or was_sent(link)
  }

  claim has_collected(but_for: [])
  claim Inboxes.finish.calls.size == 1
  claim before Inboxes.finish(number) { number == @number }

  @sync()  // This leaves little to reclaim under the inbox's lock.

  // A prune may have arrived since. While the heap carries that on, an empty arena holds the pages
  // that it frees, and its own inbox treats it as any other sender.
  stand_in = Arena.new(@arena.home(), @number)
  Remains { pages, links } = take Inboxes.finish(@number, replace(edit @arena, stand_in))
  @arena.add_spares(pages)
  @pass_on(links)
  @send_all()
  @return_pages(@arena.remove_spares(0))
  (take @opening).close()
}

// Returns a block of `size` bytes, all zero. It takes no lock unless the heap needs another page.
// It never waits for memory, so it fails even if another heap is about to give some back.
//
// Its first bytes are its `links`, which `prune` follows. Link i is the handle that's stored at
// `i * handle_size`.
pub inline fn Heap.allocate(edit self, size: Size, links: Size = 0) -> Block fails AllocateError
    uses Store, Inboxes {
  claim (size > max_block_size) == fails :too_large
  claim (size <= max_block_size and links * handle_size > size) == fails :too_many_links
  claim if links * handle_size <= size <= max_block_size and (old @arena).has_room(u16(size)) {
    succeeds and took_no_lock()
  }

  claim if fails :out_of_memory { Store.lend called and Inboxes.receive called }
  claim if fails :out_of_memory {
    not @arena.has_room(u16(size)) and @has_sent_all() and @arena.has_no_empty_page()
  }

  claim if fails :out_of_memory { Heap.sync returned _ }
  claim if succeeds { @has_allocated(result, size, links, old self) } else { @has_synced(old self) }

  if size > max_block_size { fail :too_large }
  if links * handle_size > size { fail :too_many_links }
  @arena.allocate_from_run(u16(size), u16(links)) else @find_room(u16(size), u16(links))
}

fn Heap.find_room(edit self, size: BlockSize, links: LinkCount) -> Block fails AllocateError {
  proved require handle_size * links <= size

  claim if fails {
    fails :out_of_memory and Store.lend called and Inboxes.receive called
  }

  claim if (old @arena).has_room(size) { succeeds }
  claim if succeeds and (old @arena).has_room(size) { took_no_lock() }
  claim if fails {
    not @arena.has_room(size) and @has_sent_all() and @arena.has_no_empty_page()
  }

  claim if fails { Heap.sync returned _ }
  claim if succeeds { @has_allocated(result, size, links, old self) } else { @has_synced(old self) }

  if @arena.allocate(size, links) is some(block) { return block }

  _ = @reclaim_batches()
  if @allocate_or_refill(size, links) is some(block) { return block }
  prove @has_synced(old self)

  // The store has run dry. Sending what this heap has freed may empty a finished heap's pages, and
  // another class may be holding on to an empty page.
  proof arenas.reach_only_shrinks(@arena, old @arena)
  @sync()
  @arena.retire_empty_pages()
  prove @has_synced(old self) and @arena.comes_after(old @arena)
  @allocate_or_refill(size, links) else fail :out_of_memory
}

fn Heap.allocate_or_refill(edit self, size: BlockSize, links: LinkCount) -> Block? {
  proved require handle_size * links <= size

  claim @arena.has_added(result, size, links, old @arena)
  claim if result is none { Store.lend called and not @arena.has_room(size) }
  claim if result is none and (old @arena).uses_its_pages() { @arena.has_no_empty_page() }
  claim @has_few_spares()

  block = @arena.allocate(size, links) else {
    Loan { pages, limit } = take Store.lend(@opening.ticket)
    @spare_limit = limit
    @arena.add_spares(pages)
    @arena.allocate(size, links)
  }

  @limit_spares()
  block
}

// Returns the bytes of one of this heap's live blocks, to read or to change in place.
pub inline fn Heap.bytes(self, block: Block) -> edit [u8] fails BadBlock {
  // A stamp includes its owner, so another heap's block is never found here.
  @arena.bytes(block) else {
    if block.owner() != @number { fail :other_heap }
    fail :not_live
  }
}

// Frees any heap's block. It takes no lock, except to send a full batch or to return spare pages.
//
// Another heap's block joins a batch, and stays live until its owner reclaims that. Only the owner
// can tell if it had already been freed, and counts it in `refused_frees` if so.
pub inline fn Heap.free(edit self, block: Block) fails BadBlock uses Store, Inboxes {
  spec is_mine = block.owner() == old @number

  claim succeeds
    == if is_mine { (old self).is_live(block) } else { block.owner() < old @outgoing.size }
  claim every other: Block {
    if succeeds and is_mine and other.is_same(block) {
      @arena.lacks(other)
    } else {
      @keeps(other, old self)
    }
  }

  claim @has_passed_on(
    old self,
    if succeeds and not is_mine { Request { block, kind: :free } } else { none },
  )
  claim @has_relayed([], old self)
  claim if is_mine and (old @arena).spare_count() < old @spare_limit { took_no_lock() }
  claim if not is_mine and not (old self).fills_batch(block) { took_no_lock() }
  claim if not is_mine and (old self).fills_batch(block) {
    @outgoing.get(block.owner()) is some(outgoing) and asked(outgoing.batch).is_empty()
  }

  if block.owner() == @number {
    if not @arena.free(block) { fail :not_live }
    @limit_spares()
  } else {
    @ask_owner(Request { block, kind: :free })
  }
}

// Frees any heap's block, and every block that its links lead to. It refuses the root as `free`
// would, and skips a link that names no live block, which counts in `stale_links`.
//
// What it reaches through this heap's blocks alone is freed at once. The rest travels in batches.
// It takes no lock, except to send a full batch or to return spare pages.
pub fn Heap.prune(edit self, root: Block) fails BadBlock uses Store, Inboxes {
  spec is_mine = root.owner() == old @number

  claim succeeds
    == if is_mine { (old self).is_live(root) } else { root.owner() < old @outgoing.size }
  claim if succeeds and is_mine {
    @arena.lacks(root) and @arena.has_pruned(root, old @arena)
  } else {
    @keeps_all(old self)
  }

  claim @has_passed_on(
    old self,
    if succeeds and not is_mine { Request { block: root, kind: :root } } else { none },
  )

  claim every link: Block {
    is_found = succeeds and is_mine and (old @arena).leads_to(root, link) and @is_elsewhere(link)
    @has_posted(link) == (is_found or (old self).owes(link))
  }

  claim before Inboxes.send(_, batch) { weight_of(batch) >= full_weight }
  claim not Inboxes.collect called or Inboxes.send called
  claim never uses Store except [Store.take_back]
  claim never uses Inboxes except [Inboxes.send, Inboxes.collect]

  if root.owner() == @number {
    var walk = @new_walk()
    if not @arena.prune(root, edit walk, is_local: true) { fail :not_live }
    @limit_spares()
    @pass_on(walk.onward)
  } else {
    @ask_owner(Request { block: root, kind: :root })
  }
}

// Sends the batches that aren't full yet, and reclaims those that have arrived, until every prune
// has ended or is waiting for another open heap. Call it between jobs, since a heap otherwise only
// looks in its inbox when it needs a page.
pub fn Heap.sync(edit self) uses Store, Inboxes {
  claim @has_synced(old self) and @has_sent_all() and Inboxes.receive called
  claim @has_carried(old self)

  // Each further round follows the freeing of one of this heap's blocks, so others can't keep it
  // here.
  loop {
    invariant @has_synced(old self) and @has_passed_on(old self, none)
    invariant @has_carried(old self) and @has_lost_no_link(old self)

    @send_all()
    proof arenas.links_stay(@arena, old @arena)
    proof arenas.reach_only_shrinks(@arena, old @arena)
    if not @reclaim_batches() { return }
  }
}

// Does a `sync`, and then returns every empty page to the store. Call it before going idle.
pub fn Heap.trim(edit self) uses Store, Inboxes {
  claim @has_synced(old self) and @has_sent_all() and @arena.has_no_empty_page()
  claim @has_carried(old self)
  claim if every block: Block { not @is_live(block) } { @arena.held_pages() == 0 }

  @sync()
  @return_pages(@arena.remove_empty_pages())
  proof if every block: Block { not @arena.is_live(block) } { arenas.no_blocks_no_pages(@arena) }
}

pub fn Heap.stats(self) -> Stats {
  claim result.live_blocks() == @arena.block_count()

  @arena.stats()
}

fn Heap.new_walk(self) -> Walk { Walk { owner: @number, heap_count: @outgoing.size } }

inline fn Heap.ask_owner(edit self, request: Request) fails BadBlock {
  claim succeeds == (request.block.owner() < old @outgoing.size) and @keeps_all(old self)
  claim @has_passed_on(old self, if succeeds { request } else { none })
  claim if request.kind != :link { @has_relayed([], old self) }
  claim if not (old self).fills_batch(request.block) { took_no_lock() }
  claim if (old self).fills_batch(request.block) {
    @outgoing.get(request.block.owner()) is some(outgoing) and asked(outgoing.batch).is_empty()
  }

  owner = Int(request.block.owner())
  edit outgoing = @outgoing.get(owner) else fail :not_live
  outgoing.add(request)
  if outgoing.is_full() and @send_batch(owner) { @pass_on([], [owner]) }
}

// Adds links to their heaps' batches, and then collects all that these finished heaps, and any
// that it sends to, have left it. It holds only one portion of their links at a time.
fn Heap.pass_on(edit self, take links: List<Block>, take to_collect: List<Int> = []) {
  claim @keeps_all(old self) and @has_relayed(old links, old self)
  claim every owner in old to_collect { was_collected(owner) }
  claim not (old to_collect).is_empty() or not Inboxes.collect called or Inboxes.send called

  loop {
    invariant every owner in old to_collect { to_collect.has(owner) or was_collected(owner) }
    invariant has_collected(but_for: to_collect)
    invariant not (old to_collect).is_empty()
      or Inboxes.send called
      or (to_collect.is_empty() and not Inboxes.collect called)
    invariant every link: Block {
      (@has_posted(link) or links.has(link)) == ((old links).has(link) or (old self).owes(link))
    }

    invariant @keeps_all(old self) and @has_passed_on(old self, none)
    invariant @arena.comes_after(old @arena) and @arena.revives_nothing(old @arena)

    if links.pop() is some(block) {
      owner = Int(block.owner())
      edit outgoing = @outgoing[owner]
      outgoing.add(Request { block, kind: :link })
      if outgoing.is_full() and @send_batch(owner) { to_collect.push_unique(owner) }
    } else {
      owner = to_collect.last() else return
      if @collect(owner, edit links) { to_collect.pop() }
    }
  }
}

// Sends every batch, and then those for the links that come back, until none do.
fn Heap.send_all(edit self) {
  claim @keeps_all(old self) and @has_sent_all() and @has_relayed([], old self)

  while @outgoing.any(outgoing => not outgoing.batch.is_empty()) {
    // A round only moves requests along, and loses none.
    invariant @keeps_all(old self) and @has_passed_on(old self, none) and @has_relayed([], old self)

    for owner in 0..@outgoing.size {
      if not @outgoing[owner].batch.is_empty() and @send_batch(owner) { @pass_on([], [owner]) }
    }
  }
}

// Returns whether the owner has finished, and has left this heap something to collect.
fn Heap.send_batch(edit self, owner: Int) -> Bool {
  claim identical(@arena, old @arena)
  claim @outgoing == (old @outgoing).with_item_at(owner, Outgoing {})
  claim every link: Block { @has_posted(link) == (old self).is_waiting(link) }

  // Sending a copy keeps this list in the cache, and saves growing a new one.
  edit outgoing = @outgoing[owner]
  batch = copy outgoing.batch
  outgoing.batch.clear()
  outgoing.weight = 0
  Inboxes.send(owner, batch, @arena.home(), @opening.sender())
}

// Takes a portion of what a finished heap has left it, and returns whether that was the last.
fn Heap.collect(edit self, owner: Int, edit links: List<Block>) -> Bool {
  claim @keeps_all(old self) and @outgoing == old @outgoing
  claim every link: Block {
    links.has(link) == ((old links).has(link) or came_back(link))
  }

  Portion { remains, is_last } = take Inboxes.collect(owner, @opening.sender())
  links.append(remains.links)

  // A finished owner's pages often come back one or two at a time, which isn't worth a visit to the
  // store.
  @arena.add_spares(take remains.pages)
  @limit_spares()
  is_last
}

// Returns whether their prunes lead on into other heaps.
fn Heap.reclaim_batches(edit self) -> Bool {
  claim @has_synced(old self) and @has_carried(old self)
  claim every link: Block {
    is_found = any Inboxes.receive returned batches { (old @arena).sends_on(batches, link) }
    is_found or (old self).owes(link) or not @has_posted(link)
  }

  claim if not result { @outgoing == old @outgoing }
  claim before Inboxes.receive(number) { number == old @number }

  var walk = @new_walk()
  if @reclaim_portion(edit walk) {
    // It stops at those that have arrived by now, so that senders can't keep it here.
    for _ in 0..Inboxes.waiting_count(@number).ceil_div(portion_batches) {
      invariant @has_synced(old self) and @has_walked(walk, old self, [])

      proof arenas.links_stay(@arena, old @arena)
      proof arenas.reach_only_shrinks(@arena, old @arena)
      _ = @reclaim_portion(edit walk)
    }
  }

  @limit_spares()
  if walk.onward.is_empty() { return false }

  @pass_on(walk.onward)
  true
}

// Returns whether the portion was full, so that more may be waiting.
fn Heap.reclaim_portion(edit self, edit walk: Walk) -> Bool {
  proved require @arena.can_start(walk), walk.heap_count == @outgoing.size

  claim @arena.can_start(walk) and walk.heap_count == @outgoing.size
  claim @has_synced(old self) and @has_walked(walk, old self, old walk.onward)

  batches = Inboxes.receive(@number, @arena.home())
  @arena.reclaim_all(batches, edit walk)
  batches.size == portion_batches
}

// It keeps one refill's worth, so that the next allocation doesn't go straight back to the store.
inline fn Heap.limit_spares(edit self) {
  claim @has_few_spares()
  claim if (old self).has_few_spares() { identical(self, old self) }

  if @arena.spare_count() > @spare_limit { @return_spares() }
}

fn Heap.return_spares(edit self) {
  @return_pages(@arena.remove_spares(spare_limit.refill(@spare_limit)))

  // If the store has just cut the limit, what the heap kept may be too many.
  if @arena.spare_count() > @spare_limit { @return_pages(@arena.remove_spares(0)) }
}

fn Heap.return_pages(edit self, take pages: List<Page>) {
  if not pages.is_empty() { @spare_limit = Store.take_back(pages, @opening.ticket) }
}

// The claims above are written in terms of these definitions.

// What `bytes` returns, or none if it fails.
pub spec fn Heap.read(self, block: Block) -> [u8]? { @arena.read(block) }

pub spec fn Heap.is_live(self, block: Block) -> Bool { @read(block) is not none }

// How many links the block was allocated with, or none if it has been freed.
pub spec fn Heap.link_count(self, block: Block) -> Int? {
  @arena.link_count(block).map(count => Int(count))
}

// Whether the block is the root, or its links lead there through this heap's live blocks.
pub spec fn Heap.reaches(self, root: Block, block: Block) -> Bool { @arena.reaches(root, block) }

// Whether the handle has been given out, or else never will be.
pub spec fn Heap.has_issued(self, block: Block) -> Bool { @arena.has_issued(block) }

// Whether the handle has been given out, and its block isn't live.
pub spec fn Heap.has_expired(self, block: Block) -> Bool { @arena.has_expired(block) }

// Whether this is `earlier` with a new block of zeros, less what its batches have freed or pruned.
pub spec fn Heap.has_allocated(self, block: Block, size: Int, links: Int, earlier: Heap) -> Bool {
  block.size() == size
    and @link_count(block) == links
    and block.owner() == @number
    and @read(block) == repeated_byte(0, size)
    and @has_issued(block)
    and not earlier.has_issued(block)
    and every other: Block { other.is_same(block) or @has_settled(other, earlier) }
}

// Whether the block is as it was, with the same bytes and as many links, or is still missing.
pub spec fn Heap.keeps(self, block: Block, earlier: Heap) -> Bool {
  @arena.keeps(block, earlier.arena)
}

spec fn Heap.keeps_all(self, earlier: Heap) -> Bool {
  every block: Block { @keeps(block, earlier) }
}

// Whether this is `earlier`, less the blocks that the batches it has received free or prune.
pub spec fn Heap.has_synced(self, earlier: Heap) -> Bool {
  @arena.is_part_of(earlier.arena) and every block: Block { @has_settled(block, earlier) }
}

// Whether the block is as it should be once the batches that the call has received are reclaimed.
spec fn Heap.has_settled(self, block: Block, earlier: Heap) -> Bool {
  is_named = any Inboxes.receive returned batches {
    batches.any(batch => earlier.arena.frees(batch, block))
  }

  is_reached = any Inboxes.receive returned batches {
    batches.any(batch => earlier.arena.prunes(batch, block))
  }

  @arena.has_settled(block, is_named, is_reached, earlier.arena)
}

// Whether the frees and roots that were waiting, and this one, have each been sent or are waiting
// still.
spec fn Heap.has_passed_on(self, earlier: Heap, latest: Request?) -> Bool {
  @outgoing.size == earlier.outgoing.size
    and (every Inboxes.send(owner) returned _ { 0 <= owner < @outgoing.size })
    and every owner, outgoing in @outgoing {
      added = if latest is some(request) and request.block.owner() == owner {
        [request]
      } else {
        []
      }

      asked_of(owner) + asked(outgoing.batch) == asked(earlier.outgoing[owner].batch) + asked(added)
    }
}

spec fn Heap.is_elsewhere(self, link: Block) -> Bool { @arena.is_elsewhere(link, @outgoing.size) }

// Whether each link of the nodes that have gone has been posted, or names no live block any more.
// A node that was in a batch as a plain free is let off.
spec fn Heap.has_carried(self, earlier: Heap) -> Bool {
  every node: Block, link: Block {
    is_just_freed = any Inboxes.receive returned batches { arenas.just_frees(batches, node) }
    if earlier.arena.links_to(node, link) and not @is_live(node) and not is_just_freed {
      if @is_elsewhere(link) { @has_posted(link) } else { not @is_live(link) }
    }
  }
}

// The same, while the links out are still in the walk. That has the links that it began with, and
// no others but those that the batches' prunes lead to.
spec fn Heap.has_walked(self, walk: Walk, earlier: Heap, first_links: [Block]) -> Bool {
  (every node: Block, link: Block {
    is_just_freed = any Inboxes.receive returned batches { arenas.just_frees(batches, node) }
    if earlier.arena.links_to(node, link) and not @is_live(node) and not is_just_freed {
      if @is_elsewhere(link) { walk.onward.has(link) } else { not @is_live(link) }
    }
  })
    and (every link in first_links { walk.onward.has(link) })
    and every link in walk.onward {
      first_links.has(link)
        or any Inboxes.receive returned batches { earlier.arena.sends_on(batches, link) }
    }
}

spec fn Heap.has_lost_no_link(self, earlier: Heap) -> Bool {
  every link: Block { not earlier.owes(link) or @has_posted(link) }
}

// Whether it has posted the links that it owed and these, and no others.
spec fn Heap.has_relayed(self, found: [Block], earlier: Heap) -> Bool {
  every link: Block { @has_posted(link) == (found.has(link) or earlier.owes(link)) }
}

// Whether a call that began with this heap has to post the link, whatever else it finds.
spec fn Heap.owes(self, link: Block) -> Bool { @is_waiting(link) or came_back(link) }

// Whether the link has been sent to the heap that it names, or is in the batch for it.
spec fn Heap.has_posted(self, link: Block) -> Bool { was_sent(link) or @is_waiting(link) }

spec fn Heap.is_waiting(self, link: Block) -> Bool {
  @outgoing.get(link.owner()) is some(outgoing)
    and outgoing.batch.has(Request { block: link, kind: :link })
}

spec fn was_sent(link: Block) -> Bool {
  any Inboxes.send(owner, batch) returned _ {
    owner == link.owner() and batch.has(Request { block: link, kind: :link })
  }
}

spec fn came_back(link: Block) -> Bool {
  any Inboxes.collect returned portion { portion.remains.links.has(link) }
}

spec fn has_collected(but_for: [Int]) -> Bool {
  after Inboxes.send(owner) returned true { but_for.has(owner) or was_collected(owner) }
}

spec fn was_collected(owner: Int) -> Bool {
  any Inboxes.collect(number) returned portion { number == owner and portion.is_last }
}

spec fn weight_of(batch: [Request]) -> Int {
  batch.sum(request => base_weight + request.block.size())
}

spec fn Heap.has_few_spares(self) -> Bool { @arena.spare_count() <= @spare_limit }

spec fn Heap.has_no_full_batch(self) -> Bool {
  every outgoing in @outgoing { outgoing.weight < full_weight }
}

spec fn Heap.has_sent_all(self) -> Bool {
  every outgoing in @outgoing { outgoing.batch.is_empty() }
}

// The frees and roots in a batch, which are what callers have asked for.
spec fn asked(batch: [Request]) -> [Request] { batch.filter(request => request.kind != :link) }

// The frees and roots that the call has sent to a heap, in order.
spec fn asked_of(owner: Int) -> [Request] {
  Inboxes.send.calls.flat_map(call => if call.args._number == owner {
    asked(call.args.batch)
  } else {
    []
  })
}

spec fn Heap.fills_batch(self, block: Block) -> Bool {
  @outgoing.get(block.owner()) is some(outgoing)
    and outgoing.weight + base_weight + block.size() >= full_weight
}

spec fn took_no_lock() -> Bool {
  not (Store.lend called
    or Store.take_back called
    or Store.usage called
    or Store.set_budget called
    or Store.open_account called
    or Store.grant_limit called
    or Store.borrowed_by called
    or Store.write_off called
    or Store.close_account called
    or Inboxes.release called
    or Inboxes.restart called
    or Inboxes.is_held_by called
    or Inboxes.abandon called
    or Inboxes.count called
    or Inboxes.is_open called
    or Inboxes.has_only_pages_from called
    or Inboxes.hold called
    or Inboxes.free_all called
    or Inboxes.open called
    or Inboxes.send called
    or Inboxes.collect called
    or Inboxes.receive called
    or Inboxes.waiting_count called
    or Inboxes.finish called)
}
