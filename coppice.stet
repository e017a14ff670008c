// An allocator for threads that free one another's blocks, as the workers of a game search do.
//
//     with Store = coppice.new_store(64 << 20), Inboxes = coppice.new_inboxes(4) {
//       cores.each(4, worker => coppice.with_heap(worker, heap => {
//         block = heap.allocate(48)
//         heap.bytes(block).store_le32(0, 7)
//         heap.free(block)
//       }))
//     }

pub module

part store, inbox, opening, ending, supply, batches, definitions

import ./accounts { Accounts }
import ./arena as arenas { Arena, Past }
import ./block as blocks
import ./identity { Identity }
import ./link_counts { LinkCount }
import ./page { Page }
import ./request { Batch, Request }
import ./size_class { BlockSize }
import ./spare_limit { SpareLimit }
import ./walk { Walk }

pub type Block = blocks.Block
pub type Stats = arenas.Stats

pub const page_size = size_class.page_size
pub const max_block_size = size_class.max_block_size
pub const handle_size = blocks.handle_size

pub type OpenError = no_such_heap | already_open
pub type AllocateError = too_large | out_of_memory | too_many_links
pub type BadBlock = not_live | other_heap

OpenError is Shown {
  fn text(self) -> Text {
    match self {
      :no_such_heap => "there's no inbox for a heap of that number"
      :already_open => "that heap is already open"
    }
  }
}

AllocateError is Shown {
  fn text(self) -> Text {
    match self {
      :too_large => "a block can't be larger than {max_block_size} bytes"
      :out_of_memory => "the store's budget is used up"
      :too_many_links => "a block needs {handle_size} bytes for each of its links"
    }
  }
}

BadBlock is Shown {
  fn text(self) -> Text {
    match self {
      :not_live => "the handle doesn't name a live block"
      :other_heap => "the block belongs to another heap"
    }
  }
}

// One thread's heap, which `with_heap` lends it.
//
// Its claims leave out `bytes`, which only lends a block's bytes for its caller to write to.
// proved.stet's `overwrite` says what such a write can change.
pub unique type Heap {
  pub readonly number: u8,
  arena: Arena,
  // The store sets this at each visit, so that all its heaps' spares leave most of the budget free.
  spare_limit: SpareLimit,
  // The batch that's being gathered for each heap. Its own is for links that have led back to it.
  outgoing: List<Outgoing>,
  opening: Opening,
}
  claim @number == @arena.owner()
  // It doesn't sit on pages that another heap could use. Reclaiming a portion can add spares, and
  // returning pages can cut the limit, so it's their callers that restore this.
  claim every method except [bytes, reclaim_portion, return_pages] {
    if (old self).has_few_spares() { @has_few_spares() }
  }
  // It holds back less than a batch for each heap, which limits the frees that a stop can lose.
  claim every method except [bytes] {
    if (old self).has_no_full_batch() { @has_no_full_batch() }
  }
  // No stamp is given out twice, and a freed block's handle is refused for good.
  claim every method except [bytes] {
    @arena.comes_after(old @arena) and @arena.revives_nothing(old @arena)
  }
  // A free or a root that's waiting to be sent is sent once, to its own heap, or is still waiting.
  // The calls that add one claim the same of themselves, with that one included.
  claim every method except [bytes, free, prune, ask_owner] { @has_passed_on(old self, none) }
  // Nor is a link lost, whether it was waiting or a finished heap has handed it back.
  claim every method except [bytes] { @has_lost_no_link(old self) }
  // It collects all that its batches leave it in finished heaps' inboxes, before the call returns.
  claim every method except [
    bytes,
    // These list the inboxes for their callers to collect from.
    post_batch,
    post_links,
    // These never send, and the prover refuses a claim about calls that a method can't make.
    allocate_or_refill,
    limit_spares,
    reclaim_portion,
    return_pages,
    return_spares,
  ] { has_collected(but_for: []) }

// Opens a heap, calls `work` with it, and finishes it, even if `work` fails. Finishing sends its
// batches and returns its empty pages. Blocks that are still live stay so: other heaps can free
// them, and any thread can open this heap again, to read them and to fill its pages further.
//
// If a panic or a limit stops the call, all of the heap's blocks count as freed, and its pages are
// back in the budget. It can be opened again, and its `stops` has gone up.
pub fn with_heap<T: Owned, E>(number: Int, work: fn(edit Heap) -> T fails E) -> T
    fails OpenError | E uses Store, Inboxes {
  claim after Heap.open returned _ { Heap.finish returned _ } except [work]

  var heap = Heap.open(number)
  answer = work(edit heap) catch e {
    heap.finish()
    fail e
  }

  heap.finish()
  answer
}

fn Heap.open(number: Int) -> Heap {
  opening = Opening { heap: number, ticket: Store.open_account() }
  (arena, heap_count) = Inboxes.open(number, opening.ticket)
  Heap {
    number: arena.owner(),
    arena,
    spare_limit: Store.grant_limit(opening.ticket, heap_count),
    outgoing: List.filled(heap_count, Outgoing {}),
    opening,
  }
}

fn Heap.finish(take self) {
  claim every owner, outgoing in @outgoing { asked_of(owner) == asked(outgoing.batch) }
  claim every link: Block {
    is_left = any Inboxes.finish returned remains { remains.links.has(link) }
    not (@is_waiting(link) or came_back(link) or is_left) or was_sent(link)
  }

  claim has_collected(but_for: [])
  claim Inboxes.finish.calls.size == 1
  claim before Inboxes.finish(number) { number == @number }

  @sync()  // This leaves little to reclaim under the inbox's lock.

  // A prune may have arrived since. While the heap carries that on, an empty arena holds the pages
  // that it frees, and its own inbox treats it as any other sender.
  stand_in = Arena.new(@arena.home(), @number)
  Remains { pages, links } = take Inboxes.finish(@number, replace(edit @arena, stand_in))
  @arena.add_spares(pages)
  @pass_on(links)
  @send_all()
  @return_pages(@arena.remove_spares(0))
  (take @opening).close()
}

// Returns a block of `size` bytes, all zero. It takes no lock unless the heap needs another page.
// It never waits for memory, so it fails even if another heap is about to give some back.
//
// Its first bytes are its `links`, which `prune` follows. Link i is the handle that's stored at
// `i * handle_size`.
pub inline fn Heap.allocate(edit self, size: Size, links: Size = 0) -> Block fails AllocateError
    uses Store, Inboxes {
  claim (size > max_block_size) == fails :too_large
  claim (size <= max_block_size and links * handle_size > size) == fails :too_many_links
  claim if links * handle_size <= size <= max_block_size and (old @arena).has_room(u16(size)) {
    succeeds and took_no_lock()
  }

  claim if fails :out_of_memory { Store.lend called and Heap.sync returned _ }
  claim if fails :out_of_memory {
    not @arena.has_room(u16(size)) and @has_sent_all() and @arena.has_no_empty_page()
  }

  claim if succeeds { @has_allocated(result, size, links, old self) } else { @has_synced(old self) }

  if size > max_block_size { fail :too_large }
  if links * handle_size > size { fail :too_many_links }
  @arena.allocate_from_run(u16(size), u16(links)) else @find_room(u16(size), u16(links))
}

// Returns the bytes of one of this heap's live blocks, to read or to change in place.
pub inline fn Heap.bytes(self, block: Block) -> edit [u8] fails BadBlock {
  // A stamp includes its owner, so another heap's block is never found here.
  @arena.bytes(block) else {
    if block.owner() != @number { fail :other_heap }
    fail :not_live
  }
}

// Frees any heap's block. It takes no lock, except to send a full batch or to return spare pages.
//
// Another heap's block joins a batch, and stays live until its owner reclaims that. Only the owner
// can tell if it had already been freed, and counts it in `refused_frees` if so.
pub inline fn Heap.free(edit self, block: Block) fails BadBlock uses Store, Inboxes {
  spec is_mine = block.owner() == old @number

  claim succeeds
    == if is_mine { (old self).is_live(block) } else { block.owner() < old @outgoing.size }
  claim every other: Block {
    if succeeds and is_mine and other.is_same(block) {
      @arena.lacks(other)
    } else {
      @keeps(other, old self)
    }
  }

  claim @has_passed_on(
    old self,
    if succeeds and not is_mine { Request { block, kind: :free } } else { none },
  )
  claim @has_relayed([], old self)
  claim if is_mine and (old @arena).spare_count() < old @spare_limit { took_no_lock() }
  claim if not is_mine and not (old self).fills_batch(block) { took_no_lock() }
  claim if not is_mine and (old self).fills_batch(block) { @has_sent_asked(block.owner()) }

  if block.owner() == @number {
    if not @arena.free(block) { fail :not_live }
    @limit_spares()
  } else {
    @ask_owner(Request { block, kind: :free })
  }
}

// Frees any heap's block, and every block that its links lead to. It refuses the root as `free`
// would, and skips a link that names no live block, which counts in `stale_links`.
//
// What it reaches through this heap's blocks alone is freed at once. The rest travels in batches.
// It takes no lock, except to send a full batch or to return spare pages.
pub fn Heap.prune(edit self, root: Block) fails BadBlock uses Store, Inboxes {
  spec is_mine = root.owner() == old @number

  claim succeeds
    == if is_mine { (old self).is_live(root) } else { root.owner() < old @outgoing.size }
  claim if succeeds and is_mine {
    @arena.lacks(root) and @arena.has_pruned(root, old @arena)
  } else {
    @keeps_all(old self)
  }

  claim @has_passed_on(
    old self,
    if succeeds and not is_mine { Request { block: root, kind: :root } } else { none },
  )

  claim every link: Block {
    is_found = succeeds and is_mine and (old @arena).leads_to(root, link) and @is_elsewhere(link)
    @has_posted(link) == (is_found or (old self).owes(link))
  }

  claim before Inboxes.send(_, batch) { weight_of(batch) >= full_weight }
  claim not Inboxes.collect called or Inboxes.send called
  claim never uses Store except [Store.take_back]
  claim never uses Inboxes except [Inboxes.send, Inboxes.collect]

  if root.owner() == @number {
    var walk = @new_walk()
    if not @arena.prune(root, edit walk, is_local: true) { fail :not_live }
    @limit_spares()
    @pass_on(walk.onward)
  } else {
    @ask_owner(Request { block: root, kind: :root })
  }
}

// Sends the batches that aren't full yet, and reclaims those that have arrived, until every prune
// has ended or is waiting for another open heap. Call it between jobs, since a heap otherwise only
// looks in its inbox when it needs a page.
pub fn Heap.sync(edit self) uses Store, Inboxes {
  claim @has_synced(old self) and @has_sent_all() and Inboxes.receive called
  claim @has_carried(old self)

  // Each further round follows the freeing of one of this heap's blocks, so others can't keep it
  // here.
  loop {
    invariant @has_synced(old self) and @has_passed_on(old self, none)
    invariant @has_carried(old self) and @has_lost_no_link(old self)

    @send_all()
    proof arenas.links_stay(@arena, old @arena)
    proof arenas.reach_only_shrinks(@arena, old @arena)
    if @reclaim_batches() == :ended { return }
  }
}

// Does a `sync`, and then returns every empty page to the store. Call it before going idle.
pub fn Heap.trim(edit self) uses Store, Inboxes {
  claim @has_synced(old self) and @has_sent_all() and @arena.has_no_empty_page()
  claim @has_carried(old self)
  claim if every block: Block { not @is_live(block) } { @arena.held_pages() == 0 }

  @sync()
  @return_pages(@arena.remove_empty_pages())
  proof if every block: Block { not @arena.is_live(block) } { arenas.no_blocks_no_pages(@arena) }
}

pub fn Heap.stats(self) -> Stats {
  claim result.live_blocks() == @arena.block_count()

  @arena.stats()
}
