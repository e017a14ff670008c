// Each heap's inbox: the channel that brings it the blocks that other threads have freed.
//
// The inbox also keeps the heap's pages while no thread has it open. One lock covers both, so a
// batch can't slip in between the owner's last look and its finishing.
//
// What an inbox returns is copied into the caller's memory, where it counts against any limit. So
// whatever other heaps can make large is handed over in portions.
part of coppice

// A portion has at most 1 MiB of pages and 64 KiB of links, or else about 1 MiB of batches.
const portion_pages = 16
const portion_links = 4096
const portion_batches = 16

// Provide this around all the threads, with `new_inboxes`. Each inbox has a lock of its own, and an
// operation's first argument is the number of the heap whose inbox it's for. Its `home` is the
// identity of the inboxes that opened the calling heap.
pub locked port Inboxes = Inbox

pub port type Inbox {
  home: Identity,
  number: u8,
  heap_count: HeapCount,
  owner: Owner,
  // This outlasts the owner's finishing, until its empty pages have reached the store.
  holder: Holder? = none,
  leavings: Leavings = Leavings {},
}
  // A finished heap keeps only the pages that have live blocks.
  claim if @owner is :finished(arena) { arena.has_no_empty_page() }

// A send never waits for room, since two heaps that send to each other could then deadlock.
type Owner = running(waiting: Deque<Batch>) | finished(Arena)

// The opening or the `free_all` that has the heap, how many of the inbox's pages it answers for,
// and the past that the heap will have if an opening is stopped.
type Holder { ticket: Ticket, pages: Int, past: Past }

// The opening that a batch comes from.
type Sender { heap: Int, ticket: Ticket }

// What `send` has left to its senders. Each heap's opening takes the place of the one before it.
type Leavings { by_heap: Map<Int, Passed> = Map() }

// `pages` counts all that the opening has been left, whether or not it has collected them yet.
type Passed { ticket: Ticket, pages: Int = 0, uncollected: Remains = Remains {} }

fn Leavings.find(self, sender: Sender) -> edit Passed? {
  edit passed = try @by_heap.get(sender.heap)
  if passed.ticket == sender.ticket { passed } else { none }
}

fn Leavings.find_or_start(edit self, sender: Sender) -> edit Passed {
  if edit @find(sender) is some(passed) { return passed }

  @by_heap[sender.heap] = Passed { ticket: sender.ticket }
  @by_heap[sender.heap]
}

// What a finished heap leaves to whoever has reclaimed its batches: the pages that they emptied,
// and the links into other heaps. An inbox never calls another, so no thread holds two locks.
type Remains { pages: List<Page> = [], links: List<Block> = [] }

fn Remains.is_empty(self) -> Bool { @pages.is_empty() and @links.is_empty() }

type Portion { remains: Remains, is_last: Bool }

// A handle has one byte for its owner, and `cores.each` starts at most this many threads.
pub type HeapCount = Int where 1 <= it <= 256

// Returns the inboxes of the heaps `0..heap_count`.
pub fn new_inboxes(heap_count: HeapCount) -> List<Inbox> uses Random {
  home = identity.draw()
  List.filled_by(heap_count, i => Inbox {
    home,
    number: u8(i),
    heap_count,
    owner: :finished(Arena.new(home, u8(i))),
  })
}

// Every inbox knows how many there are, and there's always a first to ask.
fn count_heaps() -> HeapCount { Inboxes.count(0) }

// Hands the heap's pages to the calling thread, along with the number of heaps.
internal fn Inbox.open(edit self, number: Int, ticket: Ticket) -> (Arena, HeapCount)
    fails OpenError {
  claim succeeds == (number == @number and old @holder is none)
  claim if succeeds {
    old @owner is :finished(kept)
      and identical(result.0, kept)
      and @owner is :running(waiting)
      and waiting.is_empty()
      and @holder is some(holder)
      and holder.ticket == ticket
      and holder.past == kept.past_if_stopped()
  } else {
    identical(self, old self)
  }

  // A number that's out of range wraps around to some other heap's inbox.
  if number != Int(@number) { fail :no_such_heap }
  if not @hold(number, ticket) { fail :already_open }

  :finished(arena) = replace(edit @owner, :running(Deque())) else panic("the owner isn't running")
  (arena, @heap_count)
}

// Keeps the heap from being opened until it's released, or returns false if it's held already.
internal fn Inbox.hold(edit self, number: Int, ticket: Ticket) -> Bool {
  claim result == (old @holder is none) and identical(@owner, old @owner)
  claim if result { @is_held_by(number, ticket) } else { identical(self, old self) }

  if @holder is not none { return false }

  :finished(arena) = @owner else panic("a heap that isn't open has finished")
  @holder = Holder { ticket, pages: arena.pages_from(ticket.store), past: arena.past_if_stopped() }
  true
}

// Queues a batch for a running owner. For one that has finished, it reclaims the batch at once.
// Returns whether that leaves the sender anything to collect.
internal fn Inbox.send(
  edit self,
  _number: Int,
  take batch: Batch,
  home: Identity,
  sender: Sender,
) -> Bool {
  spec pages_before = (old self).pages_left(sender)
  spec links_before = (old self).links_left(sender)

  claim match old @owner {
    :running(earlier) => @owner is :running(waiting)
      and waiting.into_list() == earlier.into_list() + [batch]
      and identical(@leavings, old @leavings)
      and not result
    :finished(earlier) => {
      (pages, links) = (@pages_left(sender), @links_left(sender))
      @keeps(earlier, [batch], pages.size - pages_before.size, links, links_before)
        and result == (pages.size > 0 or links.size > 0)
    }
  }

  // The sender answers for the pages from now on.
  claim @pages_passed(sender) - sender.ticket.count_own(@pages_left(sender))
    == (old self).pages_passed(sender) - sender.ticket.count_own(pages_before)

  @admit(home)
  match edit @owner {
    :running(waiting) => {
      waiting.push_back(batch)
      false
    }
    :finished(arena) => {
      edit passed = @leavings.find_or_start(sender)
      onward = passed.uncollected.links.take()
      var walk = Walk { owner: arena.owner(), heap_count: @heap_count, onward }
      arena.reclaim(batch, edit walk)
      passed.uncollected.links = walk.onward

      emptied = arena.remove_empty_pages()
      passed.pages += sender.ticket.count_own(emptied)
      if edit @holder is some(holder) { holder.pages -= holder.ticket.count_own(emptied) }
      passed.uncollected.pages.append(emptied)
      not passed.uncollected.is_empty()
    }
  }
}

// Hands over some of what `send` has left to this opening.
internal fn Inbox.collect(edit self, _number: Int, sender: Sender) -> Portion {
  claim result.remains.pages.size <= portion_pages and result.remains.links.size <= portion_links
  claim identical(@pages_left(sender) + result.remains.pages, (old self).pages_left(sender))
  claim @links_left(sender) + result.remains.links == (old self).links_left(sender)
  claim result.is_last == (@pages_left(sender).is_empty() and @links_left(sender).is_empty())
  claim result.is_last or not result.remains.is_empty()
  claim @pages_passed(sender) == (old self).pages_passed(sender) and identical(@owner, old @owner)

  edit passed = @leavings.find(sender) else panic("an opening collects only after it has sent")
  edit left = passed.uncollected
  pages = split_last(edit left.pages, portion_pages)
  links = split_last(edit left.links, portion_links)
  Portion { remains: Remains { pages, links }, is_last: left.is_empty() }
}

// Taking the whole list at the end leaves none of its memory behind.
fn split_last<T: Owned>(edit items: List<T>, most: Size) -> List<T> {
  if items.size <= most { items.take() } else { items.split_off(items.size - most) }
}

// Hands over the batches that have waited longest.
internal fn Inbox.receive(edit self, _number: Int, home: Identity) -> List<Batch> {
  claim old @owner is :running(earlier)
    and @owner is :running(waiting)
    and result + waiting.into_list() == earlier.into_list()
    and result.size == min(earlier.size, portion_batches)

  @admit(home)

  // Taking the whole queue at the end leaves none of its memory behind.
  if @waiting().size <= portion_batches { return @take_waiting() }

  edit waiting = @waiting()
  var batches = List<Batch>()
  while batches.size < portion_batches and waiting.pop_front() is some(batch) {
    batches.push(batch)
  }

  batches
}

internal fn Inbox.waiting_count(self, _number: Int) -> Size { @waiting().size }

// Keeps the pages that have live blocks, and returns the rest for the store.
internal fn Inbox.finish(edit self, _number: Int, take arena: Arena) -> Remains {
  claim old @owner is :running(waiting)
    and @keeps(old arena, waiting.into_list(), result.pages.size, result.links, [])

  @admit(arena.home())
  var walk = Walk { owner: arena.owner(), heap_count: @heap_count }
  arena.reclaim_all(@take_waiting(), edit walk)
  empty = arena.remove_empty_pages()
  @owner = :finished(arena)
  Remains { pages: empty, links: walk.onward }
}

// Lets the heap be opened again, unless that has been done already.
internal fn Inbox.release(edit self, number: Int, ticket: Ticket) {
  claim if (old self).is_held_by(number, ticket) {
    @holder is none
  } else {
    identical(self, old self)
  }

  if @holder?.ticket == ticket { @holder = none }
}

// Leaves a stopped heap empty, and drops its batches. `gained` is at least the number of pages that
// it has added since it was opened. Returns how many of the inbox's own pages it has lost.
internal fn Inbox.restart(edit self, _number: Int, gained: Size) -> Int {
  claim old @holder is some(holder)
    and @owner is :finished(arena)
    and arena.starts_from(holder.past.skipping(gained))

  holder = @holder else panic("a stopped heap is held until it's released")
  @owner = :finished(Arena.new(@home, @number, holder.past.skipping(gained)))
  holder.pages
}

internal fn Inbox.is_held_by(self, _number: Int, ticket: Ticket) -> Bool {
  @holder?.ticket == ticket
}

// Drops what a stopped opening had yet to collect. Returns how many pages it has been left in all.
internal fn Inbox.abandon(edit self, _number: Int, sender: Sender) -> Int {
  claim result == (old self).pages_passed(sender) and @pages_passed(sender) == result
  claim @pages_left(sender).is_empty() and @links_left(sender).is_empty()

  edit passed = @leavings.find(sender) else return 0
  passed.uncollected = Remains {}
  passed.pages
}

internal fn Inbox.count(self, _number: Int) -> HeapCount { @heap_count }

internal fn Inbox.is_open(self, _number: Int) -> Bool { @holder is not none }

internal fn Inbox.has_only_pages_from(self, _number: Int, store: Identity) -> Bool {
  @owner is :finished(arena) and arena.pages_from(store) == arena.page_count()
}

// Frees all of a held heap's blocks, and drops its pages. Returns how many those were, even if it's
// called again.
internal fn Inbox.free_all(edit self, _number: Int, ticket: Ticket) -> Int {
  claim old @owner is :finished(earlier)
    and @owner is :finished(arena)
    and arena.has_freed_all(earlier)
  claim @holder == old @holder and @holder?.pages == result

  holder = @holder else panic("a heap is held while it's emptied")
  if holder.ticket != ticket { panic("a heap is only emptied by the call that holds it") }

  :finished(arena) = edit @owner else panic("a heap that isn't open has finished")
  arena.free_all()
  holder.pages
}

// Another allocator's heap would take this one's batches, or lose its own here.
fn Inbox.admit(self, home: Identity) {
  if home != @home {
    panic("a heap is only used under the Inboxes that opened it")
  }
}

fn Inbox.take_waiting(edit self) -> List<Batch> { replace(edit @waiting(), Deque()).into_list() }

fn Inbox.waiting(self) -> edit Deque<Batch> {
  if edit @owner is :running(waiting) { return waiting }
  panic("an open heap's inbox is running")
}

// The claims above are written in terms of these definitions.

// Whether the inbox has this arena, less what these batches free and this many pages, and `links`
// has gained those that their prunes lead on to.
spec fn Inbox.keeps(
  self,
  earlier: Arena,
  batches: [Batch],
  pages: Int,
  links: List<Block>,
  earlier_links: List<Block>,
) -> Bool {
  start = Walk { owner: earlier.owner(), heap_count: @heap_count, onward: earlier_links }
  @owner is :finished(arena)
    and arena.has_reclaimed(batches, earlier)
    and arena.held_pages() == earlier.held_pages() - pages
    and arena.has_carried(batches, Walk { ..start, onward: links }, earlier, start)
}

spec fn Inbox.passed_to(self, sender: Sender) -> Passed {
  if @leavings.by_heap.get(sender.heap) is some(passed) and passed.ticket == sender.ticket {
    passed
  } else {
    Passed { ticket: sender.ticket }
  }
}

spec fn Inbox.pages_passed(self, sender: Sender) -> Int { @passed_to(sender).pages }

// These two are what an opening has yet to collect.
spec fn Inbox.pages_left(self, sender: Sender) -> [Page] { @passed_to(sender).uncollected.pages }

spec fn Inbox.links_left(self, sender: Sender) -> List<Block> {
  @passed_to(sender).uncollected.links
}
