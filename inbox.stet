// Each heap's inbox: the channel that brings it the blocks that other threads have freed.
//
// The inbox also keeps the heap's pages while no thread has it open. One lock covers both, so a
// batch can't slip in between the owner's last look and its finishing.
part of coppice

// Provide this around all the threads, with `new_inboxes`. Each inbox has a lock of its own, and an
// operation's first argument is the number of the heap whose inbox it's for. Its `home` is the
// identity of the inboxes that opened the calling heap.
pub locked port Inboxes = Inbox

pub port type Inbox { home: Identity, number: u8, heap_count: HeapCount, owner: Owner }
  // A finished heap keeps only the pages that have live blocks.
  claim if @owner is :finished(arena) { arena.has_no_empty_page() }

type Owner = running(waiting: List<Batch>) | finished(Arena)

// A send never waits for room, since two heaps that send to each other could then deadlock.
type Batch = List<Block>

// A handle has one byte for its owner, and `cores.each` starts at most this many threads.
pub type HeapCount = Int where 1 <= it <= 256

// Returns the inboxes of the heaps `0..heap_count`.
pub fn new_inboxes(heap_count: HeapCount) -> List<Inbox> uses Random {
  home = identity.draw()
  List.filled_by(heap_count, i => Inbox {
    home,
    number: u8(i),
    heap_count,
    owner: :finished(Arena.new(home, u8(i))),
  })
}

// Hands the heap's pages to the calling thread, along with the number of heaps.
internal fn Inbox.open(edit self, number: Int) -> (Arena, HeapCount) fails OpenError {
  claim succeeds == (number == @number and old @owner is :finished(_))
  claim if succeeds {
    old @owner is :finished(kept)
      and identical(result.0, kept)
      and @owner is :running(waiting)
      and waiting.is_empty()
  } else {
    identical(self, old self)
  }

  // A number that's out of range wraps around to some other heap's inbox.
  if number != Int(@number) { fail :no_such_heap }
  if @owner is :running(_) { fail :already_open }

  :finished(arena) = replace(edit @owner, :running([])) else panic("the owner isn't running")
  (arena, @heap_count)
}

// Queues a batch for a running owner. For one that has finished, it reclaims the batch at once, and
// returns the pages that this emptied.
internal fn Inbox.send(edit self, _number: Int, take batch: Batch, home: Identity) -> List<Page> {
  claim match old @owner {
    :running(earlier) =>
      @owner is :running(waiting) and waiting == earlier + [batch] and result.is_empty()
    :finished(earlier) => @keeps(earlier, [batch], result.size)
  }

  @admit(home)
  match edit @owner {
    :running(waiting) => {
      waiting.push(batch)
      []
    }
    :finished(arena) => {
      arena.reclaim(batch)
      arena.remove_empty_pages()
    }
  }
}

internal fn Inbox.receive(edit self, _number: Int, home: Identity) -> List<Batch> {
  claim old @owner is :running(earlier) and result == earlier
  claim @owner is :running(waiting) and waiting.is_empty()

  @admit(home)
  @take_waiting()
}

// Keeps the pages that have live blocks, and returns the rest for the store.
internal fn Inbox.finish(edit self, _number: Int, take arena: Arena) -> List<Page> {
  claim old @owner is :running(waiting) and @keeps(old arena, waiting, result.size)

  @admit(arena.home())
  arena.reclaim_all(@take_waiting())
  empty = arena.remove_empty_pages()
  @owner = :finished(arena)
  empty
}

// Another allocator's heap would take this one's batches, or lose its own here.
fn Inbox.admit(self, home: Identity) {
  if home != @home {
    panic("a heap is only used under the Inboxes that opened it")
  }
}

fn Inbox.take_waiting(edit self) -> List<Batch> {
  if edit @owner is :running(waiting) { return replace(edit waiting, []) }
  panic("an open heap's inbox is running")
}

// Whether the inbox has this arena, less the blocks in these batches and the pages that it
// returned.
spec fn Inbox.keeps(self, earlier: Arena, batches: [Batch], returned: Int) -> Bool {
  @owner is :finished(arena)
    and arena.has_reclaimed(batches, earlier)
    and arena.held_pages() == earlier.held_pages() - returned
}
