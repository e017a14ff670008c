// Each heap's inbox, which keeps the heap's pages while no thread has it open.
part of coppice

// Provide this around all the threads, with `new_inboxes`. Each inbox has a lock of its own, and an
// operation's first argument is the number of the heap whose inbox it's for.
pub locked port Inboxes = Inbox

pub port type Inbox { number: u8, heap_count: HeapCount, owner: Owner }

type Owner = running | finished(Arena)

// A handle has one byte for its owner, and `cores.each` starts at most this many threads.
pub type HeapCount = Int where 1 <= it <= 256

// Returns the inboxes of the heaps `0..heap_count`.
pub fn new_inboxes(heap_count: HeapCount) -> List<Inbox> {
  List.filled_by(heap_count, i => Inbox {
    number: u8(i),
    heap_count,
    owner: :finished(Arena.new(u8(i))),
  })
}

// Hands the heap's pages to the calling thread, along with the number of heaps.
internal fn Inbox.open(edit self, number: Int) -> (Arena, HeapCount) fails OpenError {
  // A number that's out of range wraps around to some other heap's inbox.
  if number != Int(@number) { fail :no_such_heap }
  if @owner is :running { fail :already_open }

  :finished(arena) = replace(edit @owner, :running) else panic("the owner isn't running")
  (arena, @heap_count)
}

// Keeps the pages that have live blocks, and returns the rest for the store.
internal fn Inbox.finish(edit self, _number: Int, take arena: Arena) -> List<Page> {
  empty = arena.remove_empty_pages()
  @owner = :finished(arena)
  empty
}
