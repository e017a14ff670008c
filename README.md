# coppice
A size-class allocator for threads that free one another's memory, as the workers of a game search do when they prune.

Each thread has its own heap of 64 KiB pages, where it allocates and frees with no lock. A block that another thread frees joins a batch, which is sent to its owner's inbox. A locked store lends pages, up to a budget that you can change, and takes back the empty ones.

Add it to a program with `stet add PATH/TO/coppice games/coppice`, and put `may use Random` below its entry in package.stet, which is how it tells one allocator from another. Then:

```stet
import cores
import games/coppice { Inboxes, Store }

fn main() {
  // A budget of 64 MiB, for the heaps 0 to 3.
  with Store = coppice.new_store(64 << 20), Inboxes = coppice.new_inboxes(4) {
    // Heap 0 makes a block for each worker, and finishes. The blocks stay live.
    leaves = coppice.with_heap(0, heap => List.filled_by(4, _ => heap.allocate(48)))

    cores.each(4, worker => coppice.with_heap(worker, heap => {
      scratch = heap.allocate(24)
      heap.bytes(scratch).store_le32(0, 7)
      heap.free(scratch)

      // A node's first bytes are its links.
      root = heap.allocate(24, links: 1)
      leaves[worker].store(edit heap.bytes(root), 0)
      heap.prune(root)  // This frees heap 0's leaf too. Any heap can free or prune any block.
    }))

    Console.print("{Store.usage().pages_in_use} pages in use")  // 0 pages in use
  }
}
```

| Call | What it does |
|-|-|
| `with_heap(number, work)` | Lends a heap to one thread. When `work` ends or fails, the heap's batches are sent and its empty pages returned. It can be opened again, with its live blocks as they were. There are from 1 to 256 heaps, and it fails with `:no_such_heap` or `:already_open`. |
| `heap.allocate(size)` | Returns a `Block`, the handle of `size` zeros, which may be 0. It fails with `:too_large` over 8,192 bytes. It never waits, so it fails with `:out_of_memory` even if other heaps have room, or are about to return pages. |
| `heap.allocate(size, links)` | Returns a node, whose first `16 * links` bytes are links that a prune follows. They count toward `size`, and it fails with `:too_many_links` if they don't fit. |
| `heap.bytes(block)` | Returns the bytes, to read or change in place. It fails with `:not_live` or `:other_heap`. |
| `heap.free(block)` | Frees any heap's block, and follows no links. A second free fails with `:not_live` on the owner's heap. From another, it's ignored, and counted in the owner's `refused_frees`. |
| `heap.prune(root)` | Frees any heap's block, and all that its links lead to, in any heap. It refuses a root as `free` would. It skips a link that can't be a handle, such as zeros, and counts one that names no live block in `stale_links`. |
| `heap.sync()` | Sends unfilled batches, reclaims those that have arrived, and carries their prunes as far as they can go. Call it between jobs. |
| `heap.trim()` | Also returns every empty page. Call it before going idle. |
| `Store.set_budget(bytes)` | Raises or lowers the budget, rounded down to whole pages, and returns the budget that's now in force, in pages. Any thread can call it at any time, and it waits for no heap. |
| `free_all()` | Frees every block of every heap of these `Inboxes`, and puts their pages back in the budget. If a heap is open, it fails with `StillOpen` and changes nothing. |
| `block.store(edit bytes, at)`, `Block.load(bytes, at)` | Write and read a handle as 16 bytes. A node's link `i` is at `i * coppice.handle_size`. |
| `block.owner()`, `block.size()`, `heap.stats()`, `Store.usage()` | Say whose a block is, how large, and how the heap and the store have been used. |

**Only a block's own heap can read it.** To let another worker prune a subtree, give it the root, as demo/search.stet does.

**A prune frees a shared node even if another tree links to it.** Nothing counts references. Shared nodes and cycles are freed once, and the other links to them are then stale. To keep a node, zero the links to it before you prune.

**A prune that leaves the pruner's heap ends later.** What it reaches through the pruner's own blocks is freed before the call returns. The rest travels in batches, and each open heap on the way carries it on as it syncs, trims or finishes, or before it runs out of memory. A finished heap needn't be opened again. A node's links count as they stand when it's reclaimed.

**A budget goes no lower than the pages in use, so look at what `set_budget` returns.** It takes no page from a heap. If you ask for less than `pages_in_use`, the budget becomes `pages_in_use`, and stays there even after those pages come back. To go lower, free or prune blocks, have the open heaps `trim`, since their spares count as in use, and set it again. A budget of 0 is allowed.

**A new budget takes effect at once.** Open heaps can use added pages straight away, and each gets a new limit on spares when it next fetches or returns pages. A lower budget frees the idle pages that no longer fit, for the rest of your program to use. The runtime may keep that memory for reuse, so the process needn't shrink at once. The store is locked meanwhile, for about 8 ms a GiB. `peak_pages` never falls, so it may be more than the budget, and the call doesn't count in `visits`. A stop doesn't undo it.

**You must call `free_all` before you drop `Inboxes` whose `Store` carries on,** unless all of their blocks are freed. Dropping them gives no page back, and those pages would stay in use for good. Call it once their heaps have finished, however the game has ended. They count as open until it returns, so a `with_heap` or a second call that races with it may be refused. It leaves alone the other games that share the store.

```stet
with Inboxes = coppice.new_inboxes(4) {
  play() catch e { Log.line("the game failed: {e}") }
  coppice.free_all()
}
```

**Use a heap only under the `Store` and `Inboxes` that opened it.** If you nest two allocators' `with`s, don't call the outer heap inside the inner one. It panics once a batch or a page would go to the wrong allocator.

**A stop frees all of a heap's blocks.** If a panic or a limit of `tasks.isolated` stops `with_heap`, the heap's pages are back in the budget by the time that you learn of it. The heap opens again empty, even of blocks from earlier openings, and its old handles are refused like any freed block's. Its `stats().stops` goes up, and its other statistics start from 0. A stop that falls just before or after `with_heap` leaves the heap alone, so look at `stops` to see which happened. To keep the blocks, end the work by returning or failing.

**A stop may lose the frees that the heap hadn't sent.** That's at most one batch for each other heap: up to 4,096 blocks, whose sizes add up to less than 40 KiB. They stay live in their owners' heaps, and can be freed again. Nothing that was freed before the last `sync` is lost.

**A stop may cut prunes short.** The stopped heap's links aren't followed, and the prunes that it was carrying, or that were waiting for it, go no further, whoever began them. The other heaps' blocks that weren't reached stay live and unharmed, however many there are. Only a handle that you've kept can free them.

**Provide `Store` and `Inboxes` on the same side of `tasks.isolated`.** The compiler refuses a program that has one inside and one outside, since a stop couldn't be cleaned up. Opening a heap inside `tasks.isolated` is slow, at about a millisecond for each 3 MiB that it holds. The runtime copies its pages, so they briefly take twice their memory, and count against a limit on it.

**Batches that wait for an open heap are outside the budget, and nothing limits them,** since a sender never waits. They take 17 bytes for each handle, and about 40 more for each batch, until their owner syncs or needs a page. A prune sends a handle for each link into another heap, even if they all name the same few blocks. So 11.9 million links wait in about 195 MiB, and with the pruner's own list of them, that program takes about 625 MiB on a budget of 256. Have a busy heap `sync` often.

**Other heaps take only a few MiB of your work's limit on memory.** The pages that it empties in finished heaps, the links out of their nodes and the batches that wait for it all come to it about 1 MiB at a time. With its spares, that needs about 4 MiB, and the tests allow 6. `free_all` copies no pages. These do count against a limit:
- The heap's own pages, including those that it had when it was opened, and its table of them, at about 100 bytes each.
- The links that a prune finds in the heap's own nodes, whoever began it, at 16 bytes each until they've been followed or sent. That's at most as much as those nodes take, or twice that while the list grows. A tree needs few, unless many of its links lead into other heaps.
- A batch for each heap that it sends to, of up to 68 KiB.

The process's own limit, such as `STET_MEMORY`, counts everything. That includes the waiting batches, and the links out of a finished heap's nodes, which wait in its inbox at 16 bytes each until the pruner has passed them on.

**Spares take at most an eighth of the budget, plus 2 pages for each open heap,** however many games share the store. After a lower budget, a heap keeps its old limit until it next fetches or returns pages. A heap that opens while others have all of that eighth fetches fewer pages at a time, until they visit the store or finish.

**Budget for every heap's peak at once.** A running heap reclaims its batches only when it needs a page or syncs, so one that's paused or busy keeps its pages. A block takes its size class (a multiple of 8 up to 128, and then under a quarter more than its size) and 9 bytes more. A page holds only whole blocks, so allow up to a seventh more again for those over 1 KiB: it has room for 7 of the largest. Each class that a heap uses takes at least a page.

## The demo and the benchmark
    stet build demo/main.stet -o tmp/demo && tmp/demo
    stet build bench/main.stet -o tmp/bench && tmp/bench

In the demo, four workers play Connect Four, growing 8 million nodes and pruning them by their roots, in under 32 MiB of pages.

The benchmark begins with a long search, in which four workers make 400 million blocks, keep about a million live, and prune three subtrees in four for one another. On four cores of a virtual Xeon, that takes about 12 s, much of it in the search's own code. It needs about 135 MiB of pages, and 195 MiB in all, and visits the store under a thousand times.

A second long search is as large, but keeps only the roots, and prunes trees that several workers have extended. It takes about 12 s, and needs about 142 MiB of pages, and 146 MiB in all.

The short loads each allocate, write, check and free 40 million blocks of 16 to 128 bytes, in at most about 13 MiB of pages. With over 90% of them freed by another thread, four threads take about 0.4 s, and one thread takes 1.3 s over the same work. Freeing blocks one at a time in random order is slower: 0.8 s on four threads, and 3 s on one.

Last, it allocates and frees one block of 16 bytes 20 million times. That takes about 0.21 s beside 1,000 others, and 0.23 s beside 2,619, which is one short of a page.

## How sure it is
Each proof is about one call on one heap, inbox or store, from any state that it can be in. Some also cover any series of calls on one heap (proved.stet). None covers a call that panics or is stopped.

**Proved**
- **No two live blocks overlap.** Writing to one changes no other. A new block has the size that was asked for, is all zeros, and has a handle that its heap hasn't given out since it was last stopped.
- **A block keeps its contents** and its number of links, and its handle keeps working, until it's freed or pruned, or its heap is stopped.
- **A block is reclaimed at most once.** After that its handle is refused, whatever takes its place. A free, local or in a batch, ends the block that it names and no other.
- **A prune frees no other block.** Within the pruner's own heap, it frees exactly the blocks that its root leads to through live nodes, at any depth. A batch frees only the blocks that it names, and those that its prunes lead to. A stale link reaches no newer block.
- **`prune`, `sync` and `trim` lose no link.** Each link into another heap that they reach joins the batch for that heap, and a prune makes up none. No call drops a link that's in a batch, or that a finished heap has left it, and it's sent by the end of the next `sync` or `trim`, or as the heap finishes. If a node is both freed and pruned, its links needn't be followed.
- **No call loses a free.** When a heap frees or prunes another's block, it sends the handle once, to its owner, by the end of its next `sync` or its finishing. An inbox hands a batch over once, in order, or reclaims it if the owner has finished, and a heap reclaims all that it receives. No call leaves a full batch unsent.
- **Empty pages aren't kept.** A trimmed or finished heap has only pages with live blocks, so it has none once they're all freed. No call that begins within a heap's limit on spares ends over it, and `live_blocks()` is exact.
- **The store keeps to its budget.** Its count of pages, lent and idle, is never more than the budget. It lends a heap's whole refill while the budget allows, and reuses its idle pages before it makes any. A heap's table of pages, which is outside the budget, never has more entries than the most pages that it has held.
- **The store's limits on spares fit its budget.** Those of all its open heaps add up to at most an eighth of it, plus 2 for each, and only setting the budget can change that. Each visit gives a heap a limit that keeps to the budget in force, or else the least, which is 2.
- **An inbox hands over little at a time:** at most 16 batches, or 16 pages and 4,096 links of a finished heap. It keeps the rest, and a sender collects all that it's left before its call returns.
- **When `free_all` empties a heap,** that's left with no block or page, and its old handles are refused for good.
- **Setting the budget does just that.** The budget becomes what was asked for, in whole pages, or the pages in use if that's more. The store drops exactly the idle pages that don't fit, and the rest of its usage is as it was. None of the store's other calls changes the budget.
- **Local work takes no lock.** If a heap has a spare page, or a free cell of the right class, `allocate` succeeds without one. It only runs out of memory if it has neither, has synced, and has asked the store for a page. `free` takes a lock only to send a full batch, or when the heap's spares are at their limit. `prune` locks an inbox only if it sends a full batch, and never fetches a page.
- **Restarting a stopped heap leaves it empty,** with no pages or batches, and its pages go back in the budget at most once. Its old handles reach no later block, if the pages that it lost were counted correctly, until its stopped openings have gone through 256 TiB of pages.
- A request gets the smallest class that holds it, and a handle that's stored in bytes reads back the same.

**Where the proofs stop.** These are only tested:
- That the pieces add up across threads, so that every freed block does reach its owner, and a prune that crosses heaps frees all that its root leads to and nothing else. The proofs take the locks for granted.
- That `allocate`, which reclaims batches when it needs a page, passes on the links that their prunes reach.
- That a prune ends, without deadlock, in time that's in proportion to its blocks and links, and that it sends and counts each link just once.
- That no page is lost as it passes between a heap, its inbox and the store. The proofs cover each side of that step, but not the step. So these are only tested as a whole: every page returns to the store, a block outlasts its owner's finishing, and heaps can allocate all of the budget, including pages that were added to it.
- That a heap goes by the limit on spares that the store last gave it, and that one game alone gets its full share.
- That `free_all` reaches every heap or none, refuses while one is open, and puts exactly their pages back in the budget, even if it's stopped.
- How much of a limit on memory a call takes, and that one `sync` reclaims all the batches that were waiting.
- That the rest of the program can use the memory of the pages that a lower budget drops.
- That a stopped heap is restarted at all, and that exactly the pages that it lost go back in the budget. The tests stop a heap before each call that changes the store or an inbox, and stop its cleanup too.
- That an old handle is still refused after those 256 TiB. From then on it's like another allocator's.
- That `with_heap` finishes its heap whatever `work` it's given. That's proved for the closures in this repository.
- That a damaged handle reaches no block but its own, and another allocator's reaches none.
- That calls don't panic.
- That locks are rare in a real search, and that `prune` locks the store only when it has pages to return.
- That `peak_pages` and the other statistics are right.

The tests compare three heaps with a plain list of blocks and count their pages after each step, compare a heap with a plain one at a search's sizes, compare prunes of generated graphs with a plain search, and simulate generated races between threads, with and without changes of budget. They also check the spares and the ends of generated games that share a store. test/changing_budget.stet changes the budget 10,000 times beside three real threads. test/lowered_budget.stet lowers a full 256 MiB to 16, fills another 240, and fails if the program takes over 320 MiB. test/finished_tree.stet, test/stopped_prune.stet and test/waiting_batches.stet prune millions of nodes under limits on memory and time. test/many_games.stet has eight games in a row fill 256 MiB. test/importable.sh adds the package to a new program. test/long_chains.stet prunes chains of 2 million nodes. test/stress.stet runs 106 million allocations on real threads, and has limits on time and memory stop their searches. test/nearly_full.stet times every size class on nearly full pages, and fails if one takes twice as long as usual.

**Checked by the compiler:** a page or a heap can't be copied. The code that hands out, takes back and prunes a heap's cells can't take a lock. A page allocates no memory as it's divided, renews its tags, or hands out or takes back a cell.

**Checked on every call:** a handle is compared with its cell's tag before the block is read or freed, and only an empty page can be divided or returned to the store. A store takes back only its own pages, and inboxes serve only the heaps that they opened.

**Measured by hand:** bench/full_budget.stet fills a budget of 16 MiB with blocks that outlive their tags, and the whole program takes about 17 MiB.

Code in this repository that writes to a block has to keep the claims on its page and heap. If `stet prove` gets stuck on that, move the write to a small function, like `link` in support/helpers.stet.
