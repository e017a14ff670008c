# coppice
This is an allocator for threads that free one another's memory, as the workers of a game search do when they prune.

Each thread has its own heap of 64 KiB pages, where it allocates and frees blocks with no lock. When it frees another heap's block, the handle joins a batch that's sent to the owner's inbox. A locked store lends pages to the heaps, up to a budget, and takes back the empty ones.

## Getting started
Add the package to your program with `stet add PATH/TO/coppice games/coppice`. Then put `may use Random` below its entry in package.stet, since a random number tells one allocator from another.

This program grows four trees on four threads, prunes three of them, and ends the game.

```stet
import cores
import games/coppice { Block, Heap, Inboxes, Store, handle_size, with_heap }

// Grows a binary tree, and returns its root. A node's links come first, and the rest is yours.
fn grow(edit heap: Heap, depth: u8) -> Block {
  node = heap.allocate(48, links: 2)
  heap.bytes(node)[2 * handle_size] = depth
  if depth == 0 { return node }

  for i in 0..2 {
    child = grow(edit heap, depth - 1)
    child.store(edit heap.bytes(node), i * handle_size)
  }

  node
}

fn main() {
  // The store has a budget of 64 MiB, and this game has the heaps 0 to 3.
  with Store = coppice.new_store(64 << 20), Inboxes = coppice.new_inboxes(4) {
    roots = cores.map([0, 1, 2, 3], worker => with_heap(worker, heap => grow(edit heap, 10)))
    Console.print("grown: {Store.usage().pages_in_use} pages")

    // The workers have finished, and their trees are still live. Any heap can prune them.
    with_heap(0, heap => {
      for root in roots[1..] { heap.prune(root) }
    })

    Console.print("pruned: {Store.usage().pages_in_use} pages")

    coppice.free_all()
    Console.print("ended: {Store.usage().pages_in_use} pages")
  }
}
```

It prints this:

```text
grown: 8 pages
pruned: 2 pages
ended: 0 pages
```

## Growing a tree
`with_heap(number, work)` lends a heap to one thread. When `work` ends or fails, the heap *finishes*, which sends its batches and returns its empty pages. Its blocks stay live, and any thread can open it again. A game has from 1 to 256 heaps, and opening one can fail with `:no_such_heap` or `:already_open`.

`heap.allocate(size)` returns a `Block`, which is the handle of 0 to 8,192 zeros. A larger size fails with `:too_large`. The call never waits, so it can fail with `:out_of_memory` even if other heaps have room, or are about to return pages.

`heap.allocate(size, links)` returns a node, which begins with that many links. Each takes 16 bytes of `size`, and the call fails with `:too_many_links` if they don't fit. `block.store(edit bytes, at)` writes a handle, and `Block.load(bytes, at)` reads one. Link `i` is at `i * handle_size`.

`heap.bytes(block)` returns a block's bytes, to read or change in place. It fails with `:not_live` for a freed block, and with `:other_heap` for another heap's, since only a block's own heap can read it. To have another worker prune a subtree, give it the root.

`block.owner()` and `block.size()` describe a block. `heap.stats()` and `Store.usage()` say how a heap and the store have been used.

## Freeing and pruning
`heap.free(block)` frees any heap's block, and follows no links. A second free fails with `:not_live` on the owner's heap. From another heap it's ignored, and counted in the owner's `refused_frees`.

`heap.prune(root)` frees any heap's block, and all that its links lead to in any heap. It refuses a root as `free` would. It skips a link that can't be a handle, such as zeros, and counts one that names no live block in `stale_links`. A node's links count as they stand when it's reclaimed.

Nothing counts references, so a prune frees a shared node even if another tree links to it. Shared nodes and cycles are freed once, and the other links to them are then stale. To keep a node, zero the links to it before you prune.

`heap.sync()` sends unfilled batches, reclaims those that have arrived, and carries their prunes as far as they can go. Call it between jobs, since a heap otherwise reclaims only when it needs a page. `heap.trim()` also returns every empty page, so call that before going idle.

A prune frees at once what it reaches through the pruner's own blocks. The rest travels in batches, and each open heap on the way carries it on as it syncs, trims or finishes, or before it runs out of memory. So a prune needs a round of syncs each time that it goes back and forth between open heaps. A finished heap needn't be opened again.

## Ending a game
Several games can share one `Store`, each with its own `Inboxes`. **Call `coppice.free_all()` before you drop `Inboxes` whose `Store` carries on,** even if the game has failed. Otherwise the pages of any live blocks stay in use for good.

It frees every block of this game's heaps, and puts their pages back in the budget. The heaps can be opened again, and refuse their old handles. If a heap is open, it fails with `StillOpen` and changes nothing. The heaps count as open while it runs, so a `with_heap` or a second call that races with it may be refused.

Use a heap only under the `Store` and `Inboxes` that opened it. If you nest two allocators and call the outer heap inside the inner one, it panics once a batch or a page would go to the wrong allocator.

## The budget
The budget is rounded down to whole pages, and should cover every heap's peak at once, since a paused or busy heap keeps its pages.
- A block takes its size class and 9 bytes more. Classes are multiples of 8 up to 128, and then under a quarter more than the size.
- A page holds whole blocks of one class, so each class in use takes at least a page. It holds 7 of the largest, so allow up to a seventh more for blocks over 1 KiB.
- A few survivors keep their pages. With one block in 1,000 left, no other class fit, and the budget couldn't be lowered.
- Open heaps keep empty pages as *spares*, which count as in use. Across all games, those take at most an eighth of the budget, plus 2 for each open heap. A heap that opens while others have all of that eighth fetches fewer pages at a time, until they visit the store or finish.

Keep your own count of blocks, and free some before memory runs out. Freeing a block whenever `allocate` fails takes the store's lock nearly every time. Four threads made 20 million blocks that way with 37.6 million visits, against 68 when they kept their own count.

Any thread can call `Store.set_budget(bytes)` at any time, even with 0, and it waits for no heap. **Look at what it returns,** which is the budget now in force, in pages. If you ask for less than `pages_in_use`, the budget becomes `pages_in_use`, and stays there after those pages come back. To go lower, free some blocks, have the open heaps `trim`, and set it again.

Open heaps can use added pages at once, but each keeps its old limit on spares until it next fetches or returns pages. A lower budget frees the idle pages that no longer fit, and locks the store for about 8 ms a GiB. The rest of your program can use that memory, though the process needn't shrink. The call doesn't count in `visits`, and a stop doesn't undo it. `peak_pages` never falls, so it may be more than the budget.

## When work is stopped
If a panic or a limit of `tasks.isolated` stops `with_heap`, **all of that heap's blocks are freed,** even those from earlier openings. To keep them, end the work by returning or failing. The heap's pages are back in the budget by the time that you learn of the stop. It opens again empty, and refuses its old handles. Its `stats().stops` goes up, and its other statistics start from 0. A stop just before or after `with_heap` leaves the heap alone, so look at `stops` to see which happened.

- A stop may lose the frees that the heap hadn't sent, though none from before its last `sync`. That's at most one batch for each other heap, of up to 4,096 blocks and under 40 KiB. They stay live, and can be freed again.
- The stopped heap's links aren't followed, and the prunes that it was carrying, or that were waiting for it, go no further. However many blocks they hadn't reached stay live, and only a handle that you've kept, or `free_all`, can free them.
- Provide `Store` and `Inboxes` on the same side of `tasks.isolated`. The compiler refuses a program that has one on each side, since a stop couldn't be cleaned up.
- Opening a heap inside `tasks.isolated` takes about a millisecond for each 3 MiB that it holds, and `tasks.workers` is as slow. The runtime copies the pages, so they briefly take twice their memory, and count against a limit on it.
- Under a memory limit of about 5 KiB or less, a stop's cleanup can't run, and the heap may stay open for good.

## Memory outside the budget
The budget covers only the pages. Nothing limits the batches that wait for an open heap, since a sender never waits, so **have a busy heap `sync` often.** They take 17 bytes for each handle, and about 40 more for each batch. A prune sends a handle for each link into another heap, even if they all name the same few blocks. So 11.9 million links wait in about 195 MiB, and that program takes about 625 MiB on a budget of 256.

Other heaps take only about 4 MiB of your work's limit on memory, counting its spares. Their emptied pages, their links and their batches come to it about 1 MiB at a time, and `free_all` copies no pages. These do count against the limit:
- The heap's own pages count, even those from earlier openings, and so does its table of them, at about 100 bytes each.
- Each link that any heap's prune finds in this heap's nodes takes 16 bytes until it's followed or sent, or twice that while their list grows. A tree needs few, unless many of its links lead into other heaps.
- The batch for each heap that it sends to takes up to 68 KiB.

The process's own limit, such as `STET_MEMORY`, counts everything. That includes the waiting batches, and 16 bytes for each link out of a finished heap that its pruner has yet to pass on.

## What's proved
Each proof is about one call on one heap, inbox or store, from any state, and those in proved.stet also cover series of calls on one heap. None covers a call that panics or is stopped, and they take the locks for granted.

**Blocks**
- No two live blocks overlap. A new block has the size that was asked for and the smallest class that holds it, is all zeros, and has a handle that its heap hasn't given out since it was last stopped. A stored handle reads back the same.
- A block keeps its contents and its number of links until it's freed or pruned, or its heap is stopped.
- A block is reclaimed at most once, and its handle is then refused. A free ends no other block, and `live_blocks()` is exact.

**Prunes and batches**
- In the pruner's own heap, a prune frees exactly the blocks that its root leads to through live nodes. A batch frees only the blocks that it names or that its prunes lead to. A stale link reaches no newer block.
- `prune`, `sync` and `trim` put each link that they reach into another heap in that heap's batch, and a prune makes up none. If a node is both freed and pruned, its links needn't be followed.
- No call drops a free or a root, or a link that's in a batch or that a finished heap has left it. Each is sent to its owner by the end of the next `sync` or `trim`, or as the heap finishes, and a free or a root is sent only once. No call leaves a full batch unsent.
- An inbox hands a batch over once, in order, or reclaims it if the owner has finished, and a heap reclaims all that it receives.
- An inbox hands over at most 16 batches, or 16 pages and 4,096 links, at a time. A sender collects all that it's left before its call returns.

**Pages and the budget**
- A trimmed or finished heap has only pages with live blocks. No call that begins within a heap's limit on spares ends over it, and its table never has more entries than the most pages that it has held.
- The store's count of pages, lent and idle, is never more than the budget. It lends a whole refill while the budget allows, and reuses idle pages before it makes any.
- The store's limits on spares add up to at most an eighth of the budget, plus 2 for each open heap, and only setting the budget can change that. Each visit gives a limit that keeps to the budget in force, or else the least, which is 2.
- `set_budget` sets what was asked for, or the pages in use if that's more. It drops exactly the idle pages that don't fit, and leaves the rest of the usage alone. The store's other calls don't change the budget.
- A heap that `free_all` empties has no block or page, and refuses its old handles for good.
- Restarting a stopped heap leaves it empty, and its pages go back in the budget at most once. If its lost pages were counted correctly, its old handles reach no later block until its stopped openings have gone through 256 TiB of pages.

**Locks**
- With a spare page or a free cell of the right class, `allocate` succeeds without a lock. It only runs out of memory if it has neither, has synced, and has asked the store.
- `free` takes a lock only to send a full batch, or when the spares are at their limit. `prune` locks an inbox only if it sends a full batch, and never fetches a page.

The compiler also checks that a page or a heap can't be copied, that the code that hands out, takes back and prunes cells takes no lock, and that a page allocates no memory for that work. Some rules are checked on every call: a handle must match its cell's tag, only an empty page is divided or returned, and a store or an inbox serves only its own pages and heaps.

## What's only tested
- The pieces add up across threads, so every freed block reaches its owner, and a prune that crosses heaps frees just what its root leads to.
- A prune ends, without deadlock, in time that's in proportion to its blocks and links, and sends and counts each link once. `allocate` passes on the links of the prunes that it reclaims, and one `sync` reclaims all the waiting batches.
- No page is lost between a heap, its inbox and the store. So every page returns, a block outlasts its owner's finishing, and heaps can allocate all of the budget, even after it's raised.
- A heap goes by the limit on spares that it was last given, and one game alone gets its full limit.
- `free_all` reaches every heap or none, refuses while one is open, and puts exactly their pages back, even if it's stopped.
- A stopped heap is restarted, and exactly the pages that it lost go back, wherever the stop falls.
- A damaged handle reaches no block but its own. Another allocator's reaches none, and nor does one from before those 256 TiB.
- `with_heap` finishes its heap for any `work`. That's proved only for the closures in this repository.
- Other heaps take little of a limit on memory, where the tests allow 6 MiB, and a lower budget's memory can be reused.
- Calls don't panic, `peak_pages` and the other statistics are right, locks are rare in a real search, and `prune` locks the store only to return pages.

The tests compare heaps and prunes with plain models, and simulate races, stops and changes of budget. The scripts in test/ run the large cases, real threads and the example above.

## The demo and the benchmark
    stet build demo/main.stet -o tmp/demo && tmp/demo
    stet build bench/main.stet -o tmp/bench && tmp/bench

In the demo, four workers play Connect Four, growing and pruning 8 million nodes in under 32 MiB of pages.

On four cores of a virtual Xeon, each of the benchmark's two long searches makes 400 million blocks in about 12 s, and about 140 MiB of pages. Four threads allocate and free 40 million small blocks in about 0.4 s, with over 90% freed by another thread, or 0.8 s in random order. When measured by hand, bench/full_budget.stet fills a budget of 16 MiB with long-lived blocks, and takes about 17 MiB in all.

## Changing the package
coppice.stet has the public calls on a heap, and definitions.stet has the terms of their claims. NOTES.md has the rules that must always hold. The tests, scripts and benchmarks share the helpers in support/.

Code here that writes to a block has to keep the claims on its page and heap. If `stet prove` gets stuck on that, move the write to a small function, like `link` in support/helpers.stet.
