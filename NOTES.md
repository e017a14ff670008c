# Notes

## Open questions about the spec
- **Should a thread be able to read a block that another running thread owns?** The spec only asks that it can free one. Threads can't share writable memory without a lock, and the owner takes none, so here only the owner reads or writes a block. A worker that hands over a subtree hands over the list of its handles.
- **What should happen to a heap whose work is stopped?** If a panic or a limit of `tasks.isolated` stops `work` and the program survives, the heap stays open for good. Its blocks, its share of the budget and the frees that it hadn't sent are lost, which breaks rules 2 to 4. The runtime drops a stopped task's memory, and a cleanup can't carry pages out. One could hand the budget back and let the heap open again empty, but its live blocks would then vanish silently, so here it keeps failing with `:already_open`.
- **Is it acceptable that importers must grant `Random`?** It's how one allocator is told from another. Without it, a heap or a handle that's used under a second allocator silently frees live blocks. The other choice is for each caller to pass in a number of its own.

## Rules that must always hold
1. No two live blocks overlap.
2. A block keeps its contents until it's freed, even if its owner has finished.
3. Every freed block is reclaimed exactly once, whoever frees it, and even if its owner has finished. Freeing it again never harms another block.
4. When everything is freed and all batches are drained, every page is back in the store.
5. The pages never add up to more than the budget, and they're reused, so a long search fits in it. All that's kept about a live block is inside its page, however long it lives.
6. Allocating and freeing on my own thread take no lock, except now and then to fetch or return pages.

## Other rules
- The budget is rounded down to whole pages. It doesn't cover the page tables or the batches of handles. The store keeps its pages until it's dropped.
- There are from 1 to 256 heaps. Opening one that doesn't exist fails with `:no_such_heap`, and one that's open with `:already_open`.
- A block may have a size of 0.
- `allocate` never waits. It fails with `:out_of_memory` even if other heaps have free cells or spare pages, or are about to return some.
- A running heap may keep an empty page for each size class, and from 2 to 32 spares. Together the heaps' spares stay within an eighth of the budget, unless that's less than 2 each.
- A batch is sent once the sizes that were asked for, with 8 bytes each, add up to 32 KiB. Until its owner reclaims it, a block that another heap has freed still counts as live, and the owner can still read it.
- A batch for a heap that has finished is reclaimed at once, by the sender.
- A handle only means something under the `Inboxes` that made it. Others treat it as one that has been freed. They're told apart by a random number, so that goes wrong about once in 2^48.
- Several `Inboxes` may share one `Store`, and `Inboxes` whose heaps hold no pages may carry on under a new one.
