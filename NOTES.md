# Notes

## Open questions about the spec
None.

## Rules that must always hold
1. No two live blocks overlap.
2. A block keeps its contents until it's freed or a prune reaches it, even if its owner has finished. The one exception is a stop of its own heap's work, after which all of that heap's blocks count as freed.
3. Every freed block is reclaimed exactly once, whoever frees it, and even if its owner has finished. Freeing it again never harms another block. A free that a stopped heap hadn't sent may be lost, and its block stays live until it's freed again.
4. When everything is freed and all batches are drained, every page is back in the store. Wherever a stop falls, and whichever games have been ended by `free_all`, each page goes back in the budget exactly once.
5. The pages never add up to more than the budget in force, even after stops or a change of budget, and they're reused, so a long search fits in it. All that's kept about a live block, including how many links it has, is inside its page, however long it lives.
6. Allocating, freeing and pruning on my own thread take no lock, except now and then to fetch or return pages, or to send a full batch and collect what that leaves. That the budget can change adds no lock to them.
7. By the time that a caller learns that a limit or a panic has stopped a heap's work, each page that the heap held is back in the budget, exactly once. The heap can be opened again, and is empty.
8. No handle from before a stop reads or frees a block that was allocated after it.
9. Only a block's own heap reads or writes it.
10. Importers grant `Random`.
11. Unless a stop cuts it short, a prune has reclaimed every block that it leads to, exactly once, by the time that all heaps have finished, in whatever order they finish. Heaps that prune into one another never deadlock.
12. A prune frees no other block. A stale link never reaches a newer block in the same place.
13. The compiler refuses a program that makes its `Inboxes` inside `tasks.isolated` over a `Store` from outside it, and one whose isolated work opens heaps of two allocators that are both from outside it. Their stops couldn't be cleaned up.
14. Once the budget is raised, the added pages can all be allocated, by any heap, without opening it again.
15. The pages that my prunes and frees empty in other heaps take no more than a few MiB of my work's limit on memory. Nor do the links out of a finished heap's nodes, or the batches that wait for me. A sender never waits for the owner.
16. However many games share a store, their open heaps' spares together stay within an eighth of the budget, plus 2 for each open heap. After a lower budget, a heap may keep its old limit only until it next fetches or returns pages, and that visit already goes by the lower budget.
17. A budget that's set below the pages in use stops at the pages in use, and `set_budget` returns that. It doesn't go on falling as pages come back.

## Other rules
- The budget is rounded down to whole pages. It doesn't cover the page tables, the batches of handles, the links that a prune has yet to follow, or the runtime's copies of pages. The store keeps its pages until it's dropped or a lower budget has no room for them, and makes new ones in place of those that a stop or `free_all` took.
- `free_all` frees all or nothing, even if it's stopped. The heaps count as open while it runs, so a `with_heap` or a second call that races with it may be refused. It counts the blocks in `remote_frees`, and isn't a stop or a visit. The heaps can be opened again, and refuse their old handles. It panics, changing nothing, under a `Store` that didn't lend their pages.
- A stop doesn't undo a change of budget that the stopped work made.
- There are from 1 to 256 heaps. Opening one that doesn't exist fails with `:no_such_heap`, and one that's open with `:already_open`.
- A stop counts from when `with_heap` has opened the heap until it has returned the heap's empty pages, which is a little after `work` ends. One that falls earlier or later leaves the heap's blocks and its `stops` as they were.
- A block may have a size of 0.
- `allocate` never waits. It fails with `:out_of_memory` even if other heaps have free cells or spare pages, or are about to return some.
- A running heap may keep an empty page for each size class, and from 2 to 32 spares. Its limit is an even share of an eighth of the budget, among its own game's heaps, or all of the store's open heaps if they're more. It gets less if the others' limits leave less. The limit is worked out as the heap opens, and at each of its visits to the store. If a return leaves it over the new limit, the same call visits again, and returns all of its spares.
- A batch is sent once the sizes that were asked for, with 8 bytes each, add up to 32 KiB. Until its owner reclaims it, a block that another heap has freed still counts as live, and the owner can still read it.
- A batch for a heap that has finished is reclaimed at once, by the sender, which also carries on the prunes in it.
- Frees, roots and links share the same batches, and each counts toward a full one by its own handle's size. One heap's frees and prunes of another's blocks are reclaimed in the order that it made them. The order in which links are followed isn't promised.
- A prune that comes back to the pruner through another heap's block arrives in a batch like any other, even if that heap has finished.
- A node's number of links is fixed when it's allocated. All of them are followed, even by a handle whose size was altered.
- A handle only means something under the `Inboxes` that made it. Others treat it as one that has been freed. They're told apart by a random number, so that goes wrong about once in 2^48.
- Rule 8 is exact until one heap's stopped openings have gone through 256 TiB of pages since the handle was made. After that, the handle is told apart as another allocator's is.
- Several `Inboxes` may share one `Store`, and `Inboxes` whose heaps hold no pages may carry on under a new one.
