# Notes

## Rules that must always hold
1. No two live blocks overlap, and only a block's own heap reads or writes it.
2. A block keeps its contents until it's freed or a prune reaches it, even if its owner has finished. The one exception is a stop of its own heap's work, after which that heap can be opened again, and is empty.
3. Every freed block is reclaimed exactly once, whoever frees it, and even if its owner has finished. A free that a stopped heap hadn't sent may be lost, and its block stays live until it's freed again.
4. An old handle never reaches a newer block, whether it's read, freed again or followed as a link, and even if a stop or `free_all` came between.
5. A prune frees every block that it leads to, exactly once, and no other. Unless a stop cuts it short, that's done by the time that all heaps have finished, in whatever order. Heaps that prune into one another never deadlock.
6. Each page goes back in the budget exactly once, wherever a stop falls, and whichever games `free_all` has ended. Every page is back when everything is freed and all batches are drained. A stopped heap's pages are back by the time that a caller learns of the stop.
7. The pages never add up to more than the budget in force, and they're reused, so a long search fits in it. All that's kept about a live block is inside its page, however long it lives. Any heap can allocate all the pages that a raised budget adds, without being opened again. A budget that's set below the pages in use stops at the pages in use, `set_budget` returns that, and it doesn't go on falling as pages come back.
8. However many games share a store, their open heaps' spares together stay within an eighth of the budget, plus 2 for each open heap. After a lower budget, a heap may keep its old limit only until it next fetches or returns pages, and that visit already goes by the lower budget.
9. Allocating, freeing and pruning on a heap's own thread take no lock, except now and then to fetch or return pages, or to send a full batch and collect what that leaves. A sender never waits for the owner.
10. The pages that a heap's prunes and frees empty in other heaps take no more than a few MiB of its work's limit on memory. Nor do the links out of a finished heap's nodes, or the batches that wait for it.
11. The compiler refuses a program that makes its `Inboxes` inside `tasks.isolated` over a `Store` from outside it, and one whose isolated work opens heaps of two allocators that are both from outside it. Their stops couldn't be cleaned up.
12. Importers grant `Random`.

## Other rules
- The store keeps its pages until it's dropped or a lower budget has no room for them. It makes new ones in place of those that a stop or `free_all` took.
- `free_all` frees all or nothing, even if it's stopped. It counts the blocks in `remote_frees`, and isn't a stop or a visit. Under a `Store` that didn't lend the heaps' pages, it panics and changes nothing.
- `Inboxes` whose heaps hold no pages may carry on under a new `Store`.
- A stop counts from when `with_heap` has opened the heap until it has returned the heap's empty pages, which is a little after `work` ends.
- A running heap may keep an empty page for each size class, beside its spares. Its limit on spares is from 2 to 32. That's an eighth of the budget, divided evenly among its own game's heaps, or among all of the store's open heaps if they're more. It's less if the others' limits leave less.
- The limit on spares is worked out as the heap opens, and at each of its visits to the store. If a return leaves the heap over its new limit, the same call visits again, and returns all of its spares.
- A batch is sent once the sizes in its handles, with 8 bytes for each, add up to 32 KiB. Frees, roots and links share the same batches.
- Until its owner reclaims it, a block that another heap has freed still counts as live, and the owner can still read it.
- A batch for a heap that has finished is reclaimed at once, by the sender, which also carries on the prunes in it.
- One heap's frees and prunes of another's blocks are reclaimed in the order that it made them. The order in which links are followed isn't promised.
- A prune that comes back to the pruner through another heap's block arrives in a batch like any other, even if that heap has finished.
- A node's number of links is fixed when it's allocated. All of them are followed, even by a handle whose size was altered.
- A handle only means something under the `Inboxes` that made it, and others treat it as one that has been freed. They're told apart by a random number, so that goes wrong about once in 2^48. The same goes for a handle from before a stop, once its heap's stopped openings have gone through 256 TiB of pages. Until then, rule 4 is exact.
