# Notes

## Open questions about the spec
- **Should a thread be able to read a block that another running thread owns?** The spec only asks that it can free one. Threads can't share writable memory without a lock, and the owner takes none, so here only the owner reads or writes a block. A worker that hands over a subtree hands over the list of its handles.

## Rules that must always hold
1. No two live blocks overlap.
2. A block keeps its contents until it's freed, even if its owner has finished.
3. Every freed block is reclaimed exactly once, whoever frees it, and even if its owner has finished. Freeing it again never harms another block.
4. When everything is freed and all batches are drained, every page is back in the store.
5. The pages never add up to more than the budget, and they're reused, so a long search fits in it.
6. Allocating and freeing on my own thread take no lock, except now and then to fetch or return pages.
