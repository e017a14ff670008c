# Reviews

## 2027-01-07, at cd6d2e5
One bug was found.

### Bug: pruning a finished heap's tree can stop the pruner, which then loses all of its blocks
Heap 1 holds one block, and allocates nothing more. It only frees memory, inside `tasks.isolated`:

```stet
import coppice { Inboxes, Store, with_heap }
import tasks

fn main() {
  with Store = coppice.new_store(256 << 20), Inboxes = coppice.new_inboxes(2) {
    root = with_heap(0, heap => {
      var last = heap.allocate(48, links: 1)
      for _ in 1..4_000_000 {
        node = heap.allocate(48, links: 1)
        last.store(edit heap.bytes(node), 0)
        last = node
      }
      last
    })
    mine = with_heap(1, heap => heap.allocate(48))
    limits = tasks.Limits { memory: 64 << 20 }
    tasks.isolated(limits: limits, () => with_heap(1, heap => {
      heap.prune(root)
      heap.sync()
    })) catch tasks.StopReport(report) { Console.print("{report.reason}") }
    with_heap(1, heap => Console.print("{heap.bytes(mine).size}"))
  }
}
```

**The right answer** is `48`, with no stop, in about the budget's memory. Discarding another worker's tree is SPEC.md's main use, "even if its owner has already finished". README.md warns only that a heap's own pages are copied as it's opened, and count against a limit, and here that's one page. The same prune under the same limit succeeds if heap 0 is open, and the program then peaks at 223 MiB.

**What it did:** it printed `the work ran out of memory` (218 MiB against the limit of 64), and then `error: the handle doesn't name a live block`. Heap 1's `stops` was 1, and its block was gone.
- When the chain ended in a link to a third heap's block, that block was never freed.
- A million nodes under a limit of 16 MiB do the same.
- With a limit too high to matter, the prune succeeds, but the program peaks at 455 MiB on its budget of 256, which rule 5 is meant to prevent. If the process may have 320 MiB (`STET_MEMORY`), the pruner is stopped again. Outside `tasks.isolated` it peaks at 223 MiB, and fits.

### For the owner to decide
Each of these was seen, and could hurt a user. README.md or NOTES.md allows the first four, and says nothing of the last two.
1. **Lowering the budget during a search may do nothing, even later.** With 64 MiB full, `set_budget(16 << 20)` returns 1,024 pages. After everything is freed and trimmed, the heap fills all 64 MiB again. So the player's setting is lost unless the engine keeps asking for it. This is the open question in NOTES.md.
2. **A stop can strand most of the budget.** Heap 0 pruned a root that linked to 4 million nodes in heap 1, and panicked before its next `sync`. 3,482 of the 4,096 pages stayed in use. An engine that keeps only its roots has no handle to free them by.
3. **After a much lower budget, one open heap can take all of it.** Heap 0 was opened under 64 MiB, and the budget was set to 1 MiB. Its first block of 48 bytes took all 16 pages, and none fit in heap 1. The ticket allows this.
4. **A time limit can go on opening the heap.** Inside `tasks.isolated`, opening and finishing a heap of 1 GiB takes 0.56 s with next to no work in it, and a stop in that time would free its whole tree.
5. **A few survivors hold on to the budget.** After 64 MiB of 48-byte blocks were freed down to one in 1,000 (55 KiB), and trimmed, no block of 64 bytes fit, and the budget couldn't be lowered at all. README.md's advice on budgeting doesn't warn of this.
6. **Dropping `Inboxes` that have live blocks loses their pages from a shared `Store` for good.** A "new game" that made new `Inboxes` over a full store of 4 MiB could allocate nothing. `pages_in_use` stayed at 64, and `set_budget(0)` returned 64.

### What else was tried, and held
- 62 million allocations of mixed sizes on 2 to 24 real threads, which grafted and pruned one another's trees and reopened their heaps, while another thread set random budgets from 0 to 256 MiB. No contents changed, nothing was freed twice, and every page came back.
- 360 rounds of stops, by panics, by limits on time and memory and by a cancel, in nested `tasks.isolated`, `tasks.map` and `cores.map`. The budget was exact after each. A `Store` inside `tasks.isolated` with `Inboxes` outside is refused, as README.md says.
- Lowering a budget of 256 MiB that main, other threads or isolated work had filled, and then using 240 MiB as one list, as many small ones, or in a second allocator. The program never took over 290 MiB.
- Chains of 2 million nodes that cross 2, 16 and 256 heaps in either direction (under a second), random frees with no page to spare, heap numbers out of range, and the largest and a negative budget.
- README.md's example, as a package added to a new program, and the demo.
- Opening a heap outside `tasks.isolated` slows as it grows, from 1 µs at 1 MiB to 0.24 ms at 4 GiB, and stays that slow once it has been emptied. That only matters to a program that opens it for each small job.

### What's called proved
In a scratch copy, `stet prove` still passed with all four of these slips made at once. The committed code has none of them, and README.md no longer calls them proved.
- `allocate` drops the onward links of the prunes that it reclaims.
- `Store.usage()` reports the pages in use as `peak_pages`.
- `prune` takes the store's lock on every local prune, to return no pages.
- A stopped heap is never restarted.

## 2027-01-07, at d2f3270
This second review looked where the one above didn't, and found one more bug. The code is the same, so all of the above still stands.

### Bug: when several `Inboxes` share a `Store`, their spares can take the whole budget
Seventeen games share 16 MiB. Each has `Inboxes` of its own, and allocates one block of 48 bytes:

```stet
import coppice { Inboxes, Store, with_heap }
import cores
import tasks

fn main() {
  with Store = coppice.new_store(16 << 20) {
    cores.each(17, _ => with Inboxes = coppice.new_inboxes(1) {
      with_heap(0, heap => {
        node = heap.allocate(48)
        _ = tasks.sleep(1s)  // The game goes on.
        heap.free(node)
      }) catch e { Console.print("{e}: {Store.usage()}") }
    })
  }
}
```

**The right answer** is that every allocation succeeds, and nothing is printed. NOTES.md says that "Several `Inboxes` may share one `Store`", and that "Together the heaps' spares stay within an eighth of the budget, unless that's less than 2 each". That allows 34 spares here, beside 17 pages with blocks, out of 256. The same 17 heaps under one `Inboxes` all succeed, and peak at 17 pages.

**What it did,** on every run: it printed `the store's budget is used up`, with `pages_in_use` at 256. The live blocks added up to 768 bytes, and 240 of the pages were spares.
- It's the same with tasks on one thread.
- Two games are enough to break the rule. With a budget of 1,024 pages, and four heaps in each game that have filled 32 pages and freed every block, one game's open heaps kept 128 pages, two games' kept 256, and eight games' kept all 1,024. None of a ninth game's heaps could then get its blocks. The same 36 heaps under one `Inboxes` kept 72.

### For the owner to decide
Each of these was seen, and could hurt a user.
1. **An engine that frees a node whenever `allocate` fails takes the store's lock on nearly every allocation.** Four threads made 20 million blocks that way in 64 MiB. It took 15 s and 37.6 million visits. Freeing by their own count, just short of the budget, took 1.4 s and 64 visits. README.md says that a failing `allocate` asks the store, but SPEC.md wants the lock visited rarely in a long search on a fixed budget, and this is an obvious way to write one.
2. **Batches that wait for a busy heap can outweigh the budget, and can stop that heap.** NOTES.md leaves them out of the budget, but README.md doesn't warn of it. Both of these had a budget of 256 MiB, and heap 1 was open while heap 0 pruned.
   - With a tree of a million nodes, and 7 million leaves of 8 bytes in heap 1, the program peaked at 477 MiB.
   - With 1.9 million nodes that each linked to 7 of 1,000 shared leaves in heap 1, it peaked at 694 MiB. When heap 1 ran inside `tasks.isolated` with a limit of 64 MiB, its `sync` stopped it and it lost its blocks, though it held just one page. Unlike the first review's bug, this stops the owner, and needs no finished heap.
3. **A pool of `tasks.workers` is as slow to open a heap as `tasks.isolated` is,** and README.md only names the latter. A hundred jobs that each allocated and freed one block in a heap of 256 MiB took 11.4 s, and the program peaked at 533 MiB. With `tasks.each_index` they took 0.5 ms.
4. **A prune that goes back and forth between two open heaps needs a `sync` for each crossing.** A line of 100,000 nodes that alternated between them took 50,001 rounds of syncs to free. With a sync between jobs of 10 ms, that would be over eight minutes. README.md allows it.

### What else was tried, and held
- 80 games on eight real threads, each with three heaps of its own over one `Store`, with grafted chains of mixed sizes, random budgets, and 2,454 stops by panics and memory limits. No contents changed, and the budget was exact after each round.
- A whole allocator made inside `tasks.isolated` and stopped there, while a heap of another was open outside. The outer one was unharmed, though the runtime logs that it skipped the inner one's cleanup. The compiler refuses isolated work that opens heaps of both, which README.md doesn't mention.
- Four threads that stayed alive, asleep or busy, and took turns to fill 256 MiB, with stops or a lowered and restored budget between turns. The program never took over 282 MiB.
- Every size from 16 to 8,192 bytes with as many links as fit, the largest size and number of links, the extreme heap numbers, and swapping two open heaps.
- `stet release` of README.md's example in a new program, and `stet prove deps` there, which passes without the saved proofs.
