// Times each long search on 400 million allocations, and then each short load on 40 million, on one
// thread and on four. Last, it times one block that comes and goes beside a nearly full page.
import ./loads { Load }
import ./long_search
import ./nearly_full
import ./root_search
import ./search

const allocations = 40_000_000

fn main() {
  Console.print("long search: {long_search.run(10 * allocations / search.workers)}")
  Console.print("pruning by root: {root_search.run(10 * allocations / search.workers)}")
  for threads in [1, 4] {
    for load in Load.all {
      report = loads.run(load, threads, allocations / threads / loads.subtree_size)
      Console.print("{load}, {threads.with_noun("thread", "threads")}: {report}")
    }
  }

  // A page holds 2,620 blocks of 16 bytes.
  for kept in [1000, 2619] {
    elapsed = nearly_full.time_beside(kept, 16, allocations / 2)
    Console.print("20 million beside {kept.with_commas()} others: {elapsed.ms()} ms")
  }
}
