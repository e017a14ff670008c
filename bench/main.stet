// Times the long search on 400 million allocations, and then each short load on 40 million, on one
// thread and on four.
import ./loads { Load }
import ./long_search

const allocations = 40_000_000

fn main() {
  Console.print("long search: {long_search.run(10 * allocations / long_search.workers)}")
  for threads in [1, 4] {
    for load in Load.all {
      report = loads.run(load, threads, allocations / threads / loads.subtree_size)
      Console.print("{load}, {threads.with_noun("thread", "threads")}: {report}")
    }
  }
}
