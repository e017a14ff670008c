// Times each load on 40 million allocations, on one thread and on four.
import ./loads { Load }

const allocations = 40_000_000

fn main() {
  for threads in [1, 4] {
    for load in Load.all {
      report = loads.run(load, threads, allocations / threads / loads.subtree_size)
      Console.print("{load}, {threads.with_noun("thread", "threads")}: {report}")
    }
  }
}
