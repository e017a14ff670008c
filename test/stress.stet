// Runs each load on real threads, at the size that SPEC.md speaks of, and checks the statistics.
import ../bench/full_budget
import ../bench/loads { Load, Report }
import ../bench/long_search
import ../bench/root_search
import ../bench/search
import ./stopped_search

fn insist(holds: Bool, rule: Str) {
  if not holds { panic("it isn't true that {rule}") }
}

fn check(load: Load, threads: Int, subtrees: Size) {
  report = loads.run(load, threads, subtrees)
  Console.print("{load}, {threads} threads: {report}")
  check_report(report, threads * subtrees * loads.subtree_size, load != :local)
}

fn check_report(report: Report, allocations: Int, has_remote_frees: Bool) {
  insist(report.total(stats => stats.allocations) == allocations, "every allocation is counted")
  insist(
    report.heaps.all(stats => stats.live_blocks() == 0 and stats.refused_frees == 0),
    "every block is reclaimed exactly once",
  )

  insist(report.usage.pages_in_use == 0, "every page returns to the store")
  insist(report.usage.visits < allocations / 1000, "the store is visited rarely")
  insist(report.total(stats => stats.batches) < allocations / 200, "remote frees are batched")
  if has_remote_frees {
    insist(report.total(stats => stats.remote_frees) > 0, "some blocks are freed remotely")
  }
}

fn main() {
  // Each of these allocates about 1.4 GB in all, within a budget of 64 MiB.
  for load in Load.all { check(load, 4, 2500) }

  // With more threads than cores, they're also interrupted in the middle of their work.
  check(:relay, 16, 200)

  // This is long enough for each worker to reopen its heap in the middle of the search.
  report = long_search.run(5_000_000)
  Console.print("long search: {report}")
  check_report(report, search.workers * 5_000_000, true)

  // It also allocates the few nodes that join its subtrees, and their number depends on the
  // threads.
  by_root = root_search.run(5_000_000)
  Console.print("pruning by root: {by_root}")
  joints = by_root.total(stats => stats.allocations) - search.workers * 5_000_000
  insist(0 < joints < 5000, "subtrees are joined")
  check_report(by_root, search.workers * 5_000_000 + joints, true)
  insist(by_root.total(stats => stats.stale_links) == 0, "a tree has no stale links")

  stopped = stopped_search.run(40)
  Console.print("stopped searches: {stopped.total(stats => stats.stops)} stops")
  insist(stopped.heaps.all(stats => stats.stops > 0), "each heap counts its stops")
  insist(stopped.usage.pages_in_use == 0, "a stopped heap's pages return to the budget")

  // Blocks that outlive their tags need no more room than they'd take with 10-byte headers.
  for size in [8, 16, 48] {
    kept = full_budget.run(128 << 10, size)
    insist(kept >= (128 << 10) / (10 + size), "a budget can be filled with long-lived blocks")
  }
}
