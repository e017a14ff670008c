// Checks that a heap with little memory can reclaim far more batches than that, which came while it
// was busy.
import coppice { Block, Heap, Inboxes, Store, with_heap }
import cores
import tasks
import ../support/helpers { allocate_many, link, marked }

const nodes = 1_700_000
const leaf_count = 1000

type Stage = starting | owner_is_open | pruned
type Progress { stage: Stage = :starting }

fn Progress.reach(edit self, stage: Stage) { @stage = stage }
fn Progress.is_at(self, stage: Stage) -> Bool { @stage == stage }

locked port Stages = Progress { reach, is_at }

fn wait_for(stage: Stage) {
  while not Stages.is_at(stage) {
    if tasks.sleep(1ms) is not :woke { panic("the other thread has failed") }
  }
}

// Each node links to the next, and to 7 of the leaves.
fn chain_over(edit heap: Heap, leaves: [Block]) -> Block {
  var next: Block? = none
  for i in 0..nodes {
    node = heap.allocate(128, links: 8)
    if next is some(child) { link(edit heap, node, 0, child) }
    for k in 0..7 {
      link(edit heap, node, 1 + k, leaves[(7 * i + k) % leaf_count])
    }

    next = node
  }

  next else panic("the chain has nodes")
}

fn be_busy(does_sync: Bool) {
  tasks.isolated(limits: tasks.Limits { memory: 64 << 20 }, () => with_heap(1, heap => {
    Stages.reach(:owner_is_open)
    wait_for(:pruned)
    if does_sync { heap.sync() }
  }))
}

fn prune(first: Block) {
  wait_for(:owner_is_open)
  with_heap(0, heap => heap.prune(first))
  Stages.reach(:pruned)
}

fn check(does_sync: Bool) {
  with Store = coppice.new_store(256 << 20),
      Inboxes = coppice.new_inboxes(2),
      Stages = Progress {} {
    leaves = with_heap(1, heap => allocate_many(edit heap, leaf_count, 8))
    own = with_heap(1, heap => marked(edit heap, 7, size: 8))
    first = with_heap(0, heap => chain_over(edit heap, leaves))
    cores.each(2, thread => if thread == 0 { prune(first) } else { be_busy(does_sync) })

    with_heap(1, heap => {
      stats = heap.stats()
      if stats.stops != 0 or heap.bytes(own)[0] != 7 { panic("the owner was harmed") }
      if stats.remote_frees != 1000 or stats.stale_links != 11_899_000 {
        panic("the links weren't each counted once: {stats}")
      }
    })

    if Store.usage().pages_in_use != 1 { panic("the prune has left some of the chain") }
  }
}

fn main() {
  check(does_sync: true)
  check(does_sync: false)
}
