// Has limits stop the prune of a finished heap's large tree, and checks that the budget is exact.
import coppice { Block, Heap, Inboxes, Store, with_heap }
import tasks
import ../support/helpers { chain_to, fill }

const nodes = 1_000_000
const rounds = 16

// Returns each of a chain's nodes, and then the other heap's block that it ends at.
fn follow(heap: Heap, first: Block) -> List<Block> {
  var blocks: List<Block> = [first]
  for i in 0..nodes {
    blocks.push(Block.load(heap.bytes(blocks[i]), 0) else panic("each node has a link"))
  }

  blocks
}

fn check(limits: tasks.Limits) {
  with Store = coppice.new_store(256 << 20), Inboxes = coppice.new_inboxes(3) {
    end = with_heap(2, heap => heap.allocate(48))
    first = with_heap(0, heap => chain_to(edit heap, end, nodes, 48))
    chain = with_heap(0, heap => follow(heap, first))
    own = with_heap(1, heap => heap.allocate(48))
    tasks.isolated(limits: limits, () => with_heap(1, heap => {
      heap.prune(first)
      heap.sync()
    })) catch tasks.StopReport(report) {
      if report.reason == :panic { panic("the pruner panicked before it reached a limit") }
    }

    for number in 0..3 {
      with_heap(number, heap => {
        for block in chain + [own] {
          if block.owner() == heap.number {
            heap.free(block) catch :not_live {}
          }
        }
      })
    }

    if Store.usage().pages_in_use != 0 or with_heap(0, fill).size != 28_672 {
      panic("a stop at {limits.cpu} or {limits.memory} bytes has changed the budget")
    }
  }
}

fn main() {
  for _ in 0..rounds / 2 {
    check(tasks.Limits { cpu: :total(Duration.from_ms(1 + Random.below(40))) })
    check(tasks.Limits { memory: Random.below(4 << 20) })
  }
}
