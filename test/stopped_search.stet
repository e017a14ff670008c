// Searches on real threads that run until a limit stops them, wherever that falls. They open their
// heaps only briefly, so that most stops come as pages are changing hands.
import coppice { Block, Heap, Inboxes, Store }
import cores
import tasks
import ../bench/loads { Report }
import ../support/helpers { blocks_per_page, fill }

const workers = 4
const budget_pages = 64

type Shelf { blocks: List<Block> = [] }

locked port Leavings = Shelf { exchange }

fn Shelf.exchange(edit self, take blocks: List<Block>) -> List<Block> {
  replace(edit @blocks, blocks)
}

// Stops each worker this many times, and then once more to free what it has left. It panics unless
// the whole budget, and no more, can then be used.
pub fn run(searches: Size) -> Report {
  with Store = coppice.new_store(budget_pages * coppice.page_size),
      Inboxes = coppice.new_inboxes(workers),
      Leavings = Shelf {} {
    start = Clock.monotonic()
    cores.each(workers, worker => {
      for i in 0..searches {
        until_stopped(if i % 2 == 0 { 1 << 30 } else { i % 64 * 16_000 }, () => {
          loop { coppice.with_heap(worker, trade) }
        })
      }

      until_stopped(1 << 30, () => coppice.with_heap(worker, heap => {
        loop { trade(edit heap) }
      }))
    })

    report = loads.report(Clock.monotonic() - start, workers)
    room = coppice.with_heap(0, fill).size
    if room != budget_pages * blocks_per_page { panic("the stops have changed the budget") }
    report
  }
}

fn until_stopped<E: Copy>(memory: Int, search: concurrent fn() fails E) fails E {
  tasks.isolated(
    limits: tasks.Limits { cpu: :total(10ms), memory },
    search,
  ) catch tasks.StopReport(report) {
    if report.reason == :panic { panic("a search panicked before it reached a limit") }
  }
}

fn trade(edit heap: Heap) {
  for block in Leavings.exchange(fill(edit heap, most: 30)) {
    heap.free(block) catch :not_live {}  // One of its own may have gone in a stop.
  }
}
