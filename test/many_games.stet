// Checks that games in a row, on real threads, can each fill a large budget in the same memory.
import coppice { Inboxes, Store, with_heap }
import cores
import tasks
import ./peak_memory
import ../support/helpers { fill }

const workers = 4
const games = 8

fn main() {
  with Store = coppice.new_store(256 << 20) {
    for game in 0..games {
      with Inboxes = coppice.new_inboxes(workers) {
        // A different thread makes all the pages each time.
        cores.each(workers, worker => if worker == game % workers {
          if with_heap(worker, fill).size != 28_672 { panic("a game didn't get the whole budget") }
        })

        tasks.isolated(limits: tasks.Limits { memory: 4 << 20 }, () => coppice.free_all())
      }
    }
  }

  peak_memory.insist_on(most_mib: 320)
}
