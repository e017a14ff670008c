// Four workers play a game of Connect Four against themselves, within a fixed budget of memory.
import coppice { Inboxes, Store }
import ./board { Board, win_score }
import ./search

const workers = 4
const budget = 64 << 20
const depth = 9

fn main() {
  with Store = coppice.new_store(budget), Inboxes = coppice.new_inboxes(workers) {
    play()
    print_statistics()
  }
}

fn play() {
  var position = Board.new(), player = ""
  while not position.is_over() {
    player = if position.stones() % 2 == 0 { "X" } else { "O" }
    choice = search.choose(position, depth, workers)
    line = choice.line.map(column => "{column + 1}").join(" ")
    Console.print("{player} plays {choice.line[0] + 1}, expecting {line}{outlook(choice.score)}")
    position = position.after(choice.line[0])
  }

  Console.print("\n{position}\n")
  Console.print(if position.is_won() { "{player} wins.\n" } else { "It's a draw.\n" })
}

fn outlook(score: Int) -> Str {
  if score > win_score { " and a win" } else if score < -win_score { " and a loss" } else { "" }
}

fn print_statistics() {
  for worker in 0..workers {
    stats = coppice.with_heap(worker, heap => heap.stats())
    Console.print(
      "Heap {worker} grew {stats.allocations.with_commas()} nodes. "
        + "Others pruned {stats.remote_frees.with_commas()} of them, "
        + "in {stats.batches.with_commas()} batches."
    )
  }

  usage = Store.usage()
  Console.print(
    "The store had {usage.visits.with_commas()} visits, and lent at most {usage.peak_pages} of its "
      + "{usage.budget_pages} pages. {usage.pages_in_use} are still out."
  )
}
