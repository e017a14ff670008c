// Checks that a search's speed doesn't hang on how many blocks it happens to hold.
import ../bench/full_budget
import ../bench/nearly_full { time_beside, time_in_gaps }
import ../size_class

// Other scripts run beside this one, so it takes many short timings, in pairs, and goes by the
// median of their ratios. A burst of other work can spoil even that, but not every time.
const pairs = 21
const tries = 5

fn compare<E>(what: Str, usual: fn() -> Duration fails E, crowded: fn() -> Duration fails E)
    fails E {
  for _ in 0..tries {
    percents = List.filled_by(pairs, _ => 100 * crowded().micros() / usual().micros())
    percent = percents.sorted()[pairs / 2]
    Console.print("{what} takes {percent}% of the usual time")
    if percent <= 200 { return }
  }

  panic("a nearly full page is slow")
}

fn main() {
  for class in 0..size_class.class_count {
    size = size_class.cell_size(u8(class))
    allocations = 500 + 1_000_000 / (40 + Int(size))
    cells = full_budget.cells_per_page(size)
    for free in [0, 1, 2, 3, 5, 9, 17, 33, 65, 129, 257, 385, 577].filter(free => free < cells) {
      for pages in [1, 3] {
        compare(
          "size {size}, with {free} free at the end of page {pages},",
          () => time_beside(cells / 3, size, allocations),
          () => time_beside(pages * cells - free, size, allocations),
        )
      }
    }

    for gaps in [1, 2, 3, 7] {
      compare(
        "size {size}, with {gaps} free all over a page,",
        () => time_in_gaps(max(cells / 3, gaps), gaps, size, allocations),
        () => time_in_gaps(cells, gaps, size, allocations),
      )
    }
  }
}
