// Checks that a search's speed doesn't hang on how many blocks it happens to hold.
import ../bench/nearly_full { time_beside }

// Other scripts run beside this one, so it takes many short timings, in pairs, and goes by the
// median of their ratios.
const pairs = 21
const allocations = 20_000

fn compare<E>(what: Str, usual: fn() -> Duration fails E, crowded: fn() -> Duration fails E)
    fails E {
  percents = List.filled_by(pairs, _ => 100 * crowded().micros() / usual().micros())
  percent = percents.sorted()[pairs / 2]
  Console.print("{what} takes {percent}% of the usual time")
  if percent > 200 { panic("a nearly full page is slow") }
}

fn main() {
  compare(
    "a page with one free cell",
    () => time_beside(1000, 16, allocations),
    () => time_beside(2847, 16, allocations),
  )
}
