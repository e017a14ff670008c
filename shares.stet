// Divides a store's room for spares among its open heaps, whichever inboxes they belong to.

// The most pages that a heap fetches from the store in one visit.
const max_refill = 16

// How many pages a heap fetches at a time. It keeps at most twice as many spares.
internal type Refill = Int where 1 <= it <= max_refill

// `heap_count` is how many heaps its own inboxes have, open or not.
type Share { heap_count: Size, refill: Refill }

internal type Shares {
  // Each open heap's, under its ticket's serial number.
  open: Map<Int, Share> = Map(),
  // The most spares that they may keep, all together.
  spares: Int = 0,
}
  claim @spares == @open.values().sum(share => 2 * share.refill)

internal fn Shares.new() -> Shares {
  claim result.fit(0)

  Shares {}
}

// Gives a heap an even share, or what the others have left if that's less.
internal fn Shares.grant(edit self, serial: Int, heap_count: Size, budget: Size) -> Refill {
  claim @refill_of(serial) == result and @keeps_others(serial, old self)
  claim result == 1 or (@fit(budget) and heap_count * 2 * result <= budget / 8)
  claim if (old self).fit(budget) { @fit(budget) }

  @withdraw(serial)
  heaps = @open.size + 1
  even = budget / (16 * max(heap_count, heaps))
  left = (budget / 8 + 2 * heaps - @spares) / 2
  refill = min(even, left).clamp(1, max_refill)
  @open[serial] = Share { heap_count, refill }
  @spares += 2 * refill
  refill
}

// Works out an open heap's share again, since the budget or the other heaps may have changed.
internal fn Shares.renew(edit self, serial: Int, budget: Size) -> Refill {
  claim @refill_of(serial) == result and @keeps_others(serial, old self)
  claim result == 1 or @fit(budget)
  claim if (old self).fit(budget) { @fit(budget) }

  @grant(serial, @open[serial].heap_count, budget)
}

internal fn Shares.withdraw(edit self, serial: Int) {
  claim @refill_of(serial) is none and @keeps_others(serial, old self)

  if @open.swap_remove(serial) is some(share) { @spares -= 2 * share.refill }
}

// Whether the heaps' spares have to stay within an eighth of the budget, and 2 for each heap.
internal spec fn Shares.fit(self, budget: Int) -> Bool { @spares <= budget / 8 + 2 * @open.size }

internal spec fn Shares.refill_of(self, serial: Int) -> Refill? { @open.get(serial)?.refill }

spec fn Shares.keeps_others(self, serial: Int, earlier: Shares) -> Bool {
  every other: Int {
    other == serial or @open.get(other) == earlier.open.get(other)
  }
}
