// A store's record of each opening of a heap and each `free_all` that's under way, whichever
// inboxes they belong to. It also divides the store's room for spares among the open heaps.
import ./spare_limit { SpareLimit }

// The room for spares is the budget divided by this, plus the least limit for each open heap.
const budget_per_spare = 8

internal data Account {
  // How many pages it has fetched from the store, and how many it has brought back.
  borrowed: Int = 0,
  returned: Int = 0,
  // This is none until its heap is open. So an opening that's refused, or a `free_all`, takes no
  // room from the others.
  heap: OpenHeap? = none,
}

// `heap_count` is how many heaps its own inboxes have, open or not.
internal data OpenHeap { heap_count: Size, limit: SpareLimit }

internal type Accounts {
  by_serial: Map<Int, Account> = Map(),
  last_serial: Int = 0,
  open_heaps: Int = 0,
  // The most spares that those may keep, all together.
  spares: Int = 0,
}
  claim @open_heaps == @by_serial.values().count(account => account.heap is not none)
  claim @spares == @by_serial.values().sum(account => account.heap?.limit else 0)
  // So a new account never takes the place of another.
  claim every serial, _ in @by_serial { serial <= @last_serial }

internal fn Accounts.new() -> Accounts {
  claim result.fit(0)

  Accounts {}
}

// Returns the new account's serial number, which it never gives out twice.
internal fn Accounts.open(edit self) -> Int {
  @last_serial += 1
  @by_serial[@last_serial] = Account {}
  @last_serial
}

// Returns none if it was closed already.
internal fn Accounts.close(edit self, serial: Int) -> Account? {
  claim @get(serial) is none and @keeps_others(serial, old self)

  account = try @by_serial.swap_remove(serial)
  if account.heap is some(heap) {
    @open_heaps -= 1
    @spares -= heap.limit
  }

  account
}

internal fn Accounts.get(self, serial: Int) -> Account? { @by_serial.get(serial) }

internal fn Accounts.record(edit self, serial: Int, borrowed: Size = 0, returned: Size = 0) {
  edit account = @by_serial.get(serial) else panic("an open heap has an account")
  account.borrowed += borrowed
  account.returned += returned
}

// Sets a heap's limit to an even part of the room for spares, or what the others have left if
// that's less.
internal fn Accounts.grant(edit self, serial: Int, heap_count: Size, budget: Size) -> SpareLimit {
  claim @limit_of(serial) == result and @keeps_others(serial, old self)
  claim result == 2 or (@fit(budget) and heap_count * result <= budget / 8)
  claim if (old self).fit(budget) { @fit(budget) }

  edit account = @by_serial.get(serial) else panic("an open heap has an account")
  if account.heap is some(earlier) { @spares -= earlier.limit } else { @open_heaps += 1 }

  room = budget / budget_per_spare
  even = room / max(heap_count, @open_heaps)
  left = room + spare_limit.least * @open_heaps - @spares
  limit = spare_limit.fitting(min(even, left))
  account.heap = OpenHeap { heap_count, limit }
  @spares += limit
  limit
}

// Works out an open heap's limit again, since the budget or the other heaps may have changed.
internal fn Accounts.renew(edit self, serial: Int, budget: Size) -> SpareLimit {
  claim @limit_of(serial) == result and @keeps_others(serial, old self)
  claim result == 2 or @fit(budget)
  claim if (old self).fit(budget) { @fit(budget) }

  heap = @by_serial.get(serial)?.heap else panic("only an open heap visits the store")
  @grant(serial, heap.heap_count, budget)
}

// The claims above are written in terms of these definitions.

// Whether the heaps' spares have to stay within an eighth of the budget, and 2 for each heap.
internal spec fn Accounts.fit(self, budget: Int) -> Bool { @spares <= budget / 8 + 2 * @open_heaps }

internal spec fn Accounts.limit_of(self, serial: Int) -> SpareLimit? {
  @by_serial.get(serial)?.heap?.limit
}

spec fn Accounts.keeps_others(self, serial: Int, earlier: Accounts) -> Bool {
  every other: Int {
    other == serial or @by_serial.get(other) == earlier.by_serial.get(other)
  }
}
