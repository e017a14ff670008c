// The store by itself, with no heaps.

// Opens an account for a game's only heap.
fn PageStore.enter(edit self) -> Ticket {
  ticket = @open_account()
  _ = @grant_limit(ticket, 1)
  ticket
}

// Borrows this many pages from a store that's small enough to lend them one at a time.
fn PageStore.borrow(edit self, count: Size, ticket: Ticket) -> List<Page> {
  var pages = List<Page>()
  for _ in 0..count { pages.append(@lend(ticket).pages) }
  pages
}

test "the store lends up to its budget, and lends again what comes back" {
  var store = new_store(33 * page_size + 100)
  ticket = store.enter()
  first = store.lend(ticket)
  for _ in 0..15 { expect store.lend(ticket).pages.size == 2 }
  expect first.pages.size == 2 and store.lend(ticket).pages.size == 1
  expect store.lend(ticket).pages.size == 0
  _ = store.take_back(take first.pages, ticket)
  expect store.usage().pages_in_use == 31 and store.lend(ticket).pages.size == 2
  expect store.usage() == Usage { budget_pages: 33, pages_in_use: 33, peak_pages: 33, visits: 20 }
}

test "a lower budget drops just the idle pages that don't fit" {
  (pages, idle) = each((9, 6), (8, 6), (5, 3), (2, 0), (0, 0))
  var store = new_store(8 * page_size)
  ticket = store.enter()
  _ = store.borrow(2, ticket)
  _ = store.take_back(store.borrow(6, ticket), ticket)
  _ = store.set_budget(pages * page_size)
  expect store.idle.size == idle
}
