// The central store, which lends pages to heaps and takes back the empty ones.
part of coppice

// Provide this around all the threads, with `new_store`.
// allow(slow-guard): `take_back` tests two numbers for each page of 64 KiB.
pub locked port Store = PageStore

// Pages are made when they're first needed, and then kept, unless a stop or `free_all` drops them,
// or a lower budget has no room for them.
pub port type PageStore {
  identity: Identity,
  budget: Size,
  lent: Size = 0,
  idle: List<Page> = [],
  peak: Size = 0,
  visits: Int = 0,
  accounts: Accounts = Accounts.new(),
}
  // The budget covers every page that exists.
  claim @lent + @idle.size <= min(@peak, @budget)
  // The peak is the most pages that have been in use, whatever the budget has been.
  claim every method { @peak == max(old @peak, @lent) }
  claim every method except [set_budget] { @budget == old @budget }
  // Only a lower budget can leave the heaps' limits on spares too high for it.
  claim every method except [set_budget] {
    if (old @accounts).fit(@budget) { @accounts.fit(@budget) }
  }

type Loan { pages: List<Page>, limit: SpareLimit }

// The store's statistics. A page is only made when none is idle, so `peak_pages` is both the most
// that have been in use at once and the most that have taken up memory. It may be more than a
// budget that has since been lowered.
pub data Usage {
  budget_pages: Int,
  pages_in_use: Int,
  peak_pages: Int,
  visits: Int,  // How often a heap took the lock, to ask for pages or to return them.
}

// Returns a store whose pages add up to at most `budget` bytes.
pub fn new_store(budget: Size) -> PageStore uses Random {
  claim result.usage().pages_in_use == 0
  claim 0 <= budget - result.usage().budget_pages * page_size < page_size

  PageStore { identity: identity.draw(), budget: budget / page_size }
}

pub fn PageStore.usage(self) -> Usage {
  claim result.pages_in_use <= min(result.peak_pages, result.budget_pages)

  Usage { budget_pages: @budget, pages_in_use: @lent, peak_pages: @peak, visits: @visits }
}

// Sets the budget to `budget` bytes, rounded down to whole pages, and drops the idle pages that no
// longer fit. Returns the budget that's now in force, in pages.
//
// It takes no page from a heap, so the budget goes no lower than the pages that are in use.
pub fn PageStore.set_budget(edit self, budget: Size) -> Int {
  spec before = (old self).usage()

  claim if budget >= before.pages_in_use * page_size {
    0 <= budget - result * page_size < page_size
  } else {
    result == before.pages_in_use
  }

  claim @usage() == Usage { ..before, budget_pages: result }

  // No page that exists is outside the budget, and none that fits is dropped.
  claim @lent + @idle.size == min(old @lent + old @idle.size, result)

  // A stop is still cleaned up as it would have been.
  claim @accounts == old @accounts

  @budget = max(budget / page_size, @lent)
  @idle.truncate(@budget - @lent)
  @budget
}

internal fn PageStore.open_account(edit self) -> Ticket {
  Ticket { store: @identity, serial: @accounts.open() }
}

// Counts the opening's heap among the open ones, now that its inbox has let it open.
internal fn PageStore.grant_limit(edit self, ticket: Ticket, heap_count: HeapCount) -> SpareLimit {
  claim @has_granted(result, ticket)

  @accounts.grant(ticket.serial, heap_count, @budget)
}

// Returns none once the account is closed.
internal fn PageStore.borrowed_by(self, ticket: Ticket) -> Int? {
  @accounts.get(ticket.serial)?.borrowed
}

// Closes a stopped heap's or a `free_all`'s account, and puts the pages that went with it back in
// the budget. Those are the ones that it borrowed or had from the inboxes, less any it returned.
internal fn PageStore.write_off(edit self, ticket: Ticket, from_inboxes: Int) {
  claim @accounts.get(ticket.serial) is none and @peak == old @peak and @budget == old @budget
  claim if (old @accounts).get(ticket.serial) is none { @lent == old @lent }

  account = @accounts.close(ticket.serial) else return
  lost: Size = account.borrowed + from_inboxes - account.returned
  @lent -= lost
}

// Closes an account whose pages are all in the store or an inbox, unless it's closed already.
internal fn PageStore.close_account(edit self, ticket: Ticket) {
  claim @accounts.get(ticket.serial) is none

  _ = @accounts.close(ticket.serial)
}

// Renews the heap's limit on spares, and lends as much of a refill as the budget allows.
internal fn PageStore.lend(edit self, ticket: Ticket) -> Loan {
  claim @has_granted(result.limit, ticket)
  claim result.pages.size == min(spare_limit.refill(result.limit), old @budget - old @lent)
  claim @lent == old @lent + result.pages.size and @budget == old @budget

  // Pages are reused before any are made.
  claim @idle.size == max(old @idle.size - result.pages.size, 0)
  claim @peak == max(old @peak, @lent)

  @admit(ticket)
  limit = @accounts.renew(ticket.serial, @budget)
  count = min(spare_limit.refill(limit), @budget - @lent)
  @accounts.record(ticket.serial, borrowed: count)
  var pages = @idle.split_off(max(@idle.size - count, 0))
  while pages.size < count { pages.push(Page.new(@identity)) }
  @lent += count
  @peak = max(@peak, @lent)
  @visits += 1
  Loan { pages, limit }
}

// Returns the heap's renewed limit on spares.
internal fn PageStore.take_back(edit self, take pages: List<Page>, ticket: Ticket) -> SpareLimit {
  require pages.all(page => page.live() == 0)

  claim @has_granted(result, ticket)
  claim @lent == old @lent - (old pages).size and @budget == old @budget
  claim @idle.size == old @idle.size + (old pages).size

  if pages.any(page => page.lender != @identity) {
    panic("a page only goes back to the Store that lent it")
  }

  @admit(ticket)
  @accounts.record(ticket.serial, returned: pages.size)
  @lent -= pages.size
  @idle.append(pages)
  @visits += 1
  @accounts.renew(ticket.serial, @budget)
}

fn PageStore.admit(self, ticket: Ticket) {
  if ticket.store != @identity { panic("a heap is only used under the Store that opened it") }
}

// Whether the heap has this limit, and it's the least there is unless all the heaps' limits fit
// the budget that's in force.
spec fn PageStore.has_granted(self, limit: SpareLimit, ticket: Ticket) -> Bool {
  @accounts.limit_of(ticket.serial) == limit and (limit == 2 or @accounts.fit(@budget))
}
