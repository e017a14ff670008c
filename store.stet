// The central store, which lends pages to heaps and takes back the empty ones.
part of coppice

// Provide this around all the threads, with `new_store`.
// allow(slow-guard): `take_back` tests two numbers for each page of 64 KiB.
pub locked port Store = PageStore

// Pages are made when they're first needed, and then kept until the store is dropped.
pub port type PageStore {
  identity: Identity,
  budget: Size,
  lent: Size = 0,
  idle: List<Page> = [],
  visits: Int = 0,
}
  // The budget covers every page that exists.
  claim @lent + @idle.size <= @budget

// The store's statistics. A page is only made when none is idle, so `peak_pages` is both the most
// that have been in use at once and the number that take up memory.
pub data Usage {
  budget_pages: Int,
  pages_in_use: Int,
  peak_pages: Int,
  visits: Int,  // How often a heap took the lock, to ask for pages or to return them.
}

// Returns a store whose pages add up to at most `budget` bytes.
pub fn new_store(budget: Size) -> PageStore uses Random {
  claim result.usage().pages_in_use == 0
  claim 0 <= budget - result.usage().budget_pages * page_size < page_size

  PageStore { identity: identity.draw(), budget: budget / page_size }
}

pub fn PageStore.usage(self) -> Usage {
  claim result.pages_in_use <= result.peak_pages <= result.budget_pages

  Usage {
    budget_pages: @budget,
    pages_in_use: @lent,
    peak_pages: @lent + @idle.size,
    visits: @visits,
  }
}

// Returns as many of the wanted pages as the budget allows.
internal fn PageStore.lend(edit self, wanted: Size) -> List<Page> {
  claim result.size == min(wanted, old @budget - old @lent)
  claim @lent == old @lent + result.size and @budget == old @budget

  // Pages are reused before any are made.
  claim @idle.size == max(old @idle.size - result.size, 0)

  count = min(wanted, @budget - @lent)
  var pages = @idle.split_off(max(@idle.size - count, 0))
  while pages.size < count { pages.push(Page.new(@identity)) }
  @lent += count
  @visits += 1
  pages
}

internal fn PageStore.take_back(edit self, take pages: List<Page>) {
  require pages.all(page => page.live() == 0)

  claim @lent == old @lent - (old pages).size and @budget == old @budget
  claim @idle.size == old @idle.size + (old pages).size

  if pages.any(page => page.lender != @identity) {
    panic("a page only goes back to the Store that lent it")
  }

  @lent -= pages.size
  @idle.append(pages)
  @visits += 1
}
