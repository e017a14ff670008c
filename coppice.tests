test "the store lends up to its budget, and lends again what comes back" {
  var store = new_store(3 * page_size + 100)
  first = store.lend(2)
  expect first.size == 2 and store.lend(2).size == 1 and store.lend(2).size == 0
  store.take_back(first)
  expect store.lend(1).size == 1
  expect store.usage() == Usage { budget_pages: 3, pages_in_use: 2, peak_pages: 3, visits: 5 }
}
