// How a heap gets pages when it has no room, and gives back the spares that it doesn't need.
part of coppice

fn Heap.find_room(edit self, size: BlockSize, links: LinkCount) -> Block fails AllocateError {
  proved require handle_size * links <= size

  claim if fails {
    fails :out_of_memory and Store.lend called and Heap.sync returned _
  }

  claim if (old @arena).has_room(size) { succeeds }
  claim if succeeds and (old @arena).has_room(size) { took_no_lock() }
  claim if fails {
    not @arena.has_room(size) and @has_sent_all() and @arena.has_no_empty_page()
  }

  claim if succeeds { @has_allocated(result, size, links, old self) } else { @has_synced(old self) }

  if @arena.allocate(size, links) is some(block) { return block }

  _ = @reclaim_batches()
  if @allocate_or_refill(size, links) is some(block) { return block }
  prove @has_synced(old self)

  // The store has run dry. Sending what this heap has freed may empty a finished heap's pages, and
  // another class may be holding on to an empty page.
  proof arenas.reach_only_shrinks(@arena, old @arena)
  @sync()
  @arena.retire_empty_pages()
  prove @has_synced(old self) and @arena.comes_after(old @arena)
  @allocate_or_refill(size, links) else fail :out_of_memory
}

fn Heap.allocate_or_refill(edit self, size: BlockSize, links: LinkCount) -> Block? {
  proved require handle_size * links <= size

  claim @arena.has_added(result, size, links, old @arena)
  claim if result is none { Store.lend called and not @arena.has_room(size) }
  claim if result is none and (old @arena).uses_its_pages() { @arena.has_no_empty_page() }
  claim @has_few_spares()

  block = @arena.allocate(size, links) else {
    Loan { pages, limit } = take Store.lend(@opening.ticket)
    @spare_limit = limit
    @arena.add_spares(pages)
    @arena.allocate(size, links)
  }

  @limit_spares()
  block
}

// It keeps one refill's worth, so that the next allocation doesn't go straight back to the store.
inline fn Heap.limit_spares(edit self) {
  claim @has_few_spares()
  claim if (old self).has_few_spares() { identical(self, old self) }

  if @arena.spare_count() > @spare_limit { @return_spares() }
}

fn Heap.return_spares(edit self) {
  @return_pages(@arena.remove_spares(spare_limit.refill(@spare_limit)))

  // If the store has just cut the limit, what the heap kept may be too many.
  if @arena.spare_count() > @spare_limit { @return_pages(@arena.remove_spares(0)) }
}

fn Heap.return_pages(edit self, take pages: List<Page>) {
  if not pages.is_empty() { @spare_limit = Store.take_back(pages, @opening.ticket) }
}
