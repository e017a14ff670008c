// The pages that one heap holds. Nothing here uses a port, so nothing here can take a lock.
import ./block { Block }
import ./page { Page }
import ./size_class { BlockSize, SizeClass, class_count }

// This is past the end of any table, so that one test finds a class without a page.
const no_page = u32.max_value()

// Each page in the table is its class's current page, or full, or in its class's partial list. Only
// a current page can be empty, since any other becomes a spare when its last block is freed.
internal unique type Arena {
  // A handle's page number indexes this table. `vacant` lists the numbers that aren't in use, which
  // have placeholders, so that looking up a handle needs no test for them.
  pages: List<Page> = [],
  vacant: List<u32> = [],
  // The page that each class allocates from.
  current: [u32; class_count] = [no_page; class_count],
  partial: List<List<u32>> = List.filled(class_count, []),
  // Where each page is in its partial list, if it's in one, so that it can leave without a search.
  positions: List<u32> = [],
  // Empty pages, which any class can use.
  spares: List<Page> = [],
  owner: u8,
  // A cell counts as an allocation here as soon as it's in a run.
  counts: Stats = Stats {},
}

// What has happened to one heap's blocks, over all the times that it has been open.
pub data Stats {
  allocations: Int = 0,
  local_frees: Int = 0,
  remote_frees: Int = 0,  // Blocks that other heaps freed, once they've been reclaimed.
  batches: Int = 0,       // How many batches those came in.
  // Handles in those batches that named no live block, and were ignored. Any at all means that the
  // program freed a block twice, or made up a handle.
  refused_frees: Int = 0,
}

// This includes the blocks that are still on their way back from other heaps.
pub fn Stats.live_blocks(self) -> Int { @allocations - @local_frees - @remote_frees }

internal fn Arena.new(owner: u8) -> Arena { Arena { owner } }

// Returns a block of zeros, or none if that would take another page.
internal fn Arena.allocate(edit self, size: BlockSize) -> Block? uses nothing {
  class = size_class.class_for(size)
  var number = @current[class]
  if number == no_page or @pages[number].is_full() { number = try @change_current(class) }

  edit page = @pages[number]
  if not page.has_run() { @counts.allocations += page.start_run() }
  page.allocate(number, size)
}

// This is the part of `allocate` that's worth inlining. It returns none if it would take a new run.
internal inline fn Arena.allocate_from_run(edit self, size: BlockSize) -> Block? uses nothing {
  number = @current[size_class.class_for(size)]
  edit page = try @pages.get(number)
  if page.has_run() { page.allocate(number, size) } else { none }
}

// Returns a block's bytes, or none if it isn't live in this arena.
internal inline fn Arena.bytes(self, block: Block) -> edit [u8]? {
  edit page = try @pages.get(block.page)
  page.bytes(block)
}

// Frees a block, or returns false and changes nothing if it isn't live in this arena.
internal inline fn Arena.free(edit self, block: Block) -> Bool uses nothing {
  was_live = @release(block)
  if was_live { @counts.local_frees += 1 }
  was_live
}

// Frees the blocks that another heap has sent.
internal fn Arena.reclaim(edit self, batch: [Block]) uses nothing {
  for block in batch {
    if @release(block) { @counts.remote_frees += 1 } else { @counts.refused_frees += 1 }
  }

  @counts.batches += 1
}

inline fn Arena.release(edit self, block: Block) -> Bool {
  edit page = @pages.get(block.page) else return false
  was_full = page.is_all_taken()
  if not page.free(block) { return false }
  if was_full or page.is_all_free() { @refile(block.page) }
  true
}

internal fn Arena.stats(self) -> Stats {
  var stats = @counts
  for number in @current {
    if number != no_page { stats.allocations -= @pages[number].run_size() }
  }

  stats
}

internal fn Arena.page_count(self) -> Int { @pages.size - @vacant.size + @spares.size }

internal fn Arena.spare_count(self) -> Size { @spares.size }

internal fn Arena.add_spares(edit self, take pages: List<Page>) { @spares.append(pages) }

// Removes and returns the spares beyond the first `keep`.
internal fn Arena.remove_spares(edit self, keep: Size) -> List<Page> {
  @spares.split_off(min(keep, @spares.size))
}

// Turns the current pages that are empty into spares. They're otherwise kept, so that allocating
// and freeing a single block over and over doesn't divide a page each time.
internal fn Arena.retire_empty_pages(edit self) {
  for class in 0..class_count {
    number = @current[class]
    if number != no_page and @pages[number].live() == 0 {
      @current[class] = no_page
      @retire(number)
    }
  }
}

internal fn Arena.remove_empty_pages(edit self) -> List<Page> {
  @retire_empty_pages()
  @remove_spares(0)
}

// Replaces a current page that's full or missing. Pages that are partly used come before spares.
fn Arena.change_current(edit self, class: SizeClass) -> u32? {
  number = @partial[class].pop() else try @install_spare(class)
  @current[class] = number
  number
}

fn Arena.install_spare(edit self, class: SizeClass) -> u32? {
  var page = try @spares.pop()
  number = @vacant.pop() else {
    unused = u32(@pages.size)
    @pages.push(Page.placeholder(block.first_stamp(@owner, unused)))
    @positions.push(0)
    unused
  }

  page.divide(class, @pages[number].next_base())
  @pages[number] = page
  number
}

// Moves a page that has just stopped being full, or has just become empty. It can't have done both,
// as every page has several cells.
fn Arena.refile(edit self, number: u32) {
  class = @pages[number].class
  if @current[class] == number { return }

  if @pages[number].live() > 0 {
    @positions[number] = u32(@partial[class].size)
    @partial[class].push(number)
  } else {
    position = @positions[number]
    _ = @partial[class].swap_remove(position)
    if @partial[class].get(position) is some(moved) { @positions[moved] = position }
    @retire(number)
  }
}

fn Arena.retire(edit self, number: u32) {
  edit page = @pages[number]
  @counts.allocations -= page.run_size()
  placeholder = Page.placeholder(page.next_base())
  @spares.push(replace(edit page, placeholder))
  @vacant.push(number)
}
