// The pages that one heap holds. Nothing here uses a port, so nothing here can take a lock.
part reach

import ./block { Block, handle_size }
import ./identity { Identity }
import ./link_counts { LinkCount }
import ./page { Page }
import ./request { Batch, Request }
import ./size_class { BlockSize, SizeClass, class_count }
import ./walk as walks { Walk }

// This is past the end of any table, so that one test finds a class without a page.
const no_page = u32.max_value()

internal unique type Arena {
  table: PageTable,
  // A cell counts as an allocation here as soon as it's in a run.
  counts: Stats = Stats {},
}
  claim @table.is_tidy()
  claim @counts.allocations - @counts.local_frees - @counts.remote_frees == @table.taken()
  // No stamp is given out twice.
  claim every method except [bytes] { @table.comes_after(old @table) }
  // So once a block is freed, its handle is refused for good.
  claim every method except [bytes] { @revives_nothing(old self) }
  // Nothing but a free or a prune ends a block, and nothing at all changes one.
  claim every method except [
    bytes,
    allocate,
    allocate_from_run,
    free,
    free_all,
    free_node,
    prune,
    reclaim,
    reclaim_all,
  ] {
    every block: Block { @keeps(block, old self) }
  }
  // The table is outside the budget, and never outgrows the most pages that the arena has held.
  claim every method except [bytes] {
    @table.pages.size <= max(old @table.pages.size, @table.page_count())
  }
  // No page is lost, or made up.
  claim every method except [bytes, add_spares, remove_spares, remove_empty_pages, free_all] {
    @table.page_count() == (old @table).page_count()
  }

// This is apart from Arena so that its methods can each do a part of a change.
unique type PageTable {
  // A page's number indexes this list. `vacant` lists the numbers that aren't in use, which
  // have placeholders, so that looking up a handle needs no test for them.
  pages: List<Page> = [],
  vacant: List<u32> = [],
  // The page that each class allocates from.
  current: [u32; class_count] = [no_page; class_count],
  partial: List<List<u32>> = List.filled(class_count, []),
  // Where each page is in its partial list, if it's in one, so that it can leave without a search.
  positions: List<u32> = [],
  // Empty pages, which any class can use.
  spares: List<Page> = [],
  // Which inboxes the heap belongs to, and its number there.
  home: Identity,
  owner: u8,
  past: Past,
}

// What keeps a heap's handles apart from those that it gave out before it was stopped.
//
// A stop loses the stamps, and nothing limits how far they'd got. But a table only grows as it's
// given pages, which are counted. So a handle has its page's number plus an offset, and each stop
// moves that past all that the lost table could have used. The offset comes round again after
// 256 TiB of pages, so each stop also starts the stamps somewhere else.
internal type Past { stops: Size = 0, page_offset: u32 = 0 }

internal fn Past.skipping(self, pages: Size) -> Past {
  Past { ..self, page_offset: @page_offset +% u32.wrap(pages) }
}

// What has happened to one heap's blocks, over all its openings since it was last stopped.
pub data Stats {
  allocations: Int = 0,
  local_frees: Int = 0,
  remote_frees: Int = 0,  // Blocks that other heaps or `free_all` freed, once they're reclaimed.
  batches: Int = 0,       // How many batches those came in.
  // Handles in those batches that named no live block, and were ignored. Any at all means that the
  // program freed a block twice, or made up a handle.
  refused_frees: Int = 0,
  // Links that a prune skipped, because they named no live block of this heap, or no heap at all.
  // Shared nodes and cycles leave these too.
  stale_links: Int = 0,
  // How often a panic or a limit has stopped the heap's work, and so freed all of its blocks.
  stops: Int = 0,
}

// This includes the blocks that are still on their way back from other heaps.
pub fn Stats.live_blocks(self) -> Int { @allocations - @local_frees - @remote_frees }

internal fn Arena.new(home: Identity, owner: u8, past: Past = Past {}) -> Arena {
  claim result.owner() == owner and result.has_no_empty_page() and result.starts_from(past)

  Arena { table: PageTable { home, owner, past } }
}

// This has yet to skip the pages that the arena is given from now on.
internal fn Arena.past_if_stopped(self) -> Past {
  Past { ..@table.past, stops: @table.past.stops + 1 }.skipping(@table.pages.size)
}

internal fn Arena.home(self) -> Identity { @table.home }
internal fn Arena.owner(self) -> u8 { @table.owner }

// Returns a block of zeros, or none if that would take another page.
internal fn Arena.allocate(edit self, size: BlockSize, links: LinkCount = 0) -> Block?
    uses nothing {
  proved require handle_size * links <= size

  claim @has_added(result, size, links, old self)
  claim (result is not none) == (old self).has_room(size)
  claim if result is none { identical(self, old self) }

  class = size_class.class_for(size)
  var number = @table.current[class]

  // If the current page won't do, this is the one that will.
  prove if @table.partial[class].last() is some(next) {
    not @table.pages[next].is_full() and @has_room(size)
  }

  prove if number != no_page and not @table.pages[number].is_full() { @has_room(size) }
  if number == no_page or @table.pages[number].is_full() {
    number = try @table.change_current(class)
  }

  label = @table.label(number)
  edit page = @table.pages[number]
  if not page.has_run() { @counts.allocations += page.start_run() }
  block = page.allocate(label, size, links)

  prove @table.number_in(block) == number and @read(block) == repeated_byte(0, size)
  prove not (old self).has_issued(block)
  prove every other: Block {
    other.is_same(block) or @read(other) == (old self).read(other)
  }

  prove every other: Block {
    other.is_same(block) or @link_count(other) == (old self).link_count(other)
  }

  block
}

// This is the part of `allocate` that's worth inlining. It returns none if it would take a search.
internal inline fn Arena.allocate_from_run(
  edit self,
  size: BlockSize,
  links: LinkCount = 0,
) -> Block? uses nothing {
  proved require handle_size * links <= size

  claim @has_added(result, size, links, old self)
  claim if result is none { identical(self, old self) }

  number = @table.current[size_class.class_for(size)]
  label = @table.label(number)
  edit page = try @table.pages.get(number)
  if page.has_run() { return page.allocate(label, size, links) }
  if not page.reuse_last_freed() { return none }

  @counts.allocations += 1
  page.allocate(label, size, links)
}

// Returns a block's bytes, or none if it isn't live in this arena.
internal inline fn Arena.bytes(self, block: Block) -> edit [u8]? {
  edit page = try @table.pages.get(@table.number_in(block))
  page.bytes(block)
}

// Frees a block, or returns false and changes nothing if it isn't live in this arena.
internal inline fn Arena.free(edit self, block: Block) -> Bool uses nothing {
  claim result == (old self).is_live(block)
  claim @counts == Stats { ..old @counts, local_frees: @counts.local_frees }
  claim @counts.local_frees == old @counts.local_frees + Int(result)
  claim every other: Block {
    if result and other.is_same(block) { @lacks(other) } else { @keeps(other, old self) }
  }

  was_live = @table.release(block, is_local: true)
  if was_live { @counts.local_frees += 1 }
  was_live
}

// Frees a block and all that its links lead to in this arena, or returns false and changes nothing
// if it isn't live here.
internal fn Arena.prune(edit self, root: Block, edit walk: Walk, is_local: Bool) -> Bool
    uses nothing {
  proved require @can_start(walk)

  claim result == (old self).is_live(root) and @can_start(walk) and @has_followed(walk, old self)
  claim if result {
    @lacks(root) and @has_pruned(root, old self)
  } else {
    identical(self, old self) and walk == old walk
  }

  claim every link: Block {
    is_new = result and (old self).leads_to(root, link) and @is_elsewhere(link, walk.heap_count)
    walk.onward.has(link) == ((old walk.onward).has(link) or is_new)
  }

  claim if result { @counts.has_freed_more(is_local, old @counts) }

  if not @free_node(root, edit walk, is_local) { return false }
  proof root_leads_to_itself(old self, root)

  while walk.pending.pop() is some(block) {
    invariant @lacks(root) and @counts.has_freed_more(is_local, old @counts)
    invariant @has_followed(walk, old self) and @owner() == walk.owner
    invariant every other: Block {
      @keeps(other, old self) or ((old self).reaches(root, other) and @lacks(other))
    }

    invariant every link in walk.pending {
      (old self).leads_to(root, link) and not walk.leads_away(link)
    }

    // No link out is dropped, and the root leads to each new one.
    invariant every link: Block {
      if (old walk.onward).has(link) {
        walk.onward.has(link)
      } else if walk.onward.has(link) {
        (old self).leads_to(root, link) and walk.leads_away(link)
      }
    }

    proof links_stay(self, old self)
    if not @free_node(block, edit walk, is_local) { @counts.stale_links += 1 }
  }

  proof nothing_is_missed(self, old self, walk, root)
  true
}

// Frees one block, and adds its links to the walk. Returns false if it isn't live in this arena.
inline fn Arena.free_node(edit self, block: Block, edit walk: Walk, is_local: Bool) -> Bool {
  claim result == (old self).is_live(block)
  claim if result {
    @counts.has_freed_more(is_local, old @counts)
  } else {
    identical(self, old self) and walk == old walk
  }

  claim every other: Block {
    if result and other.is_same(block) { @lacks(other) } else { @keeps(other, old self) }
  }

  claim every node: Block, link: Block {
    if (old self).links_to(node, link) and not @is_live(node) { (old self).links_to(block, link) }
  }

  claim every link: Block {
    is_new = (old self).links_to(block, link)
    walk.pending.has(link)
        == ((old walk.pending).has(link) or (is_new and not walk.leads_away(link)))
      and walk.onward.has(link)
        == ((old walk.onward).has(link) or (is_new and walk.leads_away(link)))
  }

  page = @table.pages.get(@table.number_in(block)) else return false
  walk.add_links(page.link_bytes(block) else return false)
  _ = @table.release(block, is_local)
  if is_local { @counts.local_frees += 1 } else { @counts.remote_frees += 1 }
  true
}

// Frees and prunes the blocks that a heap has sent.
internal fn Arena.reclaim(edit self, batch: [Request], edit walk: Walk) uses nothing {
  proved require @can_start(walk)

  claim @has_reclaimed_batch(batch, old self) and @can_start(walk)
  claim @has_carried([batch], walk, old self, old walk)

  // Each handle is counted, as a block that it freed or as one that was skipped. A link is never
  // refused, and only a prune counts for more than one.
  claim @counts.has_counted(batch, old @counts)

  for done, request in batch {
    invariant @has_reclaimed_batch(batch[..done], old self) and @can_start(walk)
    invariant @has_carried([batch[..done]], walk, old self, old walk)

    proof links_stay(self, old self)
    proof reach_only_shrinks(self, old self)
    if request.kind == :free {
      if @table.release(request.block, is_local: false) {
        @counts.remote_frees += 1
      } else {
        @counts.refused_frees += 1
      }
    } else if not @prune(request.block, edit walk, is_local: false) {
      if request.kind == :root { @counts.refused_frees += 1 } else { @counts.stale_links += 1 }
    }
  }

  @counts.batches += 1
}

internal fn Arena.reclaim_all(edit self, batches: [Batch], edit walk: Walk) uses nothing {
  proved require @can_start(walk)

  claim @has_reclaimed(batches, old self) and @is_part_of(old self)
  claim @has_carried(batches, walk, old self, old walk)

  for done, batch in batches {
    invariant @has_reclaimed(batches[..done], old self) and @can_start(walk)

    proof links_stay(self, old self)
    proof reach_only_shrinks(self, old self)
    @reclaim(batch, edit walk)
  }
}

// Frees every block, and drops every page. Placeholders keep the stamps, so old handles stay stale.
internal fn Arena.free_all(edit self) {
  claim @has_freed_all(old self)

  stats = @stats()
  @counts.allocations = stats.allocations
  @counts.remote_frees = stats.allocations - stats.local_frees
  @table = PageTable {
    pages: @table.pages.map(page => Page.placeholder(page.next_base())),
    vacant: List.filled_by(@table.pages.size, number => u32(number)),
    positions: @table.positions,
    home: @table.home,
    owner: @table.owner,
    past: @table.past,
  }
}

internal fn Arena.stats(self) -> Stats {
  claim result.allocations - result.local_frees - result.remote_frees == @block_count()

  var stats = @counts
  for class, number in @table.current {
    invariant stats == Stats { ..@counts, allocations: stats.allocations }
    invariant stats.allocations - stats.local_frees - stats.remote_frees
      == @table.pages.sum(page => counted(page, class))

    proof if number != no_page {
      sum_differs_at(
        @table.pages,
        number,
        page => counted(page, class),
        page => counted(page, class + 1),
      )
    } else {
      sum_same(@table.pages, page => counted(page, class), page => counted(page, class + 1))
    }

    if number != no_page { stats.allocations -= @table.pages[number].run_size() }
  }

  Stats { ..stats, stops: @table.past.stops }
}

// Returns how many of the pages in the table this store has lent.
internal fn Arena.pages_from(self, store: Identity) -> Int {
  @table.pages.count(page => page.is_from(store))
}

internal fn Arena.page_count(self) -> Int {
  claim result == @table.page_count()

  @table.pages.size - @table.vacant.size + @table.spares.size
}

internal fn Arena.spare_count(self) -> Size { @table.spares.size }

internal fn Arena.add_spares(edit self, take pages: List<Page>) {
  claim @table.page_count() == (old @table).page_count() + pages.size

  @table.spares.append(pages)
}

// Removes and returns the spares beyond the first `keep`.
internal fn Arena.remove_spares(edit self, keep: Size) -> List<Page> {
  claim @spare_count() == min(keep, (old self).spare_count())
  claim @table.page_count() == (old @table).page_count() - result.size

  @table.spares.split_off(min(keep, @table.spares.size))
}

// Turns the current pages that are empty into spares. They're otherwise kept, so that allocating
// and freeing a single block over and over doesn't divide a page each time.
internal fn Arena.retire_empty_pages(edit self) {
  claim @uses_its_pages()

  for class in 0..class_count {
    invariant every number in @table.current[..class] {
      number == no_page or @table.pages[number].live() > 0
    }

    number = @table.current[class]
    if number != no_page and @table.pages[number].live() == 0 {
      @counts.allocations -= @table.pages[number].run_size()
      @table.current[class] = no_page
      @table.retire(number)
    }
  }
}

internal fn Arena.remove_empty_pages(edit self) -> List<Page> {
  claim @has_no_empty_page()
  claim @table.page_count() == (old @table).page_count() - result.size

  @retire_empty_pages()
  @remove_spares(0)
}

// These turn a page's number into what its handles say, and back.
fn PageTable.label(self, number: u32) -> u32 { number +% @past.page_offset }
fn PageTable.number_in(self, block: Block) -> u32 { block.page -% @past.page_offset }

inline fn PageTable.release(edit self, block: Block, is_local: Bool) -> Bool {
  proved require @is_tidy()

  claim @is_tidy() and @page_count() == (old self).page_count()
  claim @comes_after(old self) and @taken() == (old self).taken() - Int(result)
  claim result == ((old self).read(block) is not none)
  claim every other: Block {
    @read(other) == if result and other.is_same(block) { none } else { (old self).read(other) }
  }

  claim every other: Block {
    @link_count(other)
      == if result and other.is_same(block) { none } else { (old self).link_count(other) }
  }

  number = @number_in(block)
  edit page = @pages.get(number) else return false
  was_full = page.is_all_taken()
  if not page.free(block) { return false }
  if is_local { page.remember_free(block.slot) }

  class = page.class
  if (was_full or page.is_all_free()) and @current[class] != number { @refile(number) }
  true
}

// Replaces a current page that's full or missing. Pages that are partly used come before spares.
fn PageTable.change_current(edit self, class: SizeClass) -> u32? {
  proved require @is_tidy(), @current[class] == no_page or @pages[@current[class]].is_full()

  claim @is_tidy() and @page_count() == (old self).page_count()
  claim @comes_after(old self) and @taken() == (old self).taken()
  claim every block: Block { @read(block) == (old self).read(block) }
  claim every block: Block { @link_count(block) == (old self).link_count(block) }
  claim (result is not none) == (old @partial[class].size > 0 or old @spares.size > 0)
  claim @pages.size <= max(old @pages.size, @page_count())
  claim if result is none { identical(self, old self) }
  claim if result is some(number) {
    @current[class] == number and number != no_page and not @pages[number].is_full()
  }

  number = @partial[class].pop() else try @install_spare(class)
  @current[class] = number
  number
}

fn PageTable.install_spare(edit self, class: SizeClass) -> u32? {
  var page = try @spares.pop()
  number = @vacant.pop() else {
    unused = u32(@pages.size)
    if unused == no_page { panic("a heap has less than 256 TiB of pages") }
    base = block.first_stamp(identity.nth(@home, @past.stops), @owner, unused)
    @pages.push(Page.placeholder(base))
    @positions.push(0)
    unused
  }

  page.divide(class, @pages[number].next_base())
  @pages[number] = page
  number
}

// Moves a page that isn't current, and has just stopped being full or become empty. It can't have
// done both, as every page has several cells.
fn PageTable.refile(edit self, number: u32) {
  class = @pages[number].class
  if @pages[number].live() > 0 {
    @positions[number] = u32(@partial[class].size)
    @partial[class].push(number)
  } else {
    position = @positions[number]
    _ = @partial[class].swap_remove(position)
    if @partial[class].get(position) is some(moved) { @positions[moved] = position }
    @retire(number)
  }
}

fn PageTable.retire(edit self, number: u32) {
  edit page = @pages[number]
  placeholder = Page.placeholder(page.next_base())
  @spares.push(replace(edit page, placeholder))
  @vacant.push(number)
}

// Every page can return: an arena that keeps no empty page has none once its blocks are freed.
pub proof fn no_blocks_no_pages(arena: Arena) {
  require arena.has_no_empty_page(), every block: Block { not arena.is_live(block) }

  claim arena.held_pages() == 0

  prove every number, page in arena.table.pages { page.block_count() == 0 } by {
    if page.block_count() > 0 {
      block = page.some_block(arena.table.label(u32(number)))
      prove arena.is_live(block)
    }
  }
}

// No handle from before a stop reaches a block that's allocated after it. `opened` is the arena as
// its last opening found it, `lost` is what that had made of it when it was stopped, and `later` is
// any arena since, whose other stops have skipped `more`.
pub proof fn old_handles_are_refused(
  opened: Arena,
  lost: Arena,
  later: Arena,
  gained: Size,
  more: Size,
  block: Block,
) {
  require lost.comes_after(opened), lost.table.pages.size <= opened.table.pages.size + gained
  require later.table.past.page_offset
    == opened.past_if_stopped().skipping(gained).skipping(more).page_offset
  require opened.table.pages.size + gained + more + later.table.pages.size <= 1 << 32

  claim if lost.has_issued(block) { not later.is_live(block) }
}

// The claims above are written in terms of these definitions.

// Whether it has this past, and no page, block or count.
internal spec fn Arena.starts_from(self, past: Past) -> Bool {
  @table.past == past and @table.pages.is_empty() and @held_pages() == 0 and @counts == Stats {}
}

// Whether it has no page or block, and will give out none of the handles that `earlier` did.
internal spec fn Arena.has_freed_all(self, earlier: Arena) -> Bool {
  @held_pages() == 0 and @comes_after(earlier) and every block: Block { @lacks(block) }
}

// What a handle reads, or none if it's refused.
internal spec fn Arena.read(self, block: Block) -> [u8]? { @table.read(block) }

internal spec fn Arena.is_live(self, block: Block) -> Bool { @read(block) is not none }

internal spec fn Arena.link_count(self, block: Block) -> LinkCount? { @table.link_count(block) }

// Whether the block is as it was, with the same bytes and as many links, or is still missing.
internal spec fn Arena.keeps(self, block: Block, earlier: Arena) -> Bool {
  @read(block) == earlier.read(block) and @link_count(block) == earlier.link_count(block)
}

// Whether the block is missing, whatever size its handle says.
internal spec fn Arena.lacks(self, block: Block) -> Bool {
  @read(block) is none and @link_count(block) is none
}

// Whether the handle has been given out, or else never will be.
internal spec fn Arena.has_issued(self, block: Block) -> Bool { @table.has_issued(block) }

internal spec fn Arena.has_expired(self, block: Block) -> Bool {
  opaque

  @has_issued(block) and not @is_live(block)
}

internal spec fn Arena.revives_nothing(self, earlier: Arena) -> Bool {
  every block: Block {
    if earlier.has_expired(block) { @has_expired(block) }
  }
}

// Whether this is `earlier` with one new block of zeros, or with the same blocks if there's none.
internal spec fn Arena.has_added(
  self,
  added: Block?,
  size: Int,
  links: Int,
  earlier: Arena,
) -> Bool {
  block = added else return every other: Block { @keeps(other, earlier) }

  block.size() == size
    and @link_count(block) is some(count)
    and count == links
    and block.owner() == @table.owner
    and @read(block) == repeated_byte(0, size)
    and @has_issued(block)
    and not earlier.has_issued(block)
    and every other: Block { other.is_same(block) or @keeps(other, earlier) }
}

// Whether the batch has a live handle for this block.
internal spec fn Arena.frees(self, batch: [Request], block: Block) -> Bool {
  any sent in batch { sent.block.is_same(block) and @is_live(sent.block) }
}

// Whether one of the batch's prunes reaches this block.
internal spec fn Arena.prunes(self, batch: [Request], block: Block) -> Bool {
  any sent in batch { sent.kind != :free and @reaches(sent.block, block) }
}

spec fn PageTable.read(self, block: Block) -> [u8]? {
  number = @number_in(block)
  if number < @pages.size { @pages[number].read(block) } else { none }
}

spec fn PageTable.link_count(self, block: Block) -> LinkCount? {
  number = @number_in(block)
  if number < @pages.size { @pages[number].link_count(block) } else { none }
}

spec fn PageTable.has_issued(self, block: Block) -> Bool {
  number = @number_in(block)
  number < @pages.size and block.stamp < @pages[number].next_stamp()
}

// Each page number's stamps have only gone up, and they have the same owner and past.
spec fn PageTable.comes_after(self, earlier: PageTable) -> Bool {
  @owner == earlier.owner
    and @past == earlier.past
    and @pages.size >= earlier.pages.size
    and every number, page in earlier.pages { @pages[number].next_stamp() >= page.next_stamp() }
}

// Whether this is `earlier` without the blocks that these batches name, and with every other block
// that their prunes don't reach.
internal spec fn Arena.has_reclaimed(self, batches: [Batch], earlier: Arena) -> Bool {
  @comes_after(earlier) and every block: Block {
    @has_settled(
      block,
      is_named: batches.any(batch => earlier.frees(batch, block)),
      is_reached: batches.any(batch => earlier.prunes(batch, block)),
      earlier,
    )
  }
}

spec fn Arena.has_reclaimed_batch(self, batch: [Request], earlier: Arena) -> Bool {
  every block: Block {
    @has_settled(block, earlier.frees(batch, block), earlier.prunes(batch, block), earlier)
  }
}

// Whether this is `earlier` without just the blocks that the root reaches.
internal spec fn Arena.has_pruned(self, root: Block, earlier: Arena) -> Bool {
  every block: Block {
    if earlier.reaches(root, block) { @lacks(block) } else { @keeps(block, earlier) }
  }
}

internal spec fn Arena.can_start(self, walk: Walk) -> Bool {
  walk.owner == @owner() and walk.pending.is_empty()
}

// A block that a request names has to be gone. One that a prune reaches may be, unless a free has
// cut the path to it first. Any other is as it was.
internal spec fn Arena.has_settled(
  self,
  block: Block,
  is_named: Bool,
  is_reached: Bool,
  earlier: Arena,
) -> Bool {
  if is_named { @lacks(block) } else { @keeps(block, earlier) or (is_reached and @lacks(block)) }
}

// Whether a prune has added at least one free of the right kind, and otherwise only stale links.
spec fn Stats.has_freed_more(self, is_local: Bool, earlier: Stats) -> Bool {
  @allocations == earlier.allocations
    and @refused_frees == earlier.refused_frees
    and @stale_links >= earlier.stale_links
    and if is_local {
      @local_frees > earlier.local_frees and @remote_frees == earlier.remote_frees
    } else {
      @remote_frees > earlier.remote_frees and @local_frees == earlier.local_frees
    }
}

spec fn Stats.has_counted(self, batch: [Request], earlier: Stats) -> Bool {
  refused = @refused_frees - earlier.refused_frees
  stale = @stale_links - earlier.stale_links
  total = @remote_frees - earlier.remote_frees + refused + stale
  @allocations == earlier.allocations
    and @local_frees == earlier.local_frees
    and refused <= batch.count(request => request.kind != :link)
    and total >= batch.size
    and if batch.all(request => request.kind == :free) { total == batch.size and stale == 0 }
}

internal spec fn Arena.comes_after(self, earlier: Arena) -> Bool {
  @table.comes_after(earlier.table)
}

internal spec fn Arena.held_pages(self) -> Int { @table.page_count() }

internal spec fn Arena.block_count(self) -> Int { @table.pages.sum(page => page.block_count()) }

spec fn PageTable.taken(self) -> Int { @pages.sum(page => Int(page.taken)) }

// A page's share of the live blocks, once the runs of the classes below this one are left out.
spec fn counted(page: Page, class: Int) -> Int {
  if page.class < class { page.block_count() } else { Int(page.taken) }
}

// Whether there's a spare page, or a free cell of this size's class on any page.
internal spec fn Arena.has_room(self, size: BlockSize) -> Bool {
  opaque

  @table.spares.size > 0 or any page in @table.pages {
    page.class == size_class.class_for(size) and not page.is_full()
  }
}

internal spec fn Arena.has_no_empty_page(self) -> Bool {
  @table.spares.is_empty() and @uses_its_pages()
}

// Whether each page but the spares has a live block.
internal spec fn Arena.uses_its_pages(self) -> Bool {
  every page in @table.pages { page.is_placeholder() or page.block_count() > 0 }
}

spec fn PageTable.page_count(self) -> Int {
  @pages.count(page => not page.is_placeholder()) + @spares.size
}

// Each list has the pages that it should, once each, and no others.
spec fn PageTable.is_tidy(self) -> Bool {
  @positions.size == @pages.size
    and @pages.size <= no_page
    and @partial.size == class_count
    and (every page in @pages { page.next_stamp() % 256 == @owner })
    and (every number in 0..@pages.size { @is_filed(number) })
    and (every class in 0..class_count {
      @current[class] == no_page or @has_page(@current[class], class)
    })
    and (every class in 0..class_count {
      every position, number in @partial[class] {
        @has_page(number, class)
          and @positions[number] == position
          and number != @current[class]
          and not @pages[number].is_all_taken()
      }
    })
    and (every number in @vacant { number < @pages.size and @pages[number].is_placeholder() })
    and (every j in 0..@vacant.size {
      every i in 0..j { @vacant[i] != @vacant[j] }
    })
    and @vacant.size == @pages.size - @pages.count(page => not page.is_placeholder())
}

// Each page is its class's current page, or full, or in its class's partial list. Only a current
// page can be empty, since any other becomes a spare when its last block is freed.
spec fn PageTable.is_filed(self, number: Int) -> Bool {
  require 0 <= number < @pages.size, @positions.size == @pages.size, @partial.size == class_count

  page = @pages[number]
  if page.is_placeholder() or @current[page.class] == number { return true }

  not page.has_run()
    and not page.is_all_free()
    and (page.is_all_taken() or @partial[page.class].get(@positions[number]) == number)
}

spec fn PageTable.has_page(self, number: u32, class: Int) -> Bool {
  number < @pages.size and not @pages[number].is_placeholder() and @pages[number].class == class
}
