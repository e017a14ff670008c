// One page of memory, divided into cells of one size class.
//
// Each cell has a tag at the start of the page, which is 0 if it's free, and otherwise stands for
// its block's stamp. So freeing a block doesn't touch its cell. Cells are handed out in order from
// a run, which is the free ones in a short stretch of the page, and is zeroed all at once. So
// blocks that are made together lie together. A page that's nearly full can't make a run that's
// worth a search, so it reuses the cells that it has just freed.
//
// A tag says how far the stamp is after a base. When the tags run out, the base moves on and a new
// era begins. A block that's left behind is an elder, and its cell's era says which base it has.
// All of that is in the page's own memory, so that the budget covers it.
import masks
import ./block as blocks { Block, Stamp }
import ./eras { Era }
import ./identity { Identity }
import ./link_counts { LinkCount }
import ./size_class { BlockSize, CellSize, SizeClass, cell_overhead, page_room, tag_size }
import ./tags

// When the tags run out, the base moves on by this much, and the recent tags go down by as much.
const tags_per_renewal = 32_000

// The page's allocations take the tags from here up, in turn. The tags below it are for its elders.
const first_recent_tag = tags_per_renewal + 1

// A run spans at most about this part of a page, so that it's still in the cache when it's used.
const runs_per_page = 16

// A page is nearly full if it has this few free cells, or a search would read this many tags for
// each.
const few_free_cells = 64
const many_tags = 8

// A page remembers this many of its last frees.
const remembered_frees = 8
const no_slot = u16.max_value()

// Blocks tend to be read in the order that they were made, so a read fetches a later cell.
const cells_read_ahead = 2
const cache_line = 64

type Slot = u16 where it < 1 << 13

// A page is unique, so it's only ever in one place: the store, or one heap.
internal unique type Page {
  // This is empty in a placeholder, which has no cells, and so refuses every handle.
  memory: List<u8>,
  // The store that made it, and whose budget it counts against.
  internal readonly lender: Identity = 0,
  // A recent tag says how far its stamp is after this one.
  base: Stamp = blocks.first_stamp(0, 0, 0),
  era: Era = 0,
  internal readonly class: SizeClass = 0,
  cell: CellSize = size_class.cell_size(0),
  first_cell: u16 = 0,
  capacity: u16 = 0,
  // How many cells are live or in the run.
  internal readonly taken: u16 = 0,
  // Bit k is set if the cell `run_start + k` is in the run.
  run: u64 = 0,
  run_start: Slot = 0,
  next_tag: u16 = first_recent_tag,
  // Where the search for the next run begins.
  search_from: u16 = 0,
  // A stack of the slots that its own heap has freed since the last search. `taken` picks the top,
  // and a batch or a new division moves that too, so they're only hints.
  freed: [u16; remembered_frees] = [no_slot; remembered_frees],
  // For claims, the stamp of each cell's block, or 0 if it has none.
  stamps: ProofOnly<List<u64>> = proof_only([]),
  // And how many links that block was allocated with.
  links: ProofOnly<List<LinkCount>> = proof_only([]),
}
  // These let the compiler drop its tests of the offsets of tags and cells.
  where cell_overhead * Int(capacity) <= Int(first_cell)
    and Int(first_cell) + Int(capacity) * Int(cell) <= memory.size
  claim @cell == size_class.cell_size(@class) and @next_tag >= first_recent_tag and @capacity != 1
  claim @memory.size <= page_room
  // The tags and eras spell the stamps, which are all below the next that will be given out.
  claim @stamps.size == @capacity
  claim every slot in 0..@stamps.size {
    @stamps[slot] == spelled_stamp(@memory, @capacity, @base, @era, slot)
      and (@stamps[slot] == 0) == (tags.at(@memory, slot) == 0)
      and tags.at(@memory, slot) < @next_tag
      and @stamps[slot] < @base + 256 * @next_tag
  }
  // Each is a real stamp, of the heap that has the page.
  claim every stamp in @stamps { stamp == 0 or (stamp >= 256 and stamp % 256 == @base % 256) }
  // The row of link counts has each block's, and its links lie inside its cell.
  claim @links.size == @stamps.size and every slot in 0..@stamps.size {
    if @stamps[slot] != 0 {
      @links[slot] == link_counts.of(@memory, @capacity, slot)
        and blocks.handle_size * @links[slot] <= @cell
    }
  }
  // The run has only free cells, all zeros, and the count is right.
  claim every k in 0..64 {
    if has_bit(@run, k) {
      @run_start + k < @stamps.size and @stamps[@run_start + k] == 0
    }
  }
  claim every k in 0..64 {
    if has_bit(@run, k) { is_zeroed(@memory, @first_cell, @cell, @run_start + k) }
  }
  claim @taken == @stamps.count(stamp => stamp != 0) + @run.count_ones() and @taken <= @capacity

spec fn spelled_stamp(memory: [u8], capacity: Int, base: Int, era: Int, slot: Int) -> Int {
  tag = tags.at(memory, slot)
  if tag == 0 { return 0 }

  eras_behind = if tag >= first_recent_tag { 0 } else { era - eras.of(memory, capacity, slot) }
  base + 256 * (tag - tags_per_renewal * eras_behind)
}

// Whoever writes to a block has to prove that the page's claims still hold. Hiding this product
// behind the lemma below keeps that quick.
spec fn offset(cell: Int, slot: Int) -> Int {
  opaque

  slot * cell
}

proof fn cells_are_in_order(cell: Int, slot: Int, other: Int) {
  about offset(cell, slot), offset(cell, other)
  claim if cell >= 0 and slot < other { offset(cell, slot) + cell <= offset(cell, other) }
}

spec fn is_zeroed(memory: [u8], first_cell: Int, cell: Int, slot: Int) -> Bool {
  at = first_cell + offset(cell, slot)
  0 <= at and at + cell <= memory.size and every i in at..at + cell { memory[i] == 0 }
}

// What a handle reads here, or none if it's refused. Its page number is the arena's concern.
internal spec fn Page.read(self, block: Block) -> [u8]? {
  if block.slot >= @stamps.size or @stamps[block.slot] != block.stamp { return none }
  if block.requested > @cell { return none }

  at = @first_cell + block.slot * @cell
  @memory[at..at + block.requested]
}

// How many links a block has, whatever size its handle says, or none if it isn't here.
internal spec fn Page.link_count(self, block: Block) -> LinkCount? {
  if @stamps.get(block.slot) == u64(block.stamp) { @links[block.slot] } else { none }
}

internal spec fn Page.block_count(self) -> Int { @stamps.count(stamp => stamp != 0) }

// A handle of one of the blocks that are counted.
internal spec fn Page.some_block(self, number: u32) -> Block {
  require @block_count() > 0

  claim result.page == number and @read(result) is not none

  slot = @stamps.find_where(stamp => stamp != 0) else never
  Block { stamp: @stamps[slot], page: number, slot: u16(slot), requested: 0 }
}

internal spec fn Page.is_placeholder(self) -> Bool { @capacity == 0 }

// The stamps of the blocks that this page has had are below this, and those to come aren't.
internal spec fn Page.next_stamp(self) -> Int { @base + 256 * @next_tag }

internal fn Page.new(lender: Identity) -> Page {
  Page { memory: List.filled(page_room, u8(0)), lender }
}

// Returns what stands in a table for a missing page, and keeps the base for the next.
internal fn Page.placeholder(base: Stamp) -> Page { Page { memory: [], base } }

internal fn Page.is_from(self, store: Identity) -> Bool {
  @lender == store and not @memory.is_empty()
}

// Divides an empty page afresh. Its blocks' stamps will come after `base`.
internal fn Page.divide(edit self, class: SizeClass, base: Stamp) {
  require @live() == 0

  claim every block: Block { @read(block) is none and @link_count(block) is none }
  claim @next_stamp() == base + 256 * first_recent_tag
  claim @class == class and @capacity == size_class.cells_per_page(@cell) and @capacity > 1
  claim never allocates

  @class = class
  @cell = size_class.cell_size(class)
  @first_cell = size_class.first_cell(@cell)
  @capacity = size_class.cells_per_page(@cell)
  (@taken, @run, @search_from) = (0, 0, 0)
  (@base, @era, @next_tag) = (base, 0, first_recent_tag)
  @memory[..tag_size * Int(@capacity)].fill(0)
  @stamps = proof_only(range_list(0, @capacity).map(_ => u64(0)))
  @links = proof_only(range_list(0, @capacity).map(_ => LinkCount(0)))
}

// Returns the base from which another page would carry on with this one's stamps.
internal fn Page.next_base(self) -> Stamp {
  blocks.stamp_after(@base, @next_tag - first_recent_tag)
}

// Returns how many cells are left in the run.
internal fn Page.run_size(self) -> u16 { u16(@run.count_ones()) }

internal fn Page.has_run(self) -> Bool { @run != 0 }

internal fn Page.live(self) -> u16 {
  claim result == @block_count()

  @taken - @run_size()
}

internal fn Page.is_full(self) -> Bool { @is_all_taken() and not @has_run() }

// These two count a cell of the run as taken.
internal fn Page.is_all_taken(self) -> Bool { @taken == @capacity }
internal fn Page.is_all_free(self) -> Bool { @taken == 0 }

// Takes the next free cell and those soon after it as the run, and returns how many it took.
internal simd fn Page.start_run(edit self) -> u16 {
  require not @has_run(), not @is_all_taken()

  claim every block: Block { @read(block) == (old self).read(block) }
  claim @has_run() and result == @run_size() and @taken == old @taken + result
  claim @next_stamp() == (old self).next_stamp()
  claim never allocates

  span = min(Int(@capacity) / runs_per_page + 1, tags.lanes)
  start = tags.next_free(@memory, if @is_all_free() { 0 } else { @search_from }, @capacity)
  run = tags.free_among(@memory, start, min(span, Int(@capacity) - start))
  size = u16(run.count_ones())
  if size > u16.max_value() - @next_tag { @renew_tags() }
  @zero_run(u16(start), run)

  proof run_fits(@stamps, start, run)
  (@run, @run_start) = (run, u16(start))
  @taken += size
  @freed.fill(no_slot)  // Old hints would break up the last runs of a page that is filling.

  // Moving on, and not back to a cell that has just been freed, lets longer runs gather behind.
  @search_from = if @is_all_taken() { 0 } else { u16(start + span) }
  size
}

fn Page.is_nearly_full(self) -> Bool {
  Int(@capacity) - Int(@taken) <= max(few_free_cells, Int(@capacity) / many_tags)
}

internal fn Page.remember_free(edit self, slot: u16) { @freed[@taken % remembered_frees] = slot }

// If the page is nearly full, and the cell that it freed last is still free, makes that the run.
internal inline fn Page.reuse_last_freed(edit self) -> Bool {
  require not @has_run()

  claim every block: Block { @read(block) == (old self).read(block) }
  claim if result {
    @run_size() == 1 and @taken == old @taken + 1
  } else {
    identical(self, old self)
  }

  claim @next_stamp() == (old self).next_stamp()
  claim never allocates

  // It's `start_run` that renews the tags.
  if not @is_nearly_full() or @next_tag == u16.max_value() { return false }

  slot = @freed[@taken % remembered_frees]
  if slot >= @capacity or tags.get(@memory, slot) != 0 { return false }

  at = @start(slot)
  zero_one(edit @memory[at..at + @cell])
  (@run, @run_start) = (1, slot)
  @taken += 1
  true
}

// A fill of a fixed size is a plain store. Any other is a call, which costs a small cell too much.
inline fn zero_one(edit cell: [u8]) {
  claim every i in 0..cell.size { cell[i] == 0 }

  match cell.size {
    8..=16 => zero_ends(edit cell, 8)
    17..=32 => zero_ends(edit cell, 16)
    33..=64 => zero_ends(edit cell, 32)
    65..=128 => zero_ends(edit cell, 64)
    else => cell.fill(0)
  }
}

inline fn zero_ends(edit cell: [u8], width: Size) {
  cell[..width].fill(0)
  cell[cell.size - width..].fill(0)
}

// Zeroes each group of neighbors in the run with one fill.
inline fn Page.zero_run(edit self, start: Slot, run: u64) {
  proved require @run == 0,
    every k in 0..64 {
      if has_bit(run, k) { start + k < @stamps.size and @stamps[start + k] == 0 }
    }

  claim every k in 0..64 {
    if has_bit(run, k) { is_zeroed(@memory, @first_cell, @cell, start + k) }
  }

  claim every block: Block { @read(block) == (old self).read(block) }
  claim identical(self, Page { ..old self, memory: @memory })

  var left = run
  spec var done = 0
  while left != 0 {
    invariant every k in 0..64 { has_bit(left, k) == (k >= done and has_bit(run, k)) }

    // The groups that the loop has passed are zeroed, and later fills leave them so.
    invariant every k in 0..done {
      if has_bit(run, k) { is_zeroed(@memory, @first_cell, @cell, start + k) }
    }

    first = masks.first_set_bit(left)
    end = first + masks.first_set_bit(~(left >> first))
    proof first_group(left, first, end)
    prove has_bit(left, end - 1) and has_bit(run, end - 1)
    prove every slot in start + first..start + end {
      has_bit(left, slot - start) and has_bit(run, slot - start)
    }

    @zero_cells(start + u16(first), start + u16(end))
    spec done = end
    left &= left +% (u64(1) << first)  // The carry clears that group's bits.
  }
}

inline fn Page.zero_cells(edit self, from: u16, to: u16) {
  proved require from <= to <= @stamps.size, every slot in from..to { @stamps[slot] == 0 }

  claim every slot in 0..@stamps.size {
    if from <= slot < to or is_zeroed(old @memory, @first_cell, @cell, slot) {
      is_zeroed(@memory, @first_cell, @cell, slot)
    }
  }

  claim every block: Block { @read(block) == (old self).read(block) }

  @memory[@start(from)..@start(to)].fill(0)
}

// Moves the base forward, and gives each live block a tag that stands for the same stamp as before.
fn Page.renew_tags(edit self) {
  proved require @run == 0, @next_tag >= first_recent_tag + tags_per_renewal

  claim every block: Block { @read(block) == (old self).read(block) }
  claim @next_stamp() == (old self).next_stamp()

  @era += 1
  for slot in 0..@capacity {
    invariant every i in 0..Int(slot) {
      @stamps[i] == spelled_stamp(@memory, @capacity, @base + 256 * tags_per_renewal, @era, i)
        and (@stamps[i] == 0) == (tags.at(@memory, i) == 0)
        and tags.at(@memory, i) < @next_tag - tags_per_renewal
    }

    invariant every i in Int(slot)..Int(@capacity) {
      tags.at(@memory, i) == tags.at(old @memory, i)
        and eras.of(@memory, @capacity, i) == eras.of(old @memory, @capacity, i)
    }

    invariant every i in (tag_size + size_class.era_size) * Int(@capacity)..@memory.size {
      @memory[i] == (old @memory)[i]
    }

    tag = tags.get(@memory, slot)
    if tag >= first_recent_tag {
      tags.set(edit @memory, slot, tag - tags_per_renewal)
      eras.set(edit @memory, @capacity, slot, @era)
    }
  }

  @base = blocks.stamp_after(@base, tags_per_renewal)
  @next_tag -= tags_per_renewal
}

// Makes the run's next cell a block of zeros. `number` is how its handle names the page.
internal inline fn Page.allocate(
  edit self,
  number: u32,
  size: BlockSize,
  links: LinkCount,
) -> Block {
  require @has_run()
  proved require blocks.handle_size * links <= @cell

  claim result.page == number and result.requested == size and @link_count(result) == links
  claim if size <= @cell { @read(result) == repeated_byte(0, size) }
  claim result.stamp == (old self).next_stamp() and @next_stamp() == result.stamp + 256
  claim every other: Block {
    (other.stamp == result.stamp and other.slot == result.slot)
      or (@read(other) == (old self).read(other)
        and @link_count(other) == (old self).link_count(other))
  }

  claim @run_size() == (old self).run_size() - 1
  claim never allocates

  slot = @run_start + u16(masks.first_set_bit(@run))

  // The next run is likely to be there. Memory past the page may not be mapped, which is slow.
  @prefetch((@start(slot) + page_room / runs_per_page) % size_class.page_size)
  @run = masks.clear_first_set_bit(@run)
  tag = @next_tag
  @next_tag += 1
  tags.set(edit @memory, slot, tag)
  link_counts.set(edit @memory, @capacity, slot, links)
  stamp = blocks.stamp_after(@base, tag)
  @stamps = proof_only(@stamps.with_item_at(slot, stamp))
  @links = proof_only(@links.with_item_at(slot, links))
  Block { stamp, page: number, slot, requested: size }
}

// Whether the handle names a live block here. It may be stale or made up, so it gives a slot and
// not an offset: that always leads to a real tag, even after the page has changed its class.
internal inline fn Page.holds(self, block: Block) -> Bool {
  claim result == (@read(block) is not none)

  block.slot < @capacity and block.requested <= @cell and @stamp_at(block.slot) == u64(block.stamp)
}

// Returns none for a free cell.
inline fn Page.stamp_at(self, slot: u16) -> u64? {
  claim if slot < @capacity { (result else 0) == @stamps[slot] }

  // By the claim, the answer is exact. Guards here would be inlined into every lookup, and slow it.
  tag = tags.get(@memory, slot)
  if tag < first_recent_tag {
    if tag == 0 { return none }

    eras_behind = u64(@era) -% u64(eras.get(@memory, @capacity, slot))
    return @base -% eras_behind *% u64(256 * tags_per_renewal) +% 256 * u64(tag)
  }

  @base +% 256 * u64(tag)
}

// Returns a block's bytes, or none if the page doesn't hold it.
internal inline fn Page.bytes(self, block: Block) -> edit [u8]? {
  if not @holds(block) { return none }

  at = @start(block.slot)
  @prefetch(at + cells_read_ahead * Int(@cell))
  @memory[at..at + block.requested]
}

// Returns the bytes of a block's links, or none if the page doesn't hold it.
internal inline fn Page.link_bytes(self, block: Block) -> [u8]? {
  claim (result is not none) == (@read(block) is not none)
  claim if result is not none {
    @link_count(block) is some(count) and result == @read(block.cut_to_links(count))
  }

  if not @holds(block) { return none }

  at = @start(block.slot)
  @prefetch(at + cells_read_ahead * Int(@cell))
  @memory[at..at + blocks.handle_size * Int(link_counts.get(@memory, @capacity, block.slot))]
}

// Frees a block, or returns false if the page doesn't hold it.
internal inline fn Page.free(edit self, block: Block) -> Bool {
  claim result == ((old self).read(block) is not none)
  claim if result { @taken == old @taken - 1 } else { identical(self, old self) }
  claim every other: Block {
    @read(other)
      == if result and other.stamp == block.stamp and other.slot == block.slot {
        none
      } else {
        (old self).read(other)
      }
  }

  claim never allocates

  if not @holds(block) { return false }

  tags.set(edit @memory, block.slot, 0)
  @stamps = proof_only(@stamps.with_item_at(block.slot, 0))
  @taken -= 1
  true
}

fn Page.start(self, slot: u16) -> Int {
  claim result == @first_cell + offset(@cell, slot)

  size_class.cell_start(@first_cell, @cell, slot)
}

// Two lines at a time leave no gaps, for cells of up to 128 bytes. `at` may be past the page's end.
inline fn Page.prefetch(self, at: Int) {
  @memory.prefetch(at)
  @memory.prefetch(at + cache_line)
}

proof fn first_bit_counts(mask: u64) {
  require mask != 0

  claim masks.clear_first_set_bit(mask).count_ones() == mask.count_ones() - 1
}

// A run of free cells and the live ones can't add up to more than the page has.
proof fn run_fits(stamps: [u64], start: Int, run: u64) {
  require 0 <= start,
    every k in 0..64 {
      if has_bit(run, k) { start + k < stamps.size and stamps[start + k] == 0 }
    }

  decreases run

  claim stamps.count(stamp => stamp != 0) + run.count_ones() <= stamps.size

  if run != 0 {
    first_bit_counts(run)
    run_fits(
      stamps.with_item_at(start + masks.first_set_bit(run), 1),
      start,
      masks.clear_first_set_bit(run),
    )
  }
}

// The lowest group of set bits is `first..end`, and adding its lowest bit carries it away.
proof fn first_group(mask: u64, first: Int, end: Int) {
  require mask != 0, first == masks.first_set_bit(mask)
  require end == first + masks.first_set_bit(~(mask >> first))

  claim first < end <= 64
  claim every k in 0..64 {
    if k < end { has_bit(mask, k) == (k >= first) }
  }

  claim every k in 0..64 {
    has_bit(mask & (mask +% (u64(1) << first)), k) == (k >= end and has_bit(mask, k))
  } by bits
}
