// One page of memory, divided into cells of one size class.
//
// Each cell has a tag at the start of the page, which is 0 if it's free, and otherwise stands for
// its block's stamp. So freeing a block doesn't touch its cell. Cells are handed out in order from
// a run of free ones, which is zeroed all at once, so blocks that are made together lie together.
import hint
import ./block as blocks { Block, Stamp }
import ./size_class { BlockSize, CellSize, SizeClass, page_room, tag_size }
import ./tags

// The page's allocations take the tags from here up, in turn. The tags below it, of which there's
// one for every cell, are for its elders.
const first_recent_tag = 1 << 13

// When the tags run out, this many of the oldest are made available again.
const tags_per_renewal = 1 << 15

// A run is at most about this part of a page, so that it's still in the cache when it's used.
const runs_per_page = 16

// Blocks tend to be read in the order that they were made, so a read fetches the cells this far on.
const read_ahead = 512
const cache_line = 64

// A page is unique, so it's only ever in one place: the store, or one heap.
internal unique type Page {
  // This is empty in a placeholder, which has no cells, and so refuses every handle.
  memory: List<u8>,
  // A recent tag says how far its stamp is after this one.
  base: Stamp = blocks.first_stamp(0, 0),
  // The stamps of blocks that have outlived their recent tags. The tag n stands for the nth.
  // They're boxed so that an entry in a table of pages takes only one cache line.
  elders: Box<List<Stamp>>? = none,
  internal readonly class: SizeClass = 0,
  cell: CellSize = size_class.cell_size(0),
  first_cell: u16 = 0,
  capacity: u16 = 0,
  // How many cells are live or in the run.
  taken: u16 = 0,
  // The run is `next_slot..run_end`, and each of its cells gets the tag `slot + tag_offset`.
  next_slot: u16 = 0,
  run_end: u16 = 0,
  tag_offset: u16 = first_recent_tag,
  // Every cell before this one is taken.
  search_from: u16 = 0,
}
  // These let the compiler drop its tests of the offsets of tags and cells.
  where tag_size * Int(capacity) <= Int(first_cell)
    and Int(first_cell) + Int(capacity) * Int(cell) <= memory.size
    and next_slot <= run_end <= capacity
    and Int(run_end) + Int(tag_offset) <= 0xffff

internal fn Page.new() -> Page { Page { memory: List.filled(page_room, u8(0)) } }

// Returns what stands in a table for a missing page, and keeps the base for the next.
internal fn Page.placeholder(base: Stamp) -> Page { Page { memory: [], base } }

// Divides an empty page afresh. Its blocks' stamps will come after `base`.
internal fn Page.divide(edit self, class: SizeClass, base: Stamp) {
  require @live() == 0

  @class = class
  @cell = size_class.cell_size(class)
  @first_cell = size_class.first_cell(@cell)
  @capacity = size_class.cells_per_page(@cell)
  (@taken, @next_slot, @run_end, @search_from) = (0, 0, 0, 0)
  (@base, @tag_offset) = (base, first_recent_tag)
  @elders = none
  @memory[..tag_size * Int(@capacity)].fill(0)
}

// Returns the base from which another page would carry on with this one's stamps.
internal fn Page.next_base(self) -> Stamp {
  blocks.stamp_after(@base, @next_slot + @tag_offset - first_recent_tag)
}

// Returns how many cells are left in the run.
internal fn Page.run_size(self) -> u16 { @run_end - @next_slot }

internal fn Page.has_run(self) -> Bool { @next_slot < @run_end }

internal fn Page.live(self) -> u16 { @taken - @run_size() }

internal fn Page.is_full(self) -> Bool { @is_all_taken() and not @has_run() }

// These two count a cell of the run as taken.
internal fn Page.is_all_taken(self) -> Bool { @taken == @capacity }
internal fn Page.is_all_free(self) -> Bool { @taken == 0 }

// Takes the first free cell and those that follow it as the next run, and zeroes them.
internal inline fn Page.start_run(edit self) {
  require not @has_run(), not @is_all_taken()

  start = tags.find(@memory, @search_from, @capacity, is_free: true)
  longest = min(@capacity / runs_per_page + 1, @capacity - @taken)
  end = tags.find(@memory, start + 1, min(start + longest, @capacity), is_free: false)
  @memory[@start(start)..@start(end)].fill(0)

  var tag = @next_slot + @tag_offset
  if end - start > u16.max_value() - tag {
    @renew_tags()
    tag -= tags_per_renewal
  }

  (@next_slot, @run_end, @search_from, @tag_offset) = (start, end, end, tag - start)
  @taken += end - start
}

// Moves the base forward, and gives each live block a tag that stands for the same stamp as before.
fn Page.renew_tags(edit self) {
  hint.no_inline()
  var elders = List<Stamp>()
  for slot in 0..@capacity {
    tag = tags.get(@memory, slot)
    if tag >= first_recent_tag + tags_per_renewal {
      tags.set(edit @memory, slot, tag - tags_per_renewal)
    } else if @stamp_for(tag) is some(stamp) {
      elders.push(stamp)
      tags.set(edit @memory, slot, u16(elders.size))
    }
  }

  @elders = if elders.is_empty() { none } else { Box.of(elders) }
  @base = blocks.stamp_after(@base, tags_per_renewal)
}

// Makes the run's next cell a block of zeros. `number` is the page's number in its owner's table.
internal inline fn Page.allocate(edit self, number: u32, size: BlockSize) -> Block {
  require @has_run()

  slot = @next_slot
  tag = slot + @tag_offset
  @next_slot += 1
  @prefetch(@start(slot) + page_room / runs_per_page)  // The next run is likely to be there.
  tags.set(edit @memory, slot, tag)
  Block { stamp: blocks.stamp_after(@base, tag), page: number, slot, requested: size }
}

// Whether the handle names a live block here. It may be stale or made up, so it gives a slot and
// not an offset: that always leads to a real tag, even after the page has changed its class.
internal inline fn Page.holds(self, block: Block) -> Bool {
  block.slot < @capacity
    and block.requested <= @cell
    and @stamp_for(tags.get(@memory, block.slot)) == block.stamp
}

// Returns none for a free cell's tag.
inline fn Page.stamp_for(self, tag: u16) -> Stamp? {
  if tag < first_recent_tag {
    hint.cold_path()
    return (try @elders).get(Int(tag) - 1)
  }

  blocks.stamp_after(@base, tag)
}

// Returns the bytes of a block that the page holds.
internal inline fn Page.bytes(self, block: Block) -> edit [u8] {
  at = @start(block.slot)
  @prefetch(at + read_ahead)
  @memory[at..at + block.requested]
}

// Frees a block, or returns false if the page doesn't hold it.
internal inline fn Page.free(edit self, block: Block) -> Bool {
  if not @holds(block) { return false }

  tags.set(edit @memory, block.slot, 0)
  @search_from = min(@search_from, block.slot)
  @taken -= 1
  true
}

fn Page.start(self, slot: u16) -> Int { size_class.cell_start(@first_cell, @cell, slot) }

// Two lines at a time leave no gaps, for cells of up to 128 bytes. `at` may be past the page's end.
inline fn Page.prefetch(self, at: Int) {
  @memory.prefetch(at)
  @memory.prefetch(at + cache_line)
}
