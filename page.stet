// One page of memory, divided into cells of one size class.
//
// A live cell's header is its block's stamp. A free cell's header is 0, and is followed by the slot
// of the next free cell.
import ./block { Block, Stamp }
import ./size_class { BlockSize, CellSize, SizeClass, header_size, page_size }

// A page is unique, so it's only ever in one place: the store, or one heap.
internal unique type Page {
  memory: Box<[u8; page_size]>,
  internal readonly class: SizeClass = 0,
  cell: CellSize = size_class.cell_size(0),
  capacity: u16 = size_class.cells_per_page(size_class.cell_size(0)),
  // Cells from here on haven't been used since the page was divided. They may hold anything.
  carved: u16 = 0,
  internal readonly live: u16 = 0,
  // The head of the free list, which has `carved - live` cells and so needs no end mark.
  first_free: u16 = 0,
}

internal fn Page.new() -> Page { Page { memory: Box.of([u8(0); page_size]) } }

// Divides an empty page afresh, without touching its memory.
internal fn Page.divide(edit self, class: SizeClass) {
  require @live == 0

  @class = class
  @cell = size_class.cell_size(class)
  @capacity = size_class.cells_per_page(@cell)
  @carved = 0
}

internal fn Page.is_full(self) -> Bool { @live == @capacity }

// Takes a cell for a block of zeros, and returns its slot.
internal inline fn Page.allocate(edit self, stamp: Stamp, size: BlockSize) -> u16 {
  require not @is_full(), header_size + size <= @cell

  var slot = @carved
  if @live < @carved {
    slot = @first_free
    @first_free = @memory.load_le16(@start(slot) + header_size)
  } else {
    @carved += 1
  }

  at = @start(slot)
  @memory.store_le64(at, stamp)
  @memory[at + header_size..at + header_size + size].fill(0)
  @live += 1
  slot
}

// Whether the handle names a live block here. It may be stale or made up, so it gives a slot and
// not an offset: that always leads to a real header, even after the page has changed its class.
internal inline fn Page.holds(self, block: Block) -> Bool {
  block.slot < @carved
    and @memory.load_le64(@start(block.slot)) == block.stamp
    and header_size + block.requested <= @cell
}

// Returns the bytes of a block that the page holds.
internal fn Page.bytes(self, block: Block) -> edit [u8] {
  at = @start(block.slot) + header_size
  @memory[at..at + block.requested]
}

// Frees a block, or returns false if the page doesn't hold it.
internal inline fn Page.free(edit self, block: Block) -> Bool {
  if not @holds(block) { return false }

  at = @start(block.slot)
  @memory.store_le64(at, 0)
  @memory.store_le16(at + header_size, @first_free)
  @first_free = block.slot
  @live -= 1
  true
}

fn Page.start(self, slot: u16) -> Int { size_class.cell_start(@cell, slot) }
