// The handle that names a block.
import ./identity { Identity }
import ./size_class { BlockSize }

// With a page number, it identifies one allocation for good. The low byte is the number of the heap
// that made it, and the rest goes up with each allocation under that page number. It's never 0.
internal type Stamp = u64 where it >= 256

// Each allocator, heap and page number starts far from the others. So another allocator's handle
// matches no block, and nor does one whose owner or page number is damaged.
internal fn first_stamp(home: Identity, owner: u8, page: u32) -> Stamp {
  claim u8.wrap(result) == owner

  start = u64(home) + (u64(owner) << 40) + (u64(page.swap_bytes()) << 23)
  256 * (start + 1) + u64(owner)
}

// At 100 million allocations a second, a page number would run out of stamps after 11 years or
// more.
internal fn stamp_after(stamp: Stamp, steps: u16) -> Stamp {
  claim result / 256 == stamp / 256 + steps and u8.wrap(result) == u8.wrap(stamp)

  stamp + 256 * u64(steps)
}

// Names one block. It can be copied, sent to any thread, and stored inside another block. Once the
// block has been reclaimed, the handle never names anything again.
pub type Block {
  internal stamp: Stamp,
  internal page: u32,  // The page's number in its owner's table, plus that table's offset.
  internal slot: u16,
  internal requested: BlockSize,
}

Block is Equal

// Whether two handles are for one allocation. A handle that was altered may differ in its size.
pub spec fn Block.is_same(self, other: Block) -> Bool {
  @stamp == other.stamp and @page == other.page and @slot == other.slot
}

// How many bytes a handle takes when it's stored.
internal const handle_size = 16

// The handle that reads just the block's first `count` links.
internal spec fn Block.cut_to_links(self, count: Int) -> Block {
  require 0 <= count * handle_size <= size_class.max_block_size

  Block { ..self, requested: u16(count * handle_size) }
}

// Returns the number of the heap that allocated the block.
pub fn Block.owner(self) -> u8 { u8.wrap(@stamp) }

// Returns the number of bytes that were asked for.
pub fn Block.size(self) -> Size { Int(@requested) }

// Writes the handle into the 16 bytes that begin at `at`, so that one block can link to another.
pub fn Block.store(self, edit bytes: [u8], at: Size) {
  require at + handle_size <= bytes.size

  bytes.store_le64(at, @stamp)
  bytes.store_le32(at + 8, @page)
  bytes.store_le16(at + 12, @slot)
  bytes.store_le16(at + 14, @requested)
}

// Reads a handle that `store` wrote. Returns none if the bytes can't be a handle. Zeros can't, so
// a new block's links are all none.
pub fn Block.load(bytes: [u8], at: Size) -> Block? {
  require at + handle_size <= bytes.size

  Block {
    stamp: try Stamp.of(bytes.load_le64(at)),
    page: bytes.load_le32(at + 8),
    slot: bytes.load_le16(at + 12),
    requested: try BlockSize.of(bytes.load_le16(at + 14)),
  }
}

// This is only here for its claim, that a stored handle reads back the same.
internal fn store_then_load(block: Block, edit bytes: [u8], at: Size) -> Block? {
  require at + handle_size <= bytes.size

  claim result == block

  block.store(edit bytes, at)
  Block.load(bytes, at)
}
