// Searches the row of 16-bit tags at the start of a page. A free cell's tag is 0.
import masks
import ./size_class { tag_size }

// This many tags are compared at once. A search may read that far past the last tag, into the
// page's cells, but it ignores what it finds there.
internal const lanes = 64

internal inline fn get(memory: [u8], slot: u16) -> u16 { memory.load_le16(tag_size * Int(slot)) }

internal inline fn set(edit memory: [u8], slot: u16, tag: u16) {
  memory.store_le16(tag_size * Int(slot), tag)
}

// Returns a mask of the free cells among the `count` that begin at `from`.
internal inline fn free_among(memory: [u8], from: Size, count: Size) -> u64 {
  require 1 <= count <= lanes

  row = memory[tag_size * from..tag_size * (from + lanes)]
  masks.bitmask_x64(k => row.load_le16(tag_size * k) == 0) & (u64.max_value() >> (lanes - count))
}

// Returns the first free slot at or after `from`, or else the first of all. There has to be one.
internal inline fn next_free(memory: [u8], from: Size, capacity: u16) -> Size {
  first_free(memory, from, capacity)
    else first_free(memory, 0, capacity)
    else panic("the page has a free cell")
}

inline fn first_free(memory: [u8], from: Size, end: u16) -> Size? {
  for slot in from..Int(end) by lanes {
    free = free_among(memory, slot, min(lanes, Int(end) - slot))
    if free != 0 { return slot + masks.first_set_bit(free) }
  }

  none
}
