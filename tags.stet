// Searches the row of 16-bit tags at the start of a page. A free cell's tag is 0.
import masks
import ./size_class { tag_size }

// This many tags are compared at once. A search may read that far past the last tag, into the
// rows that follow and the gap before the first cell, but it ignores what it finds there.
internal const lanes = 64

internal inline fn get(memory: [u8], slot: u16) -> u16 {
  claim result == at(memory, slot)

  memory.load_le16(tag_size * Int(slot))
}

// The same, for claims. It reads single bytes, so that it's plain which writes can change it.
internal spec fn at(memory: [u8], slot: Int) -> Int {
  if 0 <= slot and tag_size * slot + tag_size <= memory.size {
    Int(memory[tag_size * slot]) + 256 * Int(memory[tag_size * slot + 1])
  } else {
    0
  }
}

internal inline fn set(edit memory: [u8], slot: u16, tag: u16) {
  claim at(memory, slot) == tag
  claim every i in 0..memory.size { i / tag_size == slot or memory[i] == (old memory)[i] }

  memory.store_le16(tag_size * Int(slot), tag)
}

// Returns a mask of the free cells among the `count` that begin at `from`.
internal inline fn free_among(memory: [u8], from: Size, count: Size) -> u64 {
  require 1 <= count <= lanes

  claim every k in 0..lanes {
    has_bit(result, k) == (k < count and at(memory, from + k) == 0)
  }

  row = memory[tag_size * from..tag_size * (from + lanes)]
  masks.bitmask_x64(k => row.load_le16(tag_size * k) == 0) & (u64.max_value() >> (lanes - count))
}

// Returns the first free slot at or after `from`, or else the first of all. There has to be one.
internal inline fn next_free(memory: [u8], from: Size, capacity: u16) -> Size {
  claim result < capacity and at(memory, result) == 0

  first_free(memory, from, capacity)
    else first_free(memory, 0, capacity)
    else panic("the page has a free cell")
}

inline fn first_free(memory: [u8], from: Size, end: u16) -> Size? {
  claim if result is some(slot) { from <= slot < end and at(memory, slot) == 0 }
  claim every slot in from..(result else Int(end)) { at(memory, slot) != 0 }

  for slot in from..Int(end) by lanes {
    free = free_among(memory, slot, min(lanes, Int(end) - slot))
    if free != 0 { return slot + masks.first_set_bit(free) }
  }

  none
}
