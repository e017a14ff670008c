// Searches the row of 16-bit tags at the start of a page. A free cell's tag is 0.
import masks
import ./size_class { tag_size }

// This many tags are compared at once. A search may read that far past the last tag, into the
// page's cells, but it ignores what it finds there.
const lanes = 32

internal inline fn get(memory: [u8], slot: u16) -> u16 { memory.load_le16(tag_size * Int(slot)) }

internal inline fn set(edit memory: [u8], slot: u16, tag: u16) {
  memory.store_le16(tag_size * Int(slot), tag)
}

// Returns the first slot in `from..end` whose cell is free or isn't, as asked, or else `end`.
internal inline fn find(memory: [u8], from: u16, end: u16, is_free: Bool) -> u16 {
  // Where blocks are freed one at a time, this is nearly always the answer.
  if from == end or (get(memory, from) == 0) == is_free { return from }
  scan(memory, from, end, is_free)
}

simd fn scan(memory: [u8], from: u16, end: u16, is_free: Bool) -> u16 {
  for slot in Int(from)..Int(end) by lanes {
    row = memory[tag_size * slot..tag_size * (slot + lanes)]
    free = masks.bitmask_x32(k => row.load_le16(tag_size * k) == 0)
    found = if is_free { free } else { ~free }
    if found != 0 { return u16(min(slot + found.trailing_zeros(), Int(end))) }
  }

  end
}
