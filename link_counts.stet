// The row that follows a page's eras, and says how many links each cell's block begins with.
import ./block { handle_size }
import ./size_class { era_size, link_count_size, max_block_size, tag_size }

internal type LinkCount = u16 where it <= max_block_size / handle_size

internal inline fn get(memory: [u8], capacity: u16, slot: u16) -> u16 {
  claim result == of(memory, capacity, slot)

  memory.load_le16(start(capacity, slot))
}

// The same, for claims. It reads single bytes, so that it's plain which writes can change it.
internal spec fn of(memory: [u8], capacity: Int, slot: Int) -> Int {
  at = (tag_size + era_size) * capacity + link_count_size * slot
  if at < 0 or at + link_count_size > memory.size { return 0 }

  Int(memory[at]) + 256 * Int(memory[at + 1])
}

internal inline fn set(edit memory: [u8], capacity: u16, slot: u16, links: LinkCount) {
  claim of(memory, capacity, slot) == links
  claim every i in 0..memory.size {
    0 <= i - start(capacity, slot) < link_count_size or memory[i] == (old memory)[i]
  }

  memory.store_le16(start(capacity, slot), links)
}

fn start(capacity: u16, slot: u16) -> Int {
  (tag_size + era_size) * Int(capacity) + link_count_size * Int(slot)
}
