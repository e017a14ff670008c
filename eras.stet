// The row of eras, which follows a page's tags. An era counts the renewals of the page's tags.
import ./size_class { era_size, tag_size }

// At 100 million allocations a second, a page would run out of eras after 11 years.
internal type Era = Int where 0 <= it < 1 << 40

internal inline fn get(memory: [u8], capacity: u16, slot: u16) -> Era {
  claim result == of(memory, capacity, slot)

  // This reads a little past the era, at most into the row of link counts.
  Int(memory.load_le64(start(capacity, slot)) % (1 << 40))
}

// The same, for claims. It reads single bytes, so that it's plain which writes can change it.
internal spec fn of(memory: [u8], capacity: Int, slot: Int) -> Int {
  at = tag_size * capacity + era_size * slot
  if at < 0 or at + era_size > memory.size { return 0 }

  Int(memory[at])
    + (Int(memory[at + 1]) << 8)
    + (Int(memory[at + 2]) << 16)
    + (Int(memory[at + 3]) << 24)
    + (Int(memory[at + 4]) << 32)
}

internal fn set(edit memory: [u8], capacity: u16, slot: u16, era: Era) {
  claim of(memory, capacity, slot) == era
  claim every i in 0..memory.size {
    0 <= i - start(capacity, slot) < era_size or memory[i] == (old memory)[i]
  }

  at = start(capacity, slot)
  memory[at] = u8(era % 256)
  memory.store_le32(at + 1, u32(era / 256))
}

fn start(capacity: u16, slot: u16) -> Int { tag_size * Int(capacity) + era_size * Int(slot) }
