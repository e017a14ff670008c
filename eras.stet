// The row of eras, which follows a page's tags. An era counts the renewals of the page's tags.
import ./size_class { era_size, tag_size }

// At 100 million allocations a second, a page would run out of eras after 11 years.
internal type Era = Int where 0 <= it < 1 << 40

internal fn get(memory: [u8], capacity: u16, slot: u16) -> Era {
  at = start(capacity, slot)
  256 * Int(memory.load_le32(at + 1)) + Int(memory[at])
}

internal fn set(edit memory: [u8], capacity: u16, slot: u16, era: Era) {
  at = start(capacity, slot)
  memory[at] = u8(era % 256)
  memory.store_le32(at + 1, u32(era / 256))
}

fn start(capacity: u16, slot: u16) -> Int { tag_size * Int(capacity) + era_size * Int(slot) }
