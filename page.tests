fn page_for(size: BlockSize) -> Page {
  var page = Page.new(0)
  page.divide(size_class.class_for(size), 256)
  page
}

fn Page.add(edit self, size: BlockSize) -> Block {
  if not @has_run() { _ = @start_run() }
  @allocate(0, size, 0)
}

fn Page.live_bytes(self, block: Block) -> edit [u8] {
  @bytes(block) else panic("the page holds the block")
}

test "a full page of any class keeps its blocks apart" {
  size = size_class.cell_size(u8(each(0..size_class.class_count)))
  var page = page_for(size), blocks = List<Block>()
  while not page.is_full() {
    block = page.add(size)
    page.live_bytes(block).fill(u8.wrap(blocks.size))
    blocks.push(block)
  }

  expect blocks.size == page_room / (cell_overhead + Int(size))
  for i, block in blocks {
    expect page.holds(block) and page.live_bytes(block) == List.filled(size, u8.wrap(i))
  }
}

test "freed cells are reused as zeros, and their old handles are refused" {
  var page = page_for(16)
  old_blocks = [page.add(16), page.add(16)]
  for block in old_blocks {
    page.live_bytes(block).fill(9)
    expect page.free(block)
    expect not page.free(block)
  }

  // They come after the rest of the run.
  while page.has_run() { expect page.free(page.add(16)) }
  new_blocks = [page.add(16), page.add(16), page.add(16)]
  expect new_blocks.map(block => block.slot) == [0, 1, 2]
  expect new_blocks.all(block => page.live_bytes(block) == [u8(0); 16])
  for block in old_blocks { expect not page.free(block) }
  expect page.live() == 3
}

test "scattered free cells are zeroed and reused, and the cells between them are left alone" {
  size = each(u16(8), 72, 320, 8192)
  gap = each(2, 3, 63, 64, 65)
  var page = page_for(size)
  all = List.filled_by(page.capacity, _ => page.add(size))
  for block in all { page.live_bytes(block).fill(9) }

  freed = all.filter(block => Int(block.slot) % gap == 1 or block.slot == page.capacity - 1)
  for block in freed { expect page.free(block) }
  for block in freed {
    next = page.add(size)
    expect next.slot == block.slot and page.live_bytes(next) == List.filled(size, u8(0))
  }

  expect page.is_full()
  kept = all.filter(block => page.holds(block))
  expect kept.size == all.size - freed.size
  expect kept.all(block => page.live_bytes(block) == List.filled(size, u8(9)))
}

test "a cell that's freed behind the run is reused once those ahead are gone" {
  var page = page_for(64)
  first = page.add(64)
  _ = page.add(64)
  expect page.free(first)
  rest = List.filled_by(page.capacity - 1, _ => page.add(64))
  expect rest[rest.size - 1].slot == first.slot and page.is_full()
}

test "a stale handle isn't revived by data that looks like its tag" {
  // This slot's tag is where the larger class has its first cell.
  slot = size_class.first_cell(72) / tag_size
  var page = page_for(8)
  all = List.filled_by(slot + 1, _ => page.add(8))
  stale = all[slot]
  for block in all { expect page.free(block) }

  // The base stays the same, so that the stale handle's tag would still stand for its stamp.
  page.divide(size_class.class_for(72), 256)
  cover = page.add(72)
  for at in 0..72 by tag_size {
    page.live_bytes(cover).store_le16(at, first_recent_tag + stale.slot)
  }

  expect page.stamp_at(stale.slot) == u64(stale.stamp)
  expect not page.holds(stale)

  // The copies of the tag are now where the small class's tags go.
  expect page.free(cover)
  page.divide(size_class.class_for(8), 256)
  _ = page.add(8)
  expect not page.holds(stale)
}

test "a handle that was altered can't reach past its cell" {
  var page = page_for(16)
  block = page.add(16)
  expect not page.holds(Block { ..block, requested: 17 })
  expect not page.holds(Block { ..block, slot: 0xffff })
}

test "stamps keep rising and old blocks stay live as the tags are renewed" {
  var page = page_for(8)
  elders = List.filled_by(Int(page.capacity) - 1, _ => page.add(8))
  stale = page.add(8)
  var newest = stale
  for _ in 0..5 * tags_per_renewal {
    expect page.free(newest)
    next = page.add(8)
    expect next.stamp == newest.stamp + 256 and next.slot == stale.slot
    expect not page.holds(stale) and not page.holds(newest)
    newest = next
  }

  for block in elders { expect page.free(block) and not page.free(block) }
  expect page.live() == 1
}

test "a made-up handle can't name a cell that's free or waiting in the run" {
  var page = page_for(16)
  block = page.add(16)
  for steps in 0..=0xffff {
    stamp = blocks.stamp_after(page.base, u16(steps))
    for slot in [1, page.search_from] { expect not page.holds(Block { ..block, stamp, slot }) }
  }
}

test "blocks of many eras keep their stamps and their contents" {
  size = each(u16(8), 8192)
  var page = page_for(size), kept = List<Block>()

  // The eras carry into each of their bytes on the way.
  page.era = each(0, 0xfd, 0xffff_fffd)
  for mark in 1..=6 {
    block = page.add(size)
    page.live_bytes(block).fill(u8(mark))
    kept.push(block)
    for _ in 0..tags_per_renewal - 1000 { expect page.free(page.add(size)) }
  }

  for i, block in kept {
    expect page.holds(block) and page.live_bytes(block) == List.filled(size, u8(i + 1))

    // This stamp would have had the same tag, an era later.
    expect not page.holds(Block { ..block, stamp: blocks.stamp_after(block.stamp, 32_000) })
  }
}
