fn page_for(size: BlockSize) -> Page {
  var page = Page.new()
  page.divide(size_class.class_for(size))
  page
}

fn Page.add(edit self, stamp: Stamp, size: BlockSize) -> Block {
  Block { stamp, page: 0, slot: @allocate(stamp, size), requested: size }
}

test "a full page of any class keeps its blocks apart" {
  size = size_class.block_size(u8(each(0..size_class.class_count)))
  var page = page_for(size), blocks = List<Block>()
  while not page.is_full() {
    block = page.add(u64(256 + blocks.size), size)
    page.bytes(block).fill(u8.wrap(blocks.size))
    blocks.push(block)
  }

  expect blocks.size == page_size / (header_size + Int(size))
  for i, block in blocks {
    expect page.holds(block) and page.bytes(block) == List.filled(size, u8.wrap(i))
  }
}

test "freed cells are reused as zeros, and their old handles are refused" {
  var page = page_for(16)
  old_blocks = [page.add(256, 16), page.add(257, 16)]
  for block in old_blocks {
    page.bytes(block).fill(9)
    expect page.free(block)
    expect not page.free(block)
  }

  new_blocks = [page.add(258, 16), page.add(259, 16), page.add(260, 16)]
  expect new_blocks.map(block => block.slot) == [1, 0, 2]
  expect new_blocks.all(block => page.bytes(block) == [u8(0); 16])
  for block in old_blocks { expect not page.free(block) }
  expect page.live == 3
}

test "a stale handle isn't revived by data that looks like its header" {
  var page = page_for(8)
  first = page.add(256, 8)
  stale = page.add(257, 8)
  expect page.free(first) and page.free(stale)

  page.divide(size_class.class_for(64))
  cover = page.add(258, 64)
  for at in 0..64 by 8 { page.bytes(cover).store_le64(at, stale.stamp) }
  expect not page.holds(stale)

  // The copies of the stamp are now where the small class's headers go.
  expect page.free(cover)
  page.divide(size_class.class_for(8))
  _ = page.add(259, 8)
  expect not page.holds(stale)
}

test "a handle that was altered can't reach past its cell" {
  var page = page_for(16)
  block = page.add(256, 16)
  expect not page.holds(Block { ..block, requested: 17 })
  expect not page.holds(Block { ..block, slot: 0xffff })
}
