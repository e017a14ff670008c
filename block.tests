test "a stored handle reads back, and leaves its neighbors alone" (block: Block) {
  var bytes = [u8(7); 22]
  expect store_then_load(block, edit bytes, 3) == block
  expect bytes[..3] == [7, 7, 7] and bytes[19..] == [7, 7, 7]
}

test "zeros aren't a handle, and nor is a size that no block has" {
  expect Block.load([u8(0); handle_size], 0) is none
  expect Block.load([u8(255); handle_size], 0) is none
}

test "a handle knows its owner" (home: Identity, owner: u8, page: u32, steps: u16) {
  stamp = stamp_after(first_stamp(home, owner, page), steps)
  block = Block { stamp, page, slot: 0, requested: 5 }
  expect block.owner() == owner and block.size() == 5
}
