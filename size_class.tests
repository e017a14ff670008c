test "every size gets the first class that holds it" {
  for size in 0..=max_block_size {
    expect block_sizes.find_where(room => room >= size) == Int(class_for(u16(size)))
  }
}

test "rounding up adds at most 8 bytes, or else less than a quarter" {
  for size in 0..=max_block_size {
    added = Int(cell_size(class_for(u16(size)))) - size
    expect added <= 8 or 4 * added < size
  }
}

test "cells with their tags and eras fill at least seven eighths of a page" {
  for class in 0..class_count {
    cell = cell_size(u8(class))
    used = Int(cells_per_page(cell)) * (tag_size + era_size + Int(cell))
    expect page_size * 7 / 8 <= used <= page_room
  }
}

test "a page holds at least as many blocks as it would with 10-byte headers" {
  for size in block_sizes {
    expect Int(cells_per_page(size)) >= (64 << 10) / (10 + Int(size))
  }
}
