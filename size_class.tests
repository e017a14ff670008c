test "every size gets the first class that holds it" {
  for size in 0..=max_block_size {
    expect block_sizes.find_where(room => room >= size) == Int(class_for(u16(size)))
  }
}

test "rounding up adds at most 8 bytes, or else less than a quarter" {
  for size in 0..=max_block_size {
    added = Int(block_size(class_for(u16(size)))) - size
    expect added <= 8 or 4 * added < size
  }
}

test "cells fill at least seven eighths of a page" {
  for class in 0..class_count {
    cell = cell_size(u8(class))
    expect page_size * 7 / 8 <= Int(cells_per_page(cell)) * Int(cell) <= page_size
  }
}
