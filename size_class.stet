// The size classes, and how a page of each class is divided.
//
// A page is a row of equal cells. A cell is a header, and then room for one block.

internal const page_size = 64 << 10
internal const header_size = 8
internal const max_block_size = 8 << 10

// Sizes go up by 8 to 128, and then in four steps to each doubling.
const block_sizes: [u16; _] = [
  8, 16, 24, 32, 40, 48, 56, 64, 72, 80, 88, 96, 104, 112, 120, 128,
  160, 192, 224, 256, 320, 384, 448, 512, 640, 768, 896, 1024,
  1280, 1536, 1792, 2048, 2560, 3072, 3584, 4096, 5120, 6144, 7168, 8192,
]

internal const class_count = block_sizes.size

internal type SizeClass = u8 where it < class_count
internal type BlockSize = u16 where it <= max_block_size
internal type CellSize = u16 where header_size + 8 <= it <= header_size + max_block_size

// Returns the smallest class that holds a block of this size.
internal fn class_for(size: BlockSize) -> SizeClass {
  claim block_size(result) >= size
  claim every class: SizeClass {
    if block_size(class) >= size { class >= result }
  }

  if size <= 128 { return u8(max(Int(size) - 1, 0) >> 3) }

  // The top bit picks the doubling, and the two bits below it pick the step.
  last = u32(size) - 1
  shift = last.bit_width() - 3
  u8(4 * shift - 8 + Int(last >> shift))
}

internal fn block_size(class: SizeClass) -> BlockSize { block_sizes[class] }

internal fn cell_size(class: SizeClass) -> CellSize { header_size + block_size(class) }

internal fn cells_per_page(cell: CellSize) -> u16 { u16(page_size / Int(cell)) }

// Returns where in its page a cell begins.
internal fn cell_start(cell: CellSize, slot: u16) -> Int { Int(slot) * Int(cell) }

// A block ends inside its page, and before the header of any later cell.
pub proof fn cells_are_apart(size: BlockSize, slot: u16, later: u16) {
  require slot < cells_per_page(cell_size(class_for(size))), slot < later

  spec cell = cell_size(class_for(size))

  claim cell_start(cell, slot) + header_size + size <= page_size
  claim cell_start(cell, slot) + header_size + size <= cell_start(cell, later)
}
