// The size classes, and how a page of each class is divided.
//
// A page ends with a row of equal cells, each with room for one block. It starts with a row of
// their tags, then one of their eras, which only long-lived blocks use, and then one that says how
// many links each has.

internal const page_size = 64 << 10

// The runtime puts a header before a page's memory. This leaves room for it, since a full 64 KiB
// would take up 68.
internal const page_room = page_size - 16

internal const tag_size = 2
internal const era_size = 5
internal const link_count_size = 2
internal const cell_overhead = tag_size + era_size + link_count_size
internal const max_block_size = 8 << 10

// Sizes go up by 8 to 128, and then in four steps to each doubling.
const block_sizes: [u16; _] = [
  8, 16, 24, 32, 40, 48, 56, 64, 72, 80, 88, 96, 104, 112, 120, 128,
  160, 192, 224, 256, 320, 384, 448, 512, 640, 768, 896, 1024,
  1280, 1536, 1792, 2048, 2560, 3072, 3584, 4096, 5120, 6144, 7168, 8192,
]

internal const class_count = block_sizes.size

internal type SizeClass = u8 where it < class_count
internal type BlockSize = u16 where it <= max_block_size
internal type CellSize = u16 where 8 <= it <= max_block_size

// Returns the smallest class that holds a block of this size.
internal fn class_for(size: BlockSize) -> SizeClass {
  claim cell_size(result) >= size
  claim every class: SizeClass {
    if cell_size(class) >= size { class >= result }
  }

  classes_by_words[(Int(size) + 7) >> 3]
}

// A table takes no branch, which mixed sizes would make hard to predict.
const classes_by_words = tabulate_classes()

fn tabulate_classes() -> [SizeClass; max_block_size / 8 + 1] {
  var classes: [SizeClass; max_block_size / 8 + 1] = [0; max_block_size / 8 + 1]
  for words in 0..classes.size { classes[words] = compute_class(u16(8 * words)) }
  classes
}

fn compute_class(size: BlockSize) -> SizeClass {
  if size <= 128 { return u8(max(Int(size) - 1, 0) >> 3) }

  // The top bit picks the doubling, and the two bits below it pick the step.
  last = u32(size) - 1
  shift = last.bit_width() - 3
  u8(4 * shift - 8 + Int(last >> shift))
}

internal fn cell_size(class: SizeClass) -> CellSize { block_sizes[class] }

internal fn cells_per_page(cell: CellSize) -> u16 { u16(page_room / (cell_overhead + Int(cell))) }

// Returns where in a page its cells begin.
internal fn first_cell(cell: CellSize) -> u16 {
  u16(page_room - Int(cells_per_page(cell)) * Int(cell))
}

// Returns where in its page a cell begins, given where the first one does.
internal fn cell_start(first: u16, cell: CellSize, slot: u16) -> Int {
  Int(first) + Int(slot) * Int(cell)
}

// A block begins after the link counts, and ends inside its page and before any later cell.
pub proof fn cells_are_apart(size: BlockSize, slot: u16, later: u16) {
  require slot < cells_per_page(cell_size(class_for(size))), slot < later

  spec cell = cell_size(class_for(size))
  spec start = cell_start(first_cell(cell), cell, slot)

  claim start >= cell_overhead * cells_per_page(cell)
  claim start + size <= page_room
  claim start + size <= cell_start(first_cell(cell), cell, later)
}
