import random

fn arena_with(pages: Size) -> Arena {
  var arena = Arena.new(0, 3)
  arena.add_spares(List.filled_by(pages, _ => Page.new(0)))
  arena
}

fn Arena.fill(edit self, size: BlockSize) -> List<Block> {
  var blocks = List<Block>()
  while @allocate(size) is some(block) { blocks.push(block) }
  blocks
}

// Checks the lists, and that the pages count exactly these blocks as live.
fn Arena.expect_tidy(self, live: [Block]) {
  var listed = 0
  for i, page in @table.pages {
    number = u32(i)
    is_placeholder = page.is_all_taken() and page.is_all_free()
    expect @table.vacant.count(other => other == number) == Int(is_placeholder)
    expect Int(page.live()) == live.count(block => block.page == number)
    if @table.current[page.class] == number or page.is_all_taken() { continue }

    expect page.live() > 0 and @table.partial[page.class][@table.positions[i]] == number
    listed += 1
  }

  expect @table.partial.sum(numbers => numbers.size) == listed
}

test "it runs out when its pages are full, and reuses a freed cell" {
  var arena = arena_with(2)
  blocks = arena.fill(8192)
  expect blocks.size == 14 and blocks.all(block => block.owner() == 3)
  expect arena.free(blocks[2])
  expect arena.bytes(blocks[2]) is none
  expect arena.fill(8000).size == 1
  expect not arena.free(blocks[2])
}

test "a page that one class has emptied serves another" {
  var arena = arena_with(2)
  for block in arena.fill(8192) { expect arena.free(block) }
  expect arena.fill(4096).size == 15
  arena.retire_empty_pages()
  expect arena.fill(4096).size == 15
}

// The sizes are large so that a few steps fill and empty several pages.
type Step = allocate(is_huge: Bool, count: u8) | free(pick: u8, count: u8) | retire

test "its lists stay in step with its pages" (steps: List<Step>) {
  var arena = arena_with(8), live = List<Block>()
  for step in steps {
    match step {
      :allocate(is_huge, count) => for _ in 0..count % 32 {
        if arena.allocate(if is_huge { 8192 } else { 5000 }) is some(block) { live.push(block) }
      }
      :free(pick, count) => for _ in 0..min(Int(count % 16), live.size) {
        expect arena.free(live.remove(Int(pick) % live.size))
      }
      :retire => arena.retire_empty_pages()
    }

    arena.expect_tidy(live)
    expect arena.page_count() == 8
  }

  while live.pop() is some(block) { expect arena.free(block) }
  expect arena.remove_empty_pages().size == 8 and arena.page_count() == 0
}

test "partly used pages can empty in any order" (seed: u64) {
  var arena = arena_with(6), rng = random.new(seed)
  var live = arena.fill(8192)
  rng.shuffle(edit live)
  while live.pop() is some(block) {
    expect arena.free(block)
    arena.expect_tidy(live)
  }

  expect arena.spare_count() == 5
}

test "a page number's next page doesn't revive its handles" {
  var arena = arena_with(1)
  stale = arena.fill(64)
  for block in stale { expect arena.free(block) }
  arena.retire_empty_pages()
  expect arena.fill(64).size == stale.size
  for block in stale { expect not arena.free(block) }
}

test "no two blocks share a stamp, so a damaged page or slot names nothing" {
  var arena = arena_with(300)
  blocks = arena.fill(4096)
  expect Set.of(blocks.map(block => block.stamp)).size == blocks.size
}

test "an old handle is still refused once the page offset has come round again" {
  var lost = arena_with(2), later = Arena.new(0, 3, Past { stops: each(1, 2, 1 << 20, 1 << 32) })
  later.add_spares([Page.new(0), Page.new(0)])
  expect later.fill(64).size > 0
  for block in lost.fill(64) { expect not later.free(block) }
}

test "a table's pages can lie on both sides of where the offset comes round" {
  var arena = Arena.new(0, 3, Past { stops: 1, page_offset: u32.max_value() })
  arena.add_spares([Page.new(0), Page.new(0)])
  for block in arena.fill(8192) { expect arena.free(block) }
  expect arena.remove_empty_pages().size == 2
}

test "a nearly full page of any class reuses its freed cells as zeros, without a search" {
  size = size_class.cell_size(u8(each(0..class_count)))
  var arena = arena_with(1)
  all = arena.fill(size)
  for block in all { (arena.bytes(block) else panic("it's live")).fill(9) }

  freed = [all[0], all[all.size / 2], all[all.size - 1]]
  for block in freed { expect arena.free(block) }
  for stale in reverse freed {
    block = arena.allocate_from_run(size) else panic("it needs no search")
    expect block.slot == stale.slot and arena.bytes(stale) is none
    expect arena.bytes(block) is some(bytes) and bytes == List.filled(size, u8(0))
  }

  expect arena.allocate_from_run(size) is none and arena.stats().live_blocks() == all.size
  for block in all.filter(block => not freed.has(block)) {
    expect arena.bytes(block) is some(bytes) and bytes == List.filled(size, u8(9))
  }
}
