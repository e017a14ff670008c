// Compares three heaps, which open and finish in any order, with a plain list of blocks.

type Worker = first | second | third

// With the large sizes, a few steps fill pages and batches, and use up the budget.
table Shape | size: Size {
  empty     | 0
  tiny      | 5
  node      | 48
  large     | 5000
  largest   | 8192
}

// A step's worker opens its heap if it has to. `pick` chooses among the blocks so far.
type Step =
  | allocate(Worker, Shape, count: u8)
  | free(Worker, pick: u8, count: u8)
  | free_again(Worker, pick: u8)
  | sync(Worker)
  | trim(Worker)
  | finish(Worker)

// The plain allocator that the heaps are compared with, in which each block is a list of its own.
type Model { live: List<(Block, List<u8>)> = [], freed: List<Block> = [], repeats_sent: Int = 0 }

// Unlike `with_heap`, this lets heaps open and finish in any order.
type World { heaps: [Heap?; 3] = [none, none, none], model: Model = Model {} }

fn World.heap(edit self, worker: Worker) -> edit Heap fails OpenError {
  if @heaps[Int(worker)] is none { @heaps[Int(worker)] = Heap.open(Int(worker)) }
  @heaps[Int(worker)] else panic("it was just opened")
}

fn World.allocate(edit self, worker: Worker, size: Size) {
  edit heap = @heap(worker)
  block = heap.allocate(size) catch :out_of_memory {
    expect Store.usage().pages_in_use == Store.usage().budget_pages
    return
  }

  expect Int(block.owner()) == Int(worker) and heap.bytes(block) == List.filled(size, u8(0))

  // No two blocks of a run get the same contents, unless they're over 250 allocations apart.
  contents = List.filled(size, u8(1 + (@model.live.size + @model.freed.size) % 251))
  @heap(worker).bytes(block).copy_from(contents)
  expect not @model.freed.has(block) and @model.live.all(((other, _)) => other != block)
  @model.live.push((block, contents))
}

fn World.free(edit self, worker: Worker, position: Int) {
  (block, _) = @model.live.remove(position)
  @heap(worker).free(block)
  @model.freed.push(block)
}

fn World.free_again(edit self, worker: Worker, block: Block) {
  // If the first free is still on its way, the owner's own succeeds and the first is refused.
  @heap(worker).free(block) catch :not_live {
    expect Int(block.owner()) == Int(worker)
    return
  }

  @model.repeats_sent += 1
}

fn World.take_step(edit self, step: Step) {
  match step {
    :allocate(worker, shape, count) => for _ in 0..count % 24 { @allocate(worker, shape.size) }
    :free(worker, pick, count) => for _ in 0..min(Int(count % 24), @model.live.size) {
      @free(worker, Int(pick) % @model.live.size)
    }
    :free_again(worker, pick) => if not @model.freed.is_empty() {
      @free_again(worker, @model.freed[Int(pick) % @model.freed.size])
    }
    :sync(worker) => @heap(worker).sync()
    :trim(worker) => @heap(worker).trim()
    :finish(worker) => if @heaps[Int(worker)].take() is some(heap) { heap.finish() }
  }
}

fn World.expect_contents(self) {
  for (block, contents) in @model.live {
    if @heaps[block.owner()] is some(heap) { expect heap.bytes(block) == contents }
  }
}

// Each page that the store has lent is held by a heap, whether that's open or has finished.
fn World.expect_no_lost_page(self) {
  var held = 0
  for number, open in @heaps {
    held += if open is some(heap) {
      heap.arena.page_count()
    } else {
      with_heap(number, heap => heap.arena.page_count())
    }
  }

  expect held == Store.usage().pages_in_use
}

test "three heaps agree with a plain list of blocks" (steps: List<Step>, is_roomy: Bool) {
  with Store = new_store(page_size * if is_roomy { 200 } else { 6 }), Inboxes = new_inboxes(3) {
    var world = World {}
    for step in steps {
      world.take_step(step)
      world.expect_contents()
      world.expect_no_lost_page()
    }

    // Once the batches are drained, the heaps hold the model's blocks and no others.
    for _ in 0..2 {
      for worker in Worker.all { world.heap(worker).sync() }
    }

    world.expect_contents()
    stats = Worker.all.map(worker => world.heap(worker).stats())
    expect stats.sum(each => each.live_blocks()) == world.model.live.size
    expect stats.sum(each => each.local_frees + each.remote_frees) == world.model.freed.size
    expect stats.sum(each => each.refused_frees) == world.model.repeats_sent
    for block in copy world.model.freed {
      expect world.heap(Worker.all[block.owner()]).bytes(block) fails :not_live
    }

    world.take_step(:finish(:first))
    while not world.model.live.is_empty() { world.free(:second, 0) }
    for worker in Worker.all { world.take_step(:finish(worker)) }
    expect Store.usage().pages_in_use == 0
  }
}

test "the heaps agree with it as the budget changes" (steps: List<(Step, u8?)>) {
  with Store = new_store(6 * page_size), Inboxes = new_inboxes(3) {
    var world = World {}, budget = 6, peak = 0
    for (step, new_budget) in steps {
      if new_budget is some(number) {
        (pages, before) = (Int(number % 20), Store.usage())
        budget = if pages < before.pages_in_use { before.pages_in_use } else { pages }
        expect Store.set_budget(pages * page_size + Int(number)) == budget
        expect Store.usage() == Usage { ..before, budget_pages: budget }
      }

      world.take_step(step)
      world.expect_contents()
      world.expect_no_lost_page()

      usage = Store.usage()
      expect usage.budget_pages == budget and usage.pages_in_use <= budget
      expect usage.peak_pages >= max(peak, usage.pages_in_use)
      peak = usage.peak_pages
    }

    while not world.model.live.is_empty() { world.free(:second, 0) }
    for worker in Worker.all { world.take_step(:finish(worker)) }
    expect Store.usage().pages_in_use == 0
  }
}
