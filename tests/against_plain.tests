// Compares a heap's answers with those of a plain one, at the sizes that a game search asks for.
import coppice { Block, Heap, Inboxes, Stats, Store, with_heap }
import random { Rng }

// The plain heap has no budget, so this one is more than any steps can use.
with Store = coppice.new_store(1 << 40), Inboxes = coppice.new_inboxes(2)

// Each block is a list of its own, and its handle is its position, which is never reused.
type PlainHeap { blocks: List<List<u8>?> = [], stats: Stats = Stats {} }

fn PlainHeap.add(edit self, take contents: List<u8>) {
  @blocks.push(contents)
  @stats.allocations += 1
}

fn PlainHeap.free(edit self, handle: Int) -> Bool {
  was_live = @blocks[handle].take() is not none
  @stats.local_frees += Int(was_live)
  was_live
}

fn PlainHeap.reclaim(edit self, batch: [Int]) {
  for handle in batch {
    if @blocks[handle].take() is none {
      @stats.refused_frees += 1
    } else {
      @stats.remote_frees += 1
    }
  }

  @stats.batches += 1
}

// `handles` has the real heap's handle for each of the plain heap's.
type Pair { rng: Rng, plain: PlainHeap = PlainHeap {}, handles: List<Block> = [] }

table Sizes | low: Size | high: Size {
  tiny      | 0         | 8
  nodes     | 16        | 128
  lists     | 129       | 512
  tables    | 513       | 8192
}

// A step frees neighbors or leaves gaps, and its blocks may have been freed already.
type Step = grow(Sizes, count: u8) | free(first: u16, count: u8, gap: u8, is_remote: Bool)

// A step can allocate a megabyte, so longer lists make the test slow.
type Steps = List<Step> where it.size <= 40

fn Pair.allocate(edit self, edit heap: Heap, sizes: Sizes) {
  size = @rng.between(sizes.low, sizes.high)
  block = heap.allocate(size)
  expect block.owner() == 0 and block.size() == size
  expect heap.bytes(block) == List.filled(size, u8(0))

  contents = List.filled(size, u8(@rng.between(1, 255)))
  heap.bytes(block).copy_from(contents)
  @plain.add(contents)
  @handles.push(block)
}

fn Pair.free(edit self, edit heap: Heap, victims: [Int], is_remote: Bool) {
  if not is_remote {
    for victim in victims {
      if @plain.free(victim) {
        heap.free(@handles[victim])
      } else {
        expect heap.free(@handles[victim]) fails :not_live
      }
    }

    return
  }

  with_heap(1, other => {
    for victim in victims { other.free(@handles[victim]) }
  })

  heap.sync()
  var batch = List<Int>(), bytes = 0
  for i, victim in victims {
    batch.push(victim)
    bytes += 8 + @handles[victim].size()
    if bytes >= 32 << 10 or i == victims.size - 1 {
      @plain.reclaim(batch.take())
      bytes = 0
    }
  }
}

fn Pair.expect_agreement(self, heap: Heap) {
  expect heap.stats() == @plain.stats
  for i, block in @handles {
    if @plain.blocks[i] is some(contents) {
      expect heap.bytes(block) == contents
    } else {
      expect heap.bytes(block) fails :not_live
    }
  }
}

fn Pair.finish(edit self) {
  with_heap(0, heap => {
    @free(edit heap, List.filled_by(@handles.size, i => i), false)
    @expect_agreement(heap)
  })

  expect Store.usage().pages_in_use == 0
}

test "generated steps get the plain heap's answers" (seed: u64, openings: [Steps; 2]) {
  var pair = Pair { rng: random.new(seed) }
  for steps in openings {
    with_heap(0, heap => {
      for step in steps {
        match step {
          :grow(sizes, count) => for _ in 0..count { pair.allocate(edit heap, sizes) }
          :free(first, count, gap, is_remote) => if not pair.handles.is_empty() {
            stride = 1 + Int(gap % 3)
            victims = List.filled_by(count, i => (first + i * stride) % pair.handles.size)
            pair.free(edit heap, victims, is_remote)
          }
        }

        expect heap.stats() == pair.plain.stats
      }

      pair.expect_agreement(heap)
    })
  }

  pair.finish()
}

test "a search that grows and frees subtrees gets the plain heap's answers" {
  var pair = Pair { rng: random.new(1) }, subtrees = List<List<Int>>()
  for _ in 0..3 {
    with_heap(0, heap => {
      for _ in 0..8 {
        subtree = List.filled_by(pair.rng.between(100, 20_000), i => pair.handles.size + i)
        for _ in subtree {
          pair.allocate(edit heap, match pair.rng.below(1000) {
            0 => :tables
            1..=99 => :lists
            else => :nodes
          })
        }

        subtrees.push(subtree)
        if subtrees.size > 4 {
          victims = subtrees.swap_remove(pair.rng.below(subtrees.size))
          pair.free(edit heap, victims, pair.rng.below(4) != 0)
        }
      }

      pair.expect_agreement(heap)
    })
  }

  pair.finish()
}

test "a few blocks outlast many that come and go beside them" {
  var pair = Pair { rng: random.new(2) }, kept = List<Int>()
  with_heap(0, heap => {
    for newest in 0..200_000 {
      pair.allocate(edit heap, :tiny)
      if newest % 1000 == 0 { kept.push(newest) } else { pair.free(edit heap, [newest], false) }
      if newest % 3000 == 2999 {
        pair.free(edit heap, [kept.swap_remove(pair.rng.below(kept.size))], pair.rng.chance(0.5))
      }
    }

    pair.expect_agreement(heap)
  })

  pair.finish()
}
