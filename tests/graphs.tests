// Prunes generated graphs that span three heaps, and compares what's left with a plain search.
import coppice { Block, Heap, Inboxes, Store, handle_size, with_heap }
import cores
import random
import ../support/helpers { is_live, link }

with Store = coppice.new_store(128 << 20), Inboxes = coppice.new_inboxes(3)

// `targets` are positions in the graph, and `contents` is what its block holds once it's linked.
type Vertex { block: Block, targets: List<Int>, contents: List<u8> = [] }

// The large nodes fill a batch in four links.
fn grow(seed: u64, count: Size, most_links: Size) -> List<Vertex> {
  var rng = random.new(seed), graph = List<Vertex>()
  for _ in 0..count {
    targets = List.filled_by(rng.between(0, most_links), _ => rng.below(count))
    size = if rng.chance(0.5) { 8192 } else { (targets.size + 1) * handle_size }
    block = with_heap(rng.below(3), heap => heap.allocate(size, links: targets.size))
    graph.push(Vertex { block, targets })
  }

  blocks = graph.map(vertex => vertex.block)
  for edit vertex in graph {
    // The handle after the links is a decoy.
    stored = vertex.targets + [rng.below(count)]
    block = vertex.block
    vertex.contents = with_heap(block.owner(), heap => {
      for position, target in stored { link(edit heap, block, position, blocks[target]) }
      copy heap.bytes(block)
    })
  }

  graph
}

// The rules of pruning, with no pages or batches. The counts are for each heap.
type Model { live: List<Bool>, stale_links: [Int; 3] = [0; 3], refused_roots: [Int; 3] = [0; 3] }

fn Model.prune(edit self, graph: [Vertex], root: Int) {
  if not @live[root] {
    @refused_roots[graph[root].block.owner()] += 1
    return
  }

  @live[root] = false
  for target in graph[root].targets {
    if @live[target] {
      @prune(graph, target)
    } else {
      @stale_links[graph[target].block.owner()] += 1
    }
  }
}

fn Model.expect_blocks(self, graph: [Vertex], heap: Heap) {
  var live_blocks = 0
  for i, vertex in graph {
    if vertex.block.owner() != heap.number { continue }

    expect is_live(heap, vertex.block) == @live[i]
    if @live[i] {
      expect heap.bytes(vertex.block) == vertex.contents
      live_blocks += 1
    }
  }

  expect heap.stats().live_blocks() == live_blocks
}

// Returns 1 if the heap refused its own root, and otherwise 0.
fn try_prune(edit heap: Heap, root: Block) -> Int {
  heap.prune(root) catch :not_live { return 1 }
  0
}

fn expect_pages_return(graph: [Vertex]) {
  with_heap(0, heap => {
    for vertex in graph { _ = try_prune(edit heap, vertex.block) }
  })

  expect Store.usage().pages_in_use == 0
}

type Count = Int where 1 <= it <= 60
type MostLinks = Int where 1 <= it <= 8
type Worker = Int where 0 <= it < 3
type Step = prune(Worker, pick: u8) | free(pick: u8)

test "one prune after another frees and counts just what a plain search does" (
  seed: u64,
  count: Count,
  most_links: MostLinks,
  steps: [Step; 5],
) {
  graph = grow(seed, count, most_links)
  var model = Model { live: List.filled(count, true) }, failures = [0; 3]
  for step in steps {
    match step {
      :prune(worker, pick) => {
        failures[worker] += with_heap(
          worker,
          heap => try_prune(edit heap, graph[pick % count].block),
        )
        model.prune(graph, pick % count)
      }
      :free(pick) => if replace(edit model.live[pick % count], false) {
        block = graph[pick % count].block
        with_heap(block.owner(), heap => heap.free(block))
      }
    }

    for number in 0..3 {
      with_heap(number, heap => {
        model.expect_blocks(graph, heap)
        expect heap.stats().stale_links == model.stale_links[number]
        expect heap.stats().refused_frees + failures[number] == model.refused_roots[number]
      })
    }
  }

  expect_pages_return(graph)
}

type Move = prune(pick: u8) | churn | sync | trim
type Moves = List<Move> where it.size <= 3

// Returns how many of its own roots the heap refused.
fn play(edit heap: Heap, graph: [Vertex], moves: [Move]) -> Int {
  var failures = 0
  for move in moves {
    match move {
      :prune(pick) => failures += try_prune(edit heap, graph[pick % graph.size].block)
      :churn => {
        // These take the cells of pruned nodes, while links to those may be on their way.
        newer = List.filled_by(8, _ => heap.allocate(8192))
        heap.sync()
        for block in newer { heap.free(block) }
      }
      :sync => heap.sync()
      :trim => heap.trim()
    }
  }

  failures
}

test "three threads that prune at once free just what their roots lead to" (
  seed: u64,
  count: Count,
  most_links: MostLinks,
  openings: [[Moves; 2]; 3],
) {
  graph = grow(seed, count, most_links)
  failures = simulate(only: [], () => cores.map([0, 1, 2], worker => {
    var failed = 0
    for moves in openings[worker] {
      failed += with_heap(worker, heap => play(edit heap, graph, moves))
    }

    failed
  }))

  var model = Model { live: List.filled(count, true) }
  for of_worker in openings {
    for move in of_worker[0] + of_worker[1] {
      if move is :prune(pick) { model.prune(graph, pick % count) }
    }
  }

  for number in 0..3 {
    with_heap(number, heap => {
      model.expect_blocks(graph, heap)

      // A root and a link may race for one block, so only the sum of the losers is fixed.
      expect heap.stats().stale_links + heap.stats().refused_frees + failures[number]
        == model.stale_links[number] + model.refused_roots[number]
    })
  }

  expect_pages_return(graph)
}
