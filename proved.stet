// The package's rules, as laws about the real calls. This file is only here for its proofs.
import ./coppice { Block, Heap, Inboxes }

// `read`, in which the other claims are written, is what `bytes` really returns.
pub fn copy_bytes(heap: Heap, block: Block) -> List<u8> {
  claim succeeds == heap.is_live(block)
  claim if succeeds { result == heap.read(block) and block.owner() == heap.number }

  copy heap.bytes(block)
}

// No two live blocks overlap: whatever is written to one, each of the others reads as it did.
pub fn overwrite(edit heap: Heap, block: Block, contents: [u8]) {
  require contents.size == block.size()

  claim succeeds == (old heap).is_live(block)
  claim if succeeds { heap.read(block) == contents }
  claim every other: Block {
    other.is_same(block) or heap.read(other) == (old heap).read(other)
  }

  claim every other: Block { heap.is_live(other) == (old heap).is_live(other) }
  claim every other: Block { heap.link_count(other) == (old heap).link_count(other) }
  claim every other: Block { heap.has_issued(other) == (old heap).has_issued(other) }

  claim every other: Block { heap.has_expired(other) == (old heap).has_expired(other) }

  heap.bytes(block).copy_from(contents)
}

pub type Step =
  | allocate(Size, links: Size)
  | free(Block)
  | prune(Block)
  | write(Block, List<u8>)
  | sync
  | trim

// A block that has been freed is never read or freed again, whatever takes its cell or its page.
pub fn free_and_carry_on(edit heap: Heap, block: Block, steps: [Step]) {
  proved require heap.is_live(block), block.owner() == heap.number

  claim succeeds and not heap.is_live(block)

  heap.free(block)
  for step in steps {
    invariant heap.has_expired(block)

    take_step(edit heap, step) catch _ {}
  }
}

// Where nothing is pruned, a block keeps its contents until its own heap frees it or receives it
// from another.
pub fn leave_alone(edit heap: Heap, block: Block, steps: [Step]) {
  proved require heap.is_live(block)
  proved require every step in steps { not step.names(block) and step is not :prune(_) }

  claim heap.keeps(block, old heap) or was_received(block) or has_received_prune()

  for step in steps {
    invariant heap.has_issued(block)
    invariant heap.keeps(block, old heap) or was_received(block) or has_received_prune()

    take_step(edit heap, step) catch _ {}
  }
}

// A prune frees no other block: no call changes one that it isn't given, and that no root leads to.
pub fn spare_the_unreached(edit heap: Heap, block: Block, step: Step) {
  proved require heap.is_live(block), not step.names(block)
  proved require if step is :prune(root) { not heap.reaches(root, block) }

  claim heap.keeps(block, old heap) or was_received(block) or was_reached(block, old heap)

  take_step(edit heap, step)
}

fn take_step(edit heap: Heap, step: Step) {
  claim every block: Block {
    if (old heap).has_expired(block) { heap.has_expired(block) }
  }

  match step {
    :allocate(size, links) => _ = heap.allocate(size, links)
    :free(block) => heap.free(block)
    :prune(root) => heap.prune(root)
    :write(block, contents) => overwrite(edit heap, block, contents)
    :sync => heap.sync()
    :trim => heap.trim()
  }
}

spec fn Step.names(self, block: Block) -> Bool {
  match self {
    :free(named) | :write(named, _) => named.is_same(block)
    else => false
  }
}

spec fn was_received(block: Block) -> Bool {
  any Inboxes.receive returned batches {
    batches.any(batch => batch.any(sent => sent.block.is_same(block)))
  }
}

spec fn has_received_prune() -> Bool {
  any Inboxes.receive returned batches {
    batches.any(batch => batch.any(sent => sent.kind != :free))
  }
}

spec fn was_reached(block: Block, heap: Heap) -> Bool {
  any Inboxes.receive returned batches {
    batches.any(batch => batch.any(sent => sent.kind != :free and heap.reaches(sent.block, block)))
  }
}
