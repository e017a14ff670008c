// The package's rules, as laws about the real calls. This file is only here for its proofs.
import ./coppice { Block, Heap, Inboxes }

// `read`, in which the other claims are written, is what `bytes` really returns.
pub fn copy_bytes(heap: Heap, block: Block) -> List<u8> {
  claim succeeds == heap.is_live(block)
  claim if succeeds { result == heap.read(block) and block.owner() == heap.number }

  copy heap.bytes(block)
}

// No two live blocks overlap: whatever is written to one, each of the others reads as it did.
pub fn overwrite(edit heap: Heap, block: Block, contents: [u8]) {
  require contents.size == block.size()

  claim succeeds == (old heap).is_live(block)
  claim if succeeds { heap.read(block) == contents }
  claim every other: Block {
    other.is_same(block) or heap.read(other) == (old heap).read(other)
  }

  claim every other: Block { heap.is_live(other) == (old heap).is_live(other) }
  claim every other: Block { heap.has_issued(other) == (old heap).has_issued(other) }

  claim every other: Block { heap.has_expired(other) == (old heap).has_expired(other) }

  heap.bytes(block).copy_from(contents)
}

pub type Step = allocate(Size) | free(Block) | write(Block, List<u8>) | sync | trim

// A block that has been freed is never read or freed again, whatever takes its cell or its page.
pub fn free_and_carry_on(edit heap: Heap, block: Block, steps: [Step]) {
  proved require heap.is_live(block), block.owner() == heap.number

  claim succeeds and not heap.is_live(block)

  heap.free(block)
  for step in steps {
    invariant heap.has_expired(block)

    take_step(edit heap, step) catch _ {}
  }
}

// A block keeps its contents until its own heap frees it or receives it from another.
pub fn leave_alone(edit heap: Heap, block: Block, steps: [Step]) {
  proved require heap.is_live(block)
  proved require every step in steps { not step.names(block) }

  claim heap.read(block) == (old heap).read(block) or was_received(block)

  for step in steps {
    invariant heap.has_issued(block)
    invariant heap.read(block) == (old heap).read(block) or was_received(block)

    take_step(edit heap, step) catch _ {}
  }
}

fn take_step(edit heap: Heap, step: Step) {
  claim every block: Block {
    if (old heap).has_expired(block) { heap.has_expired(block) }
  }

  match step {
    :allocate(size) => _ = heap.allocate(size)
    :free(block) => heap.free(block)
    :write(block, contents) => overwrite(edit heap, block, contents)
    :sync => heap.sync()
    :trim => heap.trim()
  }
}

spec fn Step.names(self, block: Block) -> Bool {
  match self {
    :free(named) | :write(named, _) => named.is_same(block)
    else => false
  }
}

spec fn was_received(block: Block) -> Bool {
  any Inboxes.receive returned batches {
    batches.any(batch => batch.any(sent => sent.block.is_same(block)))
  }
}
