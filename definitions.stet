// The terms in which a heap's claims are written. None of this is ever run.
part of coppice

// What `bytes` returns, or none if it fails.
pub spec fn Heap.read(self, block: Block) -> [u8]? { @arena.read(block) }

pub spec fn Heap.is_live(self, block: Block) -> Bool { @read(block) is not none }

// How many links the block was allocated with, or none if it has been freed.
pub spec fn Heap.link_count(self, block: Block) -> Int? {
  @arena.link_count(block).map(count => Int(count))
}

// Whether the block is the root, or its links lead there through this heap's live blocks.
pub spec fn Heap.reaches(self, root: Block, block: Block) -> Bool { @arena.reaches(root, block) }

// Whether the handle has been given out, or else never will be.
pub spec fn Heap.has_issued(self, block: Block) -> Bool { @arena.has_issued(block) }

// Whether the handle has been given out, and its block isn't live.
pub spec fn Heap.has_expired(self, block: Block) -> Bool { @arena.has_expired(block) }

// Whether this is `earlier` with a new block of zeros, less what its batches have freed or pruned.
pub spec fn Heap.has_allocated(self, block: Block, size: Int, links: Int, earlier: Heap) -> Bool {
  block.size() == size
    and @link_count(block) == links
    and block.owner() == @number
    and @read(block) == repeated_byte(0, size)
    and @has_issued(block)
    and not earlier.has_issued(block)
    and every other: Block { other.is_same(block) or @has_settled(other, earlier) }
}

// Whether the block is as it was, with the same bytes and as many links, or is still missing.
pub spec fn Heap.keeps(self, block: Block, earlier: Heap) -> Bool {
  @arena.keeps(block, earlier.arena)
}

spec fn Heap.keeps_all(self, earlier: Heap) -> Bool {
  every block: Block { @keeps(block, earlier) }
}

// Whether this is `earlier`, less the blocks that the batches it has received free or prune.
pub spec fn Heap.has_synced(self, earlier: Heap) -> Bool {
  @arena.is_part_of(earlier.arena) and every block: Block { @has_settled(block, earlier) }
}

// Whether the block is as it should be once the batches that the call has received are reclaimed.
spec fn Heap.has_settled(self, block: Block, earlier: Heap) -> Bool {
  is_named = any Inboxes.receive returned batches {
    batches.any(batch => earlier.arena.frees(batch, block))
  }

  is_reached = any Inboxes.receive returned batches {
    batches.any(batch => earlier.arena.prunes(batch, block))
  }

  @arena.has_settled(block, is_named, is_reached, earlier.arena)
}

// Whether the frees and roots that were waiting, and this one, have each been sent or are waiting
// still.
spec fn Heap.has_passed_on(self, earlier: Heap, latest: Request?) -> Bool {
  @outgoing.size == earlier.outgoing.size
    and (every Inboxes.send(owner) returned _ { 0 <= owner < @outgoing.size })
    and every owner, outgoing in @outgoing {
      added = if latest is some(request) and request.block.owner() == owner {
        [request]
      } else {
        []
      }

      asked_of(owner) + asked(outgoing.batch) == asked(earlier.outgoing[owner].batch) + asked(added)
    }
}

spec fn Heap.is_elsewhere(self, link: Block) -> Bool { @arena.is_elsewhere(link, @outgoing.size) }

// Whether each link of the nodes that have gone has been posted, or names no live block any more.
// A node that was in a batch as a plain free is let off.
spec fn Heap.has_carried(self, earlier: Heap) -> Bool {
  every node: Block, link: Block {
    is_just_freed = any Inboxes.receive returned batches { arenas.just_frees(batches, node) }
    if earlier.arena.links_to(node, link) and not @is_live(node) and not is_just_freed {
      if @is_elsewhere(link) { @has_posted(link) } else { not @is_live(link) }
    }
  }
}

// The same, while the links out are still in the walk. That has the links that it began with, and
// no others but those that the batches' prunes lead to.
spec fn Heap.has_walked(self, walk: Walk, earlier: Heap, first_links: [Block]) -> Bool {
  (every node: Block, link: Block {
    is_just_freed = any Inboxes.receive returned batches { arenas.just_frees(batches, node) }
    if earlier.arena.links_to(node, link) and not @is_live(node) and not is_just_freed {
      if @is_elsewhere(link) { walk.onward.has(link) } else { not @is_live(link) }
    }
  })
    and (every link in first_links { walk.onward.has(link) })
    and every link in walk.onward {
      first_links.has(link)
        or any Inboxes.receive returned batches { earlier.arena.sends_on(batches, link) }
    }
}

spec fn Heap.has_lost_no_link(self, earlier: Heap) -> Bool {
  every link: Block { not earlier.owes(link) or @has_posted(link) }
}

// Whether it has posted the links that it owed and these, and no others.
spec fn Heap.has_relayed(self, found: [Block], earlier: Heap) -> Bool {
  every link: Block { @has_posted(link) == (found.has(link) or earlier.owes(link)) }
}

// Whether a call that began with this heap has to post the link, whatever else it finds.
spec fn Heap.owes(self, link: Block) -> Bool { @is_waiting(link) or came_back(link) }

// Whether the link has been sent to the heap that it names, or is in the batch for it.
spec fn Heap.has_posted(self, link: Block) -> Bool { was_sent(link) or @is_waiting(link) }

spec fn Heap.is_waiting(self, link: Block) -> Bool {
  @outgoing.get(link.owner()) is some(outgoing)
    and outgoing.batch.has(Request { block: link, kind: :link })
}

spec fn was_sent(link: Block) -> Bool {
  any Inboxes.send(owner, batch) returned _ {
    owner == link.owner() and batch.has(Request { block: link, kind: :link })
  }
}

spec fn came_back(link: Block) -> Bool {
  any Inboxes.collect returned portion { portion.remains.links.has(link) }
}

spec fn has_collected(but_for: [Int]) -> Bool {
  after Inboxes.send(owner) returned true { but_for.has(owner) or was_collected(owner) }
}

// Whether the list has gained each heap that the call's batches have left something in. It has lost
// none, and only a send has changed it.
spec fn has_listed(to_collect: [Int], earlier: [Int]) -> Bool {
  has_collected(but_for: to_collect)
    and (every owner in earlier { to_collect.has(owner) })
    and (to_collect == earlier or Inboxes.send called)
}

spec fn was_collected(owner: Int) -> Bool {
  any Inboxes.collect(number) returned portion { number == owner and portion.is_last }
}

spec fn weight_of(batch: [Request]) -> Int {
  batch.sum(request => base_weight + request.block.size())
}

spec fn Heap.has_few_spares(self) -> Bool { @arena.spare_count() <= @spare_limit }

spec fn Heap.has_no_full_batch(self) -> Bool {
  every outgoing in @outgoing { outgoing.weight < full_weight }
}

spec fn Heap.has_sent_all(self) -> Bool {
  every outgoing in @outgoing { outgoing.batch.is_empty() }
}

// Whether no free or root is waiting to be sent to this heap.
spec fn Heap.has_sent_asked(self, owner: Int) -> Bool {
  @outgoing.get(owner) is some(outgoing) and asked(outgoing.batch).is_empty()
}

spec fn Heap.has_added_only_links(self, earlier: Heap) -> Bool {
  every owner: Int { not earlier.has_sent_asked(owner) or @has_sent_asked(owner) }
}

// The frees and roots in a batch, which are what callers have asked for.
spec fn asked(batch: [Request]) -> [Request] { batch.filter(request => request.kind != :link) }

// The frees and roots that the call has sent to a heap, in order.
spec fn asked_of(owner: Int) -> [Request] {
  Inboxes.send.calls.flat_map(call => if call.args._number == owner {
    asked(call.args.batch)
  } else {
    []
  })
}

spec fn Heap.fills_batch(self, block: Block) -> Bool {
  @outgoing.get(block.owner()) is some(outgoing)
    and outgoing.weight + base_weight + block.size() >= full_weight
}

spec fn took_no_lock() -> Bool {
  not (Store.lend called
    or Store.take_back called
    or Store.usage called
    or Store.set_budget called
    or Store.open_account called
    or Store.grant_limit called
    or Store.borrowed_by called
    or Store.write_off called
    or Store.close_account called
    or Inboxes.release called
    or Inboxes.restart called
    or Inboxes.is_held_by called
    or Inboxes.abandon called
    or Inboxes.count called
    or Inboxes.is_open called
    or Inboxes.has_only_pages_from called
    or Inboxes.hold called
    or Inboxes.free_all called
    or Inboxes.open called
    or Inboxes.send called
    or Inboxes.collect called
    or Inboxes.receive called
    or Inboxes.waiting_count called
    or Inboxes.finish called)
}
