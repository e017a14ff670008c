// Which of an arena's blocks a root leads to. This file is only here for the claims about prunes.
part of arena

// Whether the node is live, and one of its links holds this handle.
internal spec fn Arena.links_to(self, node: Block, link: Block) -> Bool {
  opaque

  @is_live(node)
    and @link_count(node) is some(count)
    and @read(node.cut_to_links(count)) is some(bytes)
    and walks.holds_link(bytes, link, first: 0)
}

// Whether following this many links from the root, through live blocks, can end at this handle.
spec fn Arena.leads_in(self, steps: Int, root: Block, end: Block) -> Bool {
  if steps <= 0 { return end == root }

  any node: Block { @leads_in(steps - 1, root, node) and @links_to(node, end) }
}

spec data Steps { count: Int }

internal spec fn Arena.leads_to(self, root: Block, end: Block) -> Bool {
  opaque

  any steps: Steps { @leads_in(steps.count, root, end) }
}

// Whether the root leads to a live handle for this block.
internal spec fn Arena.reaches(self, root: Block, block: Block) -> Bool {
  opaque

  any end: Block {
    @leads_to(root, end) and @is_live(end) and end.is_same(block)
  }
}

// Whether a link names another of the heaps.
internal spec fn Arena.is_elsewhere(self, link: Block, heap_count: Int) -> Bool {
  link.owner() != @owner() and link.owner() < heap_count
}

// Whether the walk has dealt with a link: it's to be sent on, or it names no live block any more.
spec fn Arena.is_done_with(self, link: Block, walk: Walk) -> Bool {
  if @is_elsewhere(link, walk.heap_count) { walk.onward.has(link) } else { not @is_live(link) }
}

// Whether the walk has dealt with, or has yet to follow, each link of the nodes that have gone.
spec fn Arena.has_followed(self, walk: Walk, earlier: Arena) -> Bool {
  every node: Block, link: Block {
    if earlier.links_to(node, link) and not @is_live(node) {
      @is_done_with(link, walk) or walk.pending.has(link)
    }
  }
}

// Whether the walk has dealt with each link of the nodes that have gone, unless a plain free named
// them, and has found no link out but those that the batches' prunes lead to.
internal spec fn Arena.has_carried(
  self,
  batches: [Batch],
  walk: Walk,
  earlier: Arena,
  start: Walk,
) -> Bool {
  (every node: Block, link: Block {
    if earlier.links_to(node, link) and not @is_live(node) {
      @is_done_with(link, walk) or just_frees(batches, node)
    }
  })
    and (every link in start.onward { walk.onward.has(link) })
    and every link in walk.onward { start.onward.has(link) or earlier.sends_on(batches, link) }
}

// Whether the batches have a plain free of this node, which follows none of its links.
internal spec fn just_frees(batches: [Batch], node: Block) -> Bool {
  batches.any(batch => batch.any(sent => sent.kind == :free and sent.block.is_same(node)))
}

// Whether one of the batches' prunes leads to this link.
internal spec fn Arena.sends_on(self, batches: [Batch], link: Block) -> Bool {
  batches.any(batch => batch.any(sent => sent.kind != :free and @leads_to(sent.block, link)))
}

// Whether this is `earlier` less some blocks.
internal spec fn Arena.is_part_of(self, earlier: Arena) -> Bool {
  every block: Block { @keeps(block, earlier) or @lacks(block) }
}

proof fn steps_lead(arena: Arena, steps: Steps, root: Block, end: Block) {
  require arena.leads_in(steps.count, root, end)

  claim arena.leads_to(root, end)
}

proof fn root_leads_to_itself(arena: Arena, root: Block) { claim arena.leads_to(root, root) }

proof fn links_lead_on(arena: Arena, root: Block, node: Block, link: Block) {
  about arena.leads_to(root, node), arena.links_to(node, link)
  claim if arena.leads_to(root, node) and arena.links_to(node, link) { arena.leads_to(root, link) }

  prove every steps: Steps {
    if arena.leads_in(steps.count, root, node) and arena.links_to(node, link) {
      arena.leads_to(root, link)
    }
  } by {
    steps_lead(arena, Steps { count: max(steps.count, 0) + 1 }, root, link)
  }
}

// Freeing blocks leaves the others' links alone.
internal proof fn links_stay(later: Arena, earlier: Arena) {
  require later.is_part_of(earlier)

  claim every node: Block, link: Block {
    later.links_to(node, link) == (later.is_live(node) and earlier.links_to(node, link))
  }
}

proof fn no_new_path(later: Arena, earlier: Arena, steps: Int, root: Block) {
  require later.is_part_of(earlier)

  decreases max(steps, 0)

  claim every end: Block {
    if later.leads_in(steps, root, end) { earlier.leads_in(steps, root, end) }
  }

  links_stay(later, earlier)
  if steps > 0 { no_new_path(later, earlier, steps - 1, root) }
}

// So a root leads nowhere that it didn't lead before.
internal proof fn reach_only_shrinks(later: Arena, earlier: Arena) {
  require later.is_part_of(earlier)

  claim every root: Block, end: Block {
    if later.leads_to(root, end) { earlier.leads_to(root, end) }
  }

  claim every root: Block, block: Block {
    if later.reaches(root, block) { earlier.reaches(root, block) }
  }

  prove every steps: Steps, root: Block, end: Block {
    if later.leads_in(steps.count, root, end) { earlier.leads_to(root, end) }
  } by {
    no_new_path(later, earlier, steps.count, root)
  }
}

proof fn no_path_is_left(later: Arena, earlier: Arena, walk: Walk, steps: Int, root: Block) {
  require later.has_followed(walk, earlier), walk.pending.is_empty()
  require later.owner() == earlier.owner(), later.is_done_with(root, walk)

  decreases max(steps, 0)

  claim every end: Block {
    if earlier.leads_in(steps, root, end) { later.is_done_with(end, walk) }
  }

  prove every node: Block, link: Block {
    if earlier.links_to(node, link) { node.owner() == earlier.owner() }
  }

  if steps > 0 { no_path_is_left(later, earlier, walk, steps - 1, root) }
}

// A walk that has followed each link of each node that it freed has missed nothing.
proof fn nothing_is_missed(later: Arena, earlier: Arena, walk: Walk, root: Block) {
  require later.has_followed(walk, earlier), walk.pending.is_empty(), later.is_part_of(earlier)
  require later.owner() == earlier.owner(), earlier.is_live(root), not later.is_live(root)

  claim every end: Block {
    if earlier.leads_to(root, end) { later.is_done_with(end, walk) }
  }

  claim every block: Block {
    if earlier.reaches(root, block) { later.lacks(block) }
  }

  prove every end: Block {
    if earlier.is_live(end) { end.owner() == earlier.owner() }
  }

  prove every steps: Steps, end: Block {
    if earlier.leads_in(steps.count, root, end) { later.is_done_with(end, walk) }
  } by {
    no_path_is_left(later, earlier, walk, steps.count, root)
  }
}
