// The links that prunes have come across in one heap, and have yet to follow.
import ./block { Block, handle_size }

internal data Walk {
  owner: u8,
  heap_count: Int,
  // This is a stack, so for a tree it has only the siblings of the nodes on one path.
  pending: List<Block> = [],
  // The links into other heaps, which have to be sent on.
  onward: List<Block> = [],
}

// Adds a node's links, and skips those that can't be handles. The first ends up on top, since a
// tree that was grown depth first lies in that order.
internal inline fn Walk.add_links(edit self, links: [u8]) {
  claim @has_gained(links, 0, old self)

  for i in reverse 0..links.size / handle_size {
    // The links from `i` on have been added.
    invariant @has_gained(links, i, old self)

    link = Block.load(links, i * handle_size) else continue
    if @leads_away(link) { @onward.push(link) } else { @pending.push(link) }
  }
}

// A link to a heap that doesn't exist stays here, where it's found to be stale.
internal fn Walk.leads_away(self, link: Block) -> Bool {
  link.owner() != @owner and Int(link.owner()) < @heap_count
}

// Whether one of these links, from the one at `first` on, holds this handle.
internal spec fn holds_link(links: [u8], link: Block, first: Int) -> Bool {
  any i in first..links.size / handle_size { i >= 0 and Block.load(links, i * handle_size) == link }
}

spec fn Walk.has_gained(self, links: [u8], first: Int, earlier: Walk) -> Bool {
  every link: Block {
    is_new = holds_link(links, link, first)
    @pending.has(link) == (earlier.pending.has(link) or (is_new and not @leads_away(link)))
      and @onward.has(link) == (earlier.onward.has(link) or (is_new and @leads_away(link)))
  }
}
