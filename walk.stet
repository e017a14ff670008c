// The links that prunes have come across in one heap, and have yet to follow.
import ./block { Block, handle_size }

internal data Walk {
  owner: u8,
  heap_count: Int,
  // This is a stack, so for a tree it has only the siblings of the nodes on one path.
  pending: List<Block> = [],
  // The links into other heaps, which have to be sent on.
  onward: List<Block> = [],
}

// Adds a node's links, and skips those that can't be handles. The first ends up on top, since a
// tree that was grown depth first lies in that order.
internal inline fn Walk.add_links(edit self, links: [u8]) {
  for i in reverse 0..links.size / handle_size {
    link = Block.load(links, i * handle_size) else continue
    if @leads_away(link) { @onward.push(link) } else { @pending.push(link) }
  }
}

// A link to a heap that doesn't exist stays here, where it's found to be stale.
internal fn Walk.leads_away(self, link: Block) -> Bool {
  link.owner() != @owner and Int(link.owner()) < @heap_count
}
