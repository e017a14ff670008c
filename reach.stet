// Which of an arena's blocks a root leads to. This file is only here for the claims about prunes.
part of arena

// Whether the node is live, and one of its links holds this handle.
internal spec fn Arena.links_to(self, node: Block, link: Block) -> Bool {
  opaque

  @is_live(node)
    and @link_count(node) is some(count)
    and @read(node.cut_to_links(count)) is some(bytes)
    and walks.holds_link(bytes, link, first: 0)
}

// Whether following this many links from the root, through live blocks, can end at this handle.
spec fn Arena.leads_in(self, steps: Int, root: Block, end: Block) -> Bool {
  if steps <= 0 { return end == root }

  any node: Block { @leads_in(steps - 1, root, node) and @links_to(node, end) }
}

spec data Steps { count: Int }

internal spec fn Arena.leads_to(self, root: Block, end: Block) -> Bool {
  opaque

  any steps: Steps { @leads_in(steps.count, root, end) }
}

// Whether the root leads to a live handle for this block.
internal spec fn Arena.reaches(self, root: Block, block: Block) -> Bool {
  opaque

  any end: Block {
    @leads_to(root, end) and @is_live(end) and end.is_same(block)
  }
}

// Whether this is `earlier` less some blocks.
internal spec fn Arena.is_part_of(self, earlier: Arena) -> Bool {
  every block: Block { @keeps(block, earlier) or @lacks(block) }
}

proof fn steps_lead(arena: Arena, steps: Steps, root: Block, end: Block) {
  require arena.leads_in(steps.count, root, end)

  claim arena.leads_to(root, end)
}

proof fn root_leads_to_itself(arena: Arena, root: Block) {
  claim arena.leads_to(root, root)

  steps_lead(arena, Steps { count: 0 }, root, root)
}

proof fn links_lead_on(arena: Arena, root: Block, node: Block, link: Block) {
  about arena.leads_to(root, node), arena.links_to(node, link)
  claim if arena.leads_to(root, node) and arena.links_to(node, link) { arena.leads_to(root, link) }

  prove every steps: Steps {
    if arena.leads_in(steps.count, root, node) and arena.links_to(node, link) {
      arena.leads_to(root, link)
    }
  } by {
    steps_lead(arena, Steps { count: max(steps.count, 0) + 1 }, root, link)
  }
}

// Freeing blocks leaves the others' links alone.
proof fn links_stay(later: Arena, earlier: Arena) {
  require later.is_part_of(earlier)

  claim every node: Block, link: Block {
    later.links_to(node, link) == (later.is_live(node) and earlier.links_to(node, link))
  }
}

proof fn no_new_path(later: Arena, earlier: Arena, steps: Int, root: Block) {
  require later.is_part_of(earlier)

  decreases max(steps, 0)

  claim every end: Block {
    if later.leads_in(steps, root, end) { earlier.leads_in(steps, root, end) }
  }

  links_stay(later, earlier)
  if steps > 0 { no_new_path(later, earlier, steps - 1, root) }
}

// So a root leads nowhere that it didn't lead before.
internal proof fn reach_only_shrinks(later: Arena, earlier: Arena) {
  require later.is_part_of(earlier)

  claim every root: Block, end: Block {
    if later.leads_to(root, end) { earlier.leads_to(root, end) }
  }

  claim every root: Block, block: Block {
    if later.reaches(root, block) { earlier.reaches(root, block) }
  }

  prove every steps: Steps, root: Block, end: Block {
    if later.leads_in(steps.count, root, end) { earlier.leads_to(root, end) }
  } by {
    no_new_path(later, earlier, steps.count, root)
    steps_lead(earlier, steps, root, end)
  }
}
