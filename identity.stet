// Tells one store, or one set of inboxes, from any other in the program.
//
// A port call goes to the nearest `with`, which needn't be the one that a heap was opened under.
// Two allocators can be alike in every other way, and a package has no globals to count them with,
// so this is drawn at random.

const limit = 1 << 48

internal type Identity = Int where 0 <= it < limit

internal fn draw() -> Identity { Random.below(limit) }

// Returns the nth of a series that begins with this identity. Steps of the golden ratio keep its
// members far apart.
internal fn nth(first: Identity, n: Size) -> Identity {
  Int((u64(first) +% u64(n) *% 0x9e37_79b9_7f4b) % limit)
}
