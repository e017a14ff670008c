// A heap's limit on spares, which are the empty pages that it keeps for any class to use.

internal const least = 2
const most = 32

// A limit has room for this many refills, so that a heap that has just fetched or returned pages
// can both allocate and free for a while before it visits the store again.
const refills_per_limit = 2

internal type SpareLimit = Int where least <= it <= most and it % refills_per_limit == 0

// Returns the highest limit that fits in this many pages, or else the least.
internal fn fitting(pages: Int) -> SpareLimit {
  pages.clamp(least, most) / refills_per_limit * refills_per_limit
}

// Returns how many pages a heap fetches at a time, and keeps when it returns the rest.
internal fn refill(limit: SpareLimit) -> Size {
  claim 2 * result == limit

  limit / refills_per_limit
}
