fn plain_find(row: [u16], from: Int, is_free: Bool) -> Int {
  from + (row[from..].find_where(tag => (tag == 0) == is_free) else row.size - from)
}

test "a search finds what a plain one does" (runs: List<(u8, u16?)>, pick: u16, after: u8) {
  row = runs.flat_map(((length, tag)) => List.filled(length, tag else 0))
  var memory = List<u8>()
  for tag in row { memory.put_le16(tag) }
  memory.grow_by(tag_size * lanes, after)

  from = Int(pick) % (row.size + 1)
  for is_free in [false, true] {
    expect Int(find(memory, u16(from), u16(row.size), is_free)) == plain_find(row, from, is_free)
  }
}
