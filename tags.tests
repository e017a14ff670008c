fn plain_next_free(row: [u16], from: Int) -> Int? {
  if row[from..].find(0) is some(distance) { from + distance } else { row.find(0) }
}

test "a search finds what a plain one does" (runs: List<(u8, u16?)>, pick: u16, after: u8) {
  drawn = runs.flat_map(((length, tag)) => List.filled(length, tag else 0))
  row = drawn.first_items(u16.max_value())  // A page's capacity is a u16.
  var memory = List<u8>()
  for tag in row { memory.put_le16(tag) }
  memory.grow_by(tag_size * lanes, after)

  from = Int(pick) % (row.size + 1)
  for count in 1..=min(lanes, row.size - from) {
    var plain: u64 = 0
    for k in 0..count { plain |= u64(row[from + k] == 0) << k }
    expect free_among(memory, from, count) == plain
  }

  if plain_next_free(row, from) is some(slot) {
    expect next_free(memory, from, u16(row.size)) == slot
  }
}
