test "an era reads back, and leaves the tags and the other eras alone" (era: Era) {
  var memory = [u8(7); 21]
  set(edit memory, 3, 1, era)
  expect get(memory, 3, 1) == era
  expect memory[..11] == [u8(7); 11] and memory[16..] == [u8(7); 5]
}
