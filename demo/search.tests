import coppice { Inboxes, Store }

with Store = coppice.new_store(4 << 20), Inboxes = coppice.new_inboxes(3)

// Tries every line, with no tree, pruning or threads.
fn plain_score(position: Board, depth: Int) -> Int {
  if depth == 0 or position.is_over() { return position.score() }
  position.moves().map(move => -plain_score(position.after(move), depth - 1)).max()
    else panic("a game that isn't over has a move")
}

// Plays those of the moves that are legal and don't end the game.
fn position_after(moves: [Column]) -> Board {
  var position = Board.new()
  for move in moves {
    if position.moves().has(move) and not position.after(move).is_over() {
      position = position.after(move)
    }
  }

  position
}

test "three workers find a plain search's score, and free every node" (moves: List<Column>) {
  start = position_after(moves)
  choice = choose(start, 2, 3)
  expect choice.score == plain_score(start, 4)
  expect Store.usage().pages_in_use == 0

  // The line that was read back from a finished worker's blocks leads to that score.
  var end = start
  for move in choice.line { end = end.after(move) }
  expect choice.score == if choice.line.size % 2 == 0 { end.score() } else { -end.score() }
}

test "it takes a win, and blocks one" {
  expect choose(position_after([0, 1, 0, 1, 0, 1]), 2, 3).line == [0]
  expect choose(position_after([0, 1, 0, 1, 0]), 2, 3).line[0] == 0
}

test "the choice doesn't depend on the order of the workers" {
  alone = choose(Board.new(), 1, 1)
  expect simulate(only: [], () => choose(Board.new(), 1, 3)) == alone
  expect Store.usage().pages_in_use == 0
}
