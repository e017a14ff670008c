fn played(columns: Str) -> Board {
  var board = Board.new()
  for digit in columns.bytes { board = board.after(digit - '1') }
  board
}

fn wins(columns: Str) -> Bool { played(columns).is_won() }

test wins {
  "1212121"     => true  // Up.
  "4455667"     => true  // Across.
  "12233434474" => true  // Along each diagonal.
  "76655454414" => true
  "121212"      => false
  "21217117151" => false  // The top of one column doesn't join the bottom of the next.
}

test "a full column isn't a move" { expect played("444444").moves() == [2, 4, 1, 5, 0, 6] }

test "a full board with no winner is a draw" {
  board = played("121212212121343434434343565656656565777777")
  expect board.is_over() and not board.is_won() and board.score() == 0
}

test "a board is drawn with its bottom row last" {
  expect "{played("443")}".lines()[4..] == [" . . . O . . .", " . . X X . . .", " 1 2 3 4 5 6 7"]
}
