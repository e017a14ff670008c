// The rules of Connect Four, on bitboards.

pub type Column = u8 where it < 7

const rows = 6

// Each column takes seven bits, from the bottom up. The top one stays clear, so that a run of
// stones can't carry on into the next column.
const column_bits = 7
const all_cells: u64 = 0xfdfb_f7ef_dfbf

// The shifts to the next cell up, across and along each diagonal.
const directions = [1, column_bits, column_bits - 1, column_bits + 1]

// The middle columns are usually the best, so a search tries them first.
const middle_first: [Column; 7] = [3, 2, 4, 1, 5, 0, 6]

// Any score beyond this is a forced win.
pub const win_score = 1000

// `mine` has the stones of the player whose turn it is.
pub type Board { mine: u64 = 0, theirs: u64 = 0 }

pub fn Board.new() -> Board { Board {} }

pub fn Board.stones(self) -> Int { (@mine | @theirs).count_ones() }

// Whether the last move made four in a row.
pub fn Board.is_won(self) -> Bool {
  directions.any(step => {
    pairs = @theirs & (@theirs >> step)
    (pairs & (pairs >> (2 * step))) != 0
  })
}

pub fn Board.is_over(self) -> Bool { @is_won() or (@mine | @theirs) == all_cells }

pub fn Board.has_room(self, column: Column) -> Bool {
  ((@mine | @theirs) & cell(column, rows - 1)) == 0
}

pub fn Board.moves(self) -> List<Column> { middle_first.filter(column => @has_room(column)) }

pub fn Board.after(self, column: Column) -> Board {
  require @has_room(column)

  height = ((@mine | @theirs) & column_cells(column)).count_ones()
  Board { mine: @theirs, theirs: @mine | cell(column, height) }
}

// Judges the position for the player whose turn it is. A later loss is better than an earlier one.
pub fn Board.score(self) -> Int {
  if @is_won() { return @stones() - 2 * win_score }
  if @is_over() { return 0 }
  empty = all_cells & ~(@mine | @theirs)
  promise(@mine, empty) - promise(@theirs, empty)
}

// Rewards stones near the middle, and empty cells that would complete a row or a diagonal.
fn promise(stones: u64, empty: u64) -> Int {
  var threats: u64 = 0
  for step in directions[1..] {
    before = (stones <<% step) & (stones <<% (2 * step))
    beyond = (stones >> step) & (stones >> (2 * step))
    threats |= before & ((stones <<% (3 * step)) | (stones >> step))
    threats |= beyond & ((stones >> (3 * step)) | (stones <<% step))
  }

  middle = column_cells(2) | column_cells(3) | column_cells(4)
  8 * (threats & empty).count_ones()
    + 2 * (stones & column_cells(3)).count_ones()
    + (stones & middle).count_ones()
}

fn cell(column: Column, row: Int) -> u64 { u64(1) << (column_bits * Int(column) + row) }

fn column_cells(column: Column) -> u64 { u64(0x3f) << (column_bits * Int(column)) }

// X moves first.
pub Board is Shown {
  fn text(self) -> Text {
    (x, o) = if @stones() % 2 == 0 { (@mine, @theirs) } else { (@theirs, @mine) }
    var picture = ""
    for row in reverse 0..rows {
      for column in 0..7 {
        at = cell(u8(column), row)
        picture.add(if (x & at) != 0 { " X" } else if (o & at) != 0 { " O" } else { " ." })
      }

      picture.add("\n")
    }

    picture + " 1 2 3 4 5 6 7"
  }
}
