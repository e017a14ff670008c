// One worker's alpha-beta search, which keeps its tree in the worker's heap.
//
// A node is a block. It has a link to a child for each of the position's moves, and then a byte
// that says which was best last time. Each round of deepening tries the best moves first.
import coppice { Block, Heap, handle_size }
import ./board { Board, Column }

// A game that's over has no root.
pub data Subtree { score: Int, root: Block? }

const unbounded = 10 * board.win_score

// Searches a position, and scores it for the player whose turn it is.
pub fn grow(edit heap: Heap, position: Board, depth: Size) -> Subtree {
  var root: Block? = none, score = position.score()
  for round in 1..=depth {
    (score, root) = explore(edit heap, root, position, round, -unbounded, unbounded)
  }

  Subtree { score, root }
}

// Any heap can do this, whichever one grew the subtree.
pub fn Subtree.prune(self, edit heap: Heap) {
  if @root is some(root) { heap.prune(root) }
}

// Returns the moves that the search expects. The heap has to be the one that grew the subtree.
pub fn Subtree.best_line(self, heap: Heap, start: Board) -> List<Column> {
  var line = List<Column>(), position = start, next = @root
  while next is some(node) {
    bytes = heap.bytes(node)
    favorite = Int(bytes[favorite_at(node)])
    column = position.moves()[favorite]
    line.push(column)
    position = position.after(column)
    next = Block.load(bytes, link_at(favorite))
  }

  line
}

// Returns the position's score and its node, which is `known` if an earlier round made one.
// allow(may-not-terminate): each call adds a stone, and the board holds 42.
fn explore(
  edit heap: Heap,
  known: Block?,
  position: Board,
  depth: Int,
  alpha: Int,
  beta: Int,
) -> (Int, Block?) {
  if depth == 0 or position.is_over() { return (position.score(), none) }

  moves = position.moves()
  node = known else heap.allocate(link_at(moves.size) + 1, links: moves.size)
  favorite = Int(heap.bytes(node)[favorite_at(node)])
  var best = -unbounded
  for turn in 0..moves.size {
    move = if turn == 0 { favorite } else if turn <= favorite { turn - 1 } else { turn }
    link = Block.load(heap.bytes(node), link_at(move))
    next = position.after(moves[move])
    (reply, child) = explore(edit heap, link, next, depth - 1, -beta, -max(alpha, best))
    if child is some(grown) { grown.store(edit heap.bytes(node), link_at(move)) }

    if -reply > best {
      best = -reply
      heap.bytes(node)[favorite_at(node)] = u8(move)
    }

    if best >= beta { break }
  }

  (best, node)
}

fn link_at(move: Size) -> Size { move * handle_size }
fn favorite_at(node: Block) -> Size { node.size() - 1 }
