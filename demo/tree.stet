// One worker's alpha-beta search, which keeps its tree in the worker's heap.
//
// A node is a block. Its first byte says which of the position's moves was best last time, and then
// comes a link to a child for each move. Each round of deepening tries the best moves first.
import coppice { Block, Heap, handle_size }
import ./board { Board, Column }

// Only the heap that grew a subtree can follow its links, so `nodes` lists them all for whoever
// prunes it. A game that's over has no root.
pub data Subtree { score: Int, root: Block?, nodes: List<Block> }

const unbounded = 10 * board.win_score

// Searches a position, and scores it for the player whose turn it is.
pub fn grow(edit heap: Heap, position: Board, depth: Size) -> Subtree {
  var nodes = List<Block>(), root: Block? = none, score = position.score()
  for round in 1..=depth {
    (score, root) = explore(edit heap, edit nodes, root, position, round, -unbounded, unbounded)
  }

  Subtree { score, root, nodes }
}

// Any heap can do this, whichever one grew the subtree.
pub fn Subtree.prune(self, edit heap: Heap) {
  for node in @nodes { heap.free(node) }
}

// Returns the moves that the search expects. The heap has to be the one that grew the subtree.
pub fn Subtree.best_line(self, heap: Heap, start: Board) -> List<Column> {
  var line = List<Column>(), position = start, next = @root
  while next is some(node) {
    bytes = heap.bytes(node)
    column = position.moves()[bytes[0]]
    line.push(column)
    position = position.after(column)
    next = Block.load(bytes, link_at(Int(bytes[0])))
  }

  line
}

// Returns the position's score and its node, which is `known` if an earlier round made one.
// allow(may-not-terminate): each call adds a stone, and the board holds 42.
fn explore(
  edit heap: Heap,
  edit nodes: List<Block>,
  known: Block?,
  position: Board,
  depth: Int,
  alpha: Int,
  beta: Int,
) -> (Int, Block?) {
  if depth == 0 or position.is_over() { return (position.score(), none) }

  moves = position.moves()
  node = known else heap.allocate(link_at(moves.size))
  if known is none { nodes.push(node) }

  favorite = Int(heap.bytes(node)[0])
  var best = -unbounded
  for turn in 0..moves.size {
    move = if turn == 0 { favorite } else if turn <= favorite { turn - 1 } else { turn }
    link = Block.load(heap.bytes(node), link_at(move))
    next = position.after(moves[move])
    (reply, child) = explore(edit heap, edit nodes, link, next, depth - 1, -beta, -max(alpha, best))
    if child is some(grown) { grown.store(edit heap.bytes(node), link_at(move)) }

    if -reply > best {
      best = -reply
      heap.bytes(node)[0] = u8(move)
    }

    if best >= beta { break }
  }

  (best, node)
}

fn link_at(move: Size) -> Size { 1 + move * handle_size }
