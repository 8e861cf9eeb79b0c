// Checks a solver's marks against the answer.
import ./grid { Squares }
import ./maker { Made }

pub type Reply =
  | mistakes(List<Squares>)  // for each piece, the squares marked for it that it doesn't have
  | finished
  | right_so_far(to_go: Int)

// `marked` has the squares that are marked for each piece, in turn order.
pub fn reply(made: Made, marked: [Squares]) -> Reply {
  require marked.size == made.mold.pieces.size

  puzzle = made.mold.puzzle
  wrong = List.filled_by(marked.size, turn => marked[turn].minus(made.mold.pieces[turn]))
  if wrong.any(squares => not squares.is_empty()) { return :mistakes(wrong) }

  thumbprints = Squares.of(puzzle.thumbprints.map(print => print.square))
  unmarked = puzzle.clay.minus(grid.union(marked)).minus(thumbprints)
  if unmarked.is_empty() { return :finished }
  :right_so_far(unmarked.size())
}
