// What a puzzle is, and what counts as its answer. A piece is known everywhere by its turn, which
// counts from 0: it's the piece's place in the list of thumbprints, and in an answer.
import ./grid { Direction, Square, Squares, side }

pub data Thumbprint { square: Square, size: Int, direction: Direction }

// `clay` has all the squares of the mold. The thumbprints are in the order that their pieces leave.
pub data Puzzle { buffalo: Squares, clay: Squares, thumbprints: List<Thumbprint> }

// A puzzle, with pieces that answer it.
pub type Mold { pub readonly puzzle: Puzzle, pub readonly pieces: List<Squares> }
  claim is_answer(@puzzle, @pieces)

pub fn Mold.of(puzzle: Puzzle, pieces: [Squares]) -> Mold? {
  claim (result is not none) == is_answer(puzzle, pieces)
  claim if result is some(mold) { mold.puzzle == puzzle and mold.pieces == pieces }

  if is_answer(puzzle, pieces) { Mold { puzzle, pieces } } else { none }
}

pub fn is_answer(puzzle: Puzzle, pieces: [Squares]) -> Bool {
  if pieces.size != puzzle.thumbprints.size { return false }
  for turn, thumbprint in puzzle.thumbprints {
    if not fits(pieces[turn], thumbprint) { return false }
    if not slides_out(puzzle.buffalo, pieces, turn, thumbprint.direction) { return false }
  }

  shares_out(puzzle.clay, pieces)
}

// Whether the piece holds its thumbprint, is of that size, and doesn't fall into parts.
fn fits(piece: Squares, thumbprint: Thumbprint) -> Bool {
  piece.has(thumbprint.square)
    and piece.size() == thumbprint.size
    and Squares.of([thumbprint.square]).flood(piece) == piece
}

// Whether each square of clay is in one piece, and no other square is in any.
fn shares_out(clay: Squares, pieces: [Squares]) -> Bool {
  for y in 0..side {
    for x in 0..side {
      square = Square { x, y }
      owners = pieces.count(piece => piece.has(square))
      if owners != (if clay.has(square) { 1 } else { 0 }) { return false }
    }
  }

  true
}

fn slides_out(buffalo: Squares, pieces: [Squares], turn: Size, direction: Direction) -> Bool {
  require turn < pieces.size

  for y in 0..side {
    for x in 0..side {
      if not pieces[turn].has(Square { x, y }) { continue }
      for distance in 1..side {
        ahead = Square { x: x + direction.dx * distance, y: y + direction.dy * distance }
        if buffalo.has(ahead) or pieces[turn + 1..].any(later => later.has(ahead)) { return false }
      }
    }
  }

  true
}
