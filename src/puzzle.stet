// What a puzzle is, and what counts as its answer. A piece is known everywhere by its turn, which
// counts from 0: it's the piece's place in the list of thumbprints, and in an answer.
import ./grid { Direction, Square, Squares, side }

pub data Thumbprint { square: Square, size: Int, direction: Direction }

// `clay` has all the squares of the mold. The thumbprints are in the order that their pieces leave.
pub data Puzzle { buffalo: Squares, clay: Squares, thumbprints: List<Thumbprint> }

// A puzzle, with pieces that answer it.
pub type Mold { pub readonly puzzle: Puzzle, pub readonly pieces: List<Squares> }
  claim is_answer(@puzzle, @pieces)

// Whether the piece, once it has slid this far, shares a square with the obstacle.
spec fn strikes(piece: Squares, direction: Direction, distance: Size, obstacle: Squares) -> Bool {
  any y in 0..side {
    any x in 0..side {
      piece.has(Square { x, y })
        and obstacle.has(Square { x: x + direction.dx * distance, y: y + direction.dy * distance })
    }
  }
}

// However far a piece is pulled, it never breaks the buffalo.
pub proof fn buffalo_is_never_struck(mold: Mold, turn: Size, distance: Size) {
  require turn < mold.pieces.size and distance >= 1

  spec direction = mold.puzzle.thumbprints[turn].direction
  claim not strikes(mold.pieces[turn], direction, distance, mold.puzzle.buffalo)
}

// Nor does it strike a piece that's still waiting.
pub proof fn waiting_piece_is_never_struck(mold: Mold, turn: Size, later: Size, distance: Size) {
  require turn < later < mold.pieces.size and distance >= 1

  spec direction = mold.puzzle.thumbprints[turn].direction
  claim not strikes(mold.pieces[turn], direction, distance, mold.pieces[later])

  prove mold.pieces[turn + 1..][later - turn - 1] == mold.pieces[later]
  prove slides_out(mold.puzzle.buffalo, mold.pieces, turn, direction)
}

// No clay is left on the buffalo, no square is in two pieces, and no piece has anything but clay.
pub proof fn every_square_has_one_piece(mold: Mold, square: Square) {
  claim mold.pieces.count(piece => piece.has(square))
    == (if mold.puzzle.clay.has(square) { 1 } else { 0 })
}

pub proof fn pieces_match_thumbprints(mold: Mold) {
  claim mold.pieces.size == mold.puzzle.thumbprints.size
  claim every turn, thumbprint in mold.puzzle.thumbprints {
    mold.pieces[turn].has(thumbprint.square) and mold.pieces[turn].size() == thumbprint.size
  }
}

pub fn Mold.of(puzzle: Puzzle, pieces: [Squares]) -> Mold? {
  claim (result is not none) == is_answer(puzzle, pieces)
  claim if result is some(mold) { mold.puzzle == puzzle and mold.pieces == pieces }

  if is_answer(puzzle, pieces) { Mold { puzzle, pieces } } else { none }
}

pub fn is_answer(puzzle: Puzzle, pieces: [Squares]) -> Bool {
  if pieces.size != puzzle.thumbprints.size { return false }
  for turn, thumbprint in puzzle.thumbprints {
    if not fits(pieces[turn], thumbprint) { return false }
    if not slides_out(puzzle.buffalo, pieces, turn, thumbprint.direction) { return false }
  }

  shares_out(puzzle.clay, pieces)
}

// Whether the piece holds its thumbprint, is of that size, and doesn't fall into parts.
fn fits(piece: Squares, thumbprint: Thumbprint) -> Bool {
  piece.has(thumbprint.square)
    and piece.size() == thumbprint.size
    and Squares.of([thumbprint.square]).flood(piece) == piece
}

// Whether each square of clay is in one piece, and no other square is in any.
fn shares_out(clay: Squares, pieces: [Squares]) -> Bool {
  for y in 0..side {
    for x in 0..side {
      square = Square { x, y }
      owners = pieces.count(piece => piece.has(square))
      if owners != (if clay.has(square) { 1 } else { 0 }) { return false }
    }
  }

  true
}

fn slides_out(buffalo: Squares, pieces: [Squares], turn: Size, direction: Direction) -> Bool {
  require turn < pieces.size

  for y in 0..side {
    for x in 0..side {
      if not pieces[turn].has(Square { x, y }) { continue }
      for distance in 1..side {
        ahead = Square { x: x + direction.dx * distance, y: y + direction.dy * distance }
        if buffalo.has(ahead) or pieces[turn + 1..].any(later => later.has(ahead)) { return false }
      }
    }
  }

  true
}
