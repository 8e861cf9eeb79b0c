// What a puzzle is, and what counts as its answer. A piece is known everywhere by its turn, which
// counts from 0: it's the piece's place in the list of thumbprints, and in an answer.
import ./grid { Direction, Square, Squares, area, is_joined, side, sweeps }

pub data Thumbprint { square: Square, size: Int, direction: Direction }

// `clay` has all the squares of the mold. The thumbprints are in the order that their pieces leave.
pub data Puzzle { buffalo: Squares, clay: Squares, thumbprints: List<Thumbprint> }

// The rules, as the puzzle page gives them.
pub spec fn keeps_rules(puzzle: Puzzle, pieces: [Squares]) -> Bool {
  pieces.size == puzzle.thumbprints.size
    and is_shared_out(puzzle.clay, pieces)
    and every turn, thumbprint in puzzle.thumbprints {
      matches(pieces[turn], thumbprint)
        and has_clear_path(puzzle.buffalo, pieces, turn, thumbprint.direction)
    }
}

// Whether the piece holds its thumbprint, is of that size, and doesn't fall into parts.
pub spec fn matches(piece: Squares, thumbprint: Thumbprint) -> Bool {
  piece.has(thumbprint.square)
    and area(piece) == thumbprint.size
    and is_joined(piece, thumbprint.square)
}

pub spec fn is_shared_out(clay: Squares, pieces: [Squares]) -> Bool {
  every square: Square { has_right_owners(clay, pieces, square) }
}

// A square of clay has to be in one piece, and any other square in none.
spec fn has_right_owners(clay: Squares, pieces: [Squares], square: Square) -> Bool {
  pieces.count(piece => piece.has(square)) == (if clay.has(square) { 1 } else { 0 })
}

// Whether neither the buffalo nor a later piece is in the path of the piece with this turn.
pub spec fn has_clear_path(
  buffalo: Squares,
  pieces: [Squares],
  turn: Int,
  direction: Direction,
) -> Bool {
  require 0 <= turn < pieces.size

  every square: Square {
    if sweeps(pieces[turn], direction, square) {
      not buffalo.has(square)
        and every later in turn + 1..pieces.size { not pieces[later].has(square) }
    }
  }
}

// A puzzle, with pieces that answer it.
pub type Mold { pub readonly puzzle: Puzzle, pub readonly pieces: List<Squares> }
  claim keeps_rules(@puzzle, @pieces)

// Whether the piece, once it has slid this far, shares a square with the obstacle.
spec fn strikes(piece: Squares, direction: Direction, distance: Size, obstacle: Squares) -> Bool {
  any y in 0..side {
    any x in 0..side {
      piece.has(Square { x, y })
        and obstacle.has(Square { x: x + direction.dx * distance, y: y + direction.dy * distance })
    }
  }
}

// However far a piece is pulled, it never breaks the buffalo.
pub proof fn buffalo_is_never_struck(mold: Mold, turn: Size, distance: Size) {
  require turn < mold.pieces.size and distance >= 1

  spec direction = mold.puzzle.thumbprints[turn].direction
  claim not strikes(mold.pieces[turn], direction, distance, mold.puzzle.buffalo)
}

// Nor does it strike a piece that's still waiting.
pub proof fn waiting_piece_is_never_struck(mold: Mold, turn: Size, later: Size, distance: Size) {
  require turn < later < mold.pieces.size and distance >= 1

  spec direction = mold.puzzle.thumbprints[turn].direction
  claim not strikes(mold.pieces[turn], direction, distance, mold.pieces[later])
}

// No clay is left on the buffalo, no square is in two pieces, and no piece has anything but clay.
pub proof fn every_square_has_one_piece(mold: Mold, square: Square) {
  claim mold.pieces.count(piece => piece.has(square))
    == (if mold.puzzle.clay.has(square) { 1 } else { 0 })
}

pub proof fn pieces_match_thumbprints(mold: Mold) {
  claim mold.pieces.size == mold.puzzle.thumbprints.size
  claim every turn, thumbprint in mold.puzzle.thumbprints {
    mold.pieces[turn].has(thumbprint.square) and mold.pieces[turn].size() == thumbprint.size
  }
}

// However a piece is divided in two, one part touches the other along the side of a square.
pub proof fn piece_is_joined_up(mold: Mold, turn: Size, part: Squares) {
  require turn < mold.pieces.size

  spec piece = mold.pieces[turn]
  claim if part.has(mold.puzzle.thumbprints[turn].square) and not part.covers(piece) {
    piece.within(part).border().meets(piece)
  }

  grid.closed_part_is_whole(piece, mold.puzzle.thumbprints[turn].square, piece.within(part))
}

pub fn Mold.of(puzzle: Puzzle, pieces: [Squares]) -> Mold? {
  claim (result is not none) == keeps_rules(puzzle, pieces)
  claim if result is some(mold) { mold.puzzle == puzzle and mold.pieces == pieces }

  if is_answer(puzzle, pieces) { Mold { puzzle, pieces } } else { none }
}

pub fn is_answer(puzzle: Puzzle, pieces: [Squares]) -> Bool {
  claim result == keeps_rules(puzzle, pieces)

  if pieces.size != puzzle.thumbprints.size { return false }
  for turn, thumbprint in puzzle.thumbprints {
    if not fits(pieces[turn], thumbprint) { return false }
    if not slides_out(puzzle.buffalo, pieces, turn, thumbprint.direction) { return false }
  }

  shares_out(puzzle.clay, pieces)
}

fn fits(piece: Squares, thumbprint: Thumbprint) -> Bool {
  claim result == matches(piece, thumbprint)

  if not piece.has(thumbprint.square) or piece.size() != thumbprint.size { return false }
  joined = Squares.of([thumbprint.square]).flood(piece)
  proof grid.closed_part_is_whole(piece, thumbprint.square, joined)
  proof grid.same_squares(joined, piece)
  joined == piece
}

fn shares_out(clay: Squares, pieces: [Squares]) -> Bool {
  claim result == is_shared_out(clay, pieces)

  for y in 0..side {
    for x in 0..side {
      invariant every done: Square {
        if done.y < y or (done.y == y and done.x < x) { has_right_owners(clay, pieces, done) }
      }

      square = Square { x, y }
      owners = pieces.count(piece => piece.has(square))
      if owners != (if clay.has(square) { 1 } else { 0 }) { return false }
    }
  }

  true
}

fn slides_out(buffalo: Squares, pieces: [Squares], turn: Size, direction: Direction) -> Bool {
  require turn < pieces.size
  claim result == has_clear_path(buffalo, pieces, turn, direction)

  waiting = pieces[turn + 1..]
  not pieces[turn].path(direction).meets(buffalo.plus(grid.union(waiting)))
}
