// Why the solver's reasons hold for every answer.
part of solver

// A piece is joined to its thumbprint, so it lies within any part that it has no way out of.
proof fn piece_is_trapped(partial: PartialPiece, piece: Squares, part: Squares) {
  require partial.admits(piece), is_subset(partial.root, part)
  claim if is_closed(part, piece) { is_subset(piece, part) }
}

// The squares of the piece that are neither held nor reached yet.
spec fn PartialPiece.unreached(self, piece: Squares, reached: Squares) -> Squares {
  piece.minus(@held).minus(reached)
}

// Until the whole piece is reached, each round of spreading gets to a square that has to be spent.
proof fn spreading_gains_a_square(
  partial: PartialPiece,
  piece: Squares,
  before: Squares,
  after: Squares,
) {
  require partial.admits(piece), is_subset(partial.root, before), is_closed(before, partial.held)
  require is_subset(before, after), is_subset(before.border().within(partial.possible), after)
  claim area(partial.unreached(piece, after)) <= max(area(partial.unreached(piece, before)) - 1, 0)

  grid.area_of_part(partial.unreached(piece, after), partial.unreached(piece, before))
  if partial.unreached(piece, after) == partial.unreached(piece, before) {
    prove is_closed(before, piece)
    piece_is_trapped(partial, piece, before)
    grid.area_of_empty(partial.unreached(piece, after))
  }
}

pub proof fn pieces_share_clay(mold: Mold) {
  claim every turn, piece in mold.pieces {
    every other in 0..mold.pieces.size {
      if turn != other {
        every square: Square { not (piece.has(square) and mold.pieces[other].has(square)) }
      }
    }
  }

  claim every square: Square {
    mold.puzzle.clay.has(square)
      == any turn in 0..mold.pieces.size { mold.pieces[turn].has(square) }
  }
}

// Of two pieces, the later one isn't in the earlier one's path.
proof fn pieces_keep_clear(mold: Mold, turn: Int, other: Int) {
  require 0 <= turn < mold.pieces.size, 0 <= other < mold.pieces.size, turn != other

  spec piece = mold.pieces[turn]
  spec thumbprints = mold.puzzle.thumbprints
  claim not mold.pieces[other].meets(piece)
  claim if other > turn {
    not mold.pieces[other].meets(piece.path(thumbprints[turn].direction))
  }

  claim if other < turn {
    not mold.pieces[other].meets(piece.shadow(thumbprints[other].direction))
  }
}

proof fn only_taker_gets_it(answer: Mold, sheet: Sheet, turn: Int) {
  require sheet.admits(answer), 0 <= turn < answer.pieces.size

  spec others = grid.union(sheet.possible[..turn]).plus(grid.union(sheet.possible[turn + 1..]))
  claim is_subset(sheet.possible[turn].minus(others), answer.pieces[turn])

  pieces_share_clay(answer)
}

proof fn only_exit_is_taken(partial: PartialPiece, piece: Squares) {
  require partial.admits(piece)
  claim if area(partial.held) < partial.size and area(partial.exits()) == 1 {
    is_subset(partial.exits(), piece)
  }

  joined = partial.root.flood(partial.held)
  taken = partial.exits().within(piece)
  grid.area_of_part(taken, partial.exits())
  grid.area_of_empty(taken)
  if area(taken) == 0 {
    piece_is_trapped(partial, piece, joined)
    grid.area_of_part(piece, partial.held)
  }
}

proof fn held_clay_is_not_struck(answer: Mold, sheet: Sheet, turn: Int) {
  require sheet.admits(answer), 0 <= turn < answer.pieces.size

  spec waiting = grid.union(sheet.held[turn + 1..])
  claim not answer.pieces[turn].meets(waiting.shadow(answer.puzzle.thumbprints[turn].direction))
}

proof fn later_clay_is_not_struck(answer: Mold, sheet: Sheet, turn: Int) {
  require sheet.admits(answer), 0 <= turn < answer.pieces.size

  spec waiting = answer.puzzle.clay.minus(grid.union(sheet.possible[..turn + 1]))
  claim not answer.pieces[turn].meets(waiting.shadow(answer.puzzle.thumbprints[turn].direction))

  pieces_share_clay(answer)
}
