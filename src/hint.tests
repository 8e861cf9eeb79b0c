import ./samples

test "each square, marked for each piece, is called wrong just if the piece doesn't have it" {
  made = samples.all[each(0, 12)].made()
  nothing = List.filled(made.mold.pieces.size, Squares())
  for turn, piece in made.mold.pieces {
    for square in made.mold.puzzle.clay.list() {
      var marked = copy made.mold.pieces, wrong = nothing
      marked[turn].add(square)
      wrong[turn].add(square)
      expect reply(made, marked) == if piece.has(square) { :finished } else { :mistakes(wrong) }
    }
  }
}
