// Solves a puzzle the way a person would, by one sure step after another. It always uses the
// simplest reason that tells it something, so the hardest one that it used is the puzzle's grade.
// Every step holds for every answer, so a puzzle that's solved here has no other.
import ./grid { Square, Squares, area, is_closed, is_joined, is_subset }
import ./puzzle { Mold, Puzzle }

part proofs/solver

pub type Grade = easy | medium | hard

// In the order that they're tried.
pub table Reason    | grade: Grade {
  strikes_buffalo   | :easy
  only_taker        | :easy
  just_enough       | :easy
  too_far           | :easy
  one_way           | :easy
  strikes_waiting   | :easy
  in_the_way        | :easy
  bottleneck        | :medium
  behind_later_clay | :medium
  few_shapes        | :hard
}

// What a walkthrough's opening takes for granted, and so has no sentences for.
pub const granted: List<Reason> = [:strikes_buffalo, :too_far]

// The most shapes of one piece that a person is asked to compare.
pub const max_shapes = 4

// What a piece is found to take, and what it's found to be unable to have.
data Finding { takes: Squares = Squares(), loses: Squares = Squares() }

spec fn Finding.is_true_of(self, piece: Squares) -> Bool {
  is_subset(@takes, piece) and not piece.meets(@loses)
}

pub data Step { reason: Reason, turn: Int, takes: Squares, loses: Squares }

pub spec fn Step.is_true_of(self, answer: Mold) -> Bool {
  0 <= @turn < answer.pieces.size
    and is_subset(@takes, answer.pieces[@turn])
    and not answer.pieces[@turn].meets(@loses)
}

// What's known so far. For each piece, `held` has the squares that it's sure to have, and
// `possible` has those and the ones that it still might.
pub data Sheet { held: List<Squares>, possible: List<Squares> }

// Whether all that's on the sheet is true of this answer.
pub spec fn Sheet.admits(self, answer: Mold) -> Bool {
  @held.size == answer.pieces.size
    and @possible.size == answer.pieces.size
    and every turn, piece in answer.pieces {
      @held[turn].has(answer.puzzle.thumbprints[turn].square)
        and is_subset(@held[turn], piece)
        and is_subset(piece, @possible[turn])
        and is_subset(@possible[turn], answer.puzzle.clay)
    }
}

// How far reasoning got, and how it got there.
pub data Working { sheet: Sheet, steps: List<Step> }

pub spec fn Working.is_true_of(self, answer: Mold) -> Bool {
  @sheet.admits(answer) and every step in @steps { step.is_true_of(answer) }
}

// Each piece starts with its thumbprint, and with the squares that are marked for it.
pub fn Sheet.marked(puzzle: Puzzle, marked: [Squares]) -> Sheet {
  claim every answer: Mold {
    if answer.puzzle == puzzle and are_right(marked, answer) { result.admits(answer) }
  } by {
    pieces_share_clay(answer)
  }

  held = List.filled_by(puzzle.thumbprints.size, turn => {
    marked[turn].plus(Squares.of([puzzle.thumbprints[turn].square]))
  })

  unmarked = puzzle.clay.minus(grid.union(held))
  Sheet { held, possible: held.map(own => own.plus(unmarked)) }
}

// Whether each piece has all the squares that are marked for it.
pub spec fn are_right(marked: [Squares], answer: Mold) -> Bool {
  marked.size == answer.pieces.size
    and every turn, piece in answer.pieces { is_subset(marked[turn], piece) }
}

fn Sheet.new(puzzle: Puzzle) -> Sheet {
  claim every answer: Mold {
    if answer.puzzle == puzzle { result.admits(answer) }
  }

  Sheet.marked(puzzle, List.filled(puzzle.thumbprints.size, Squares()))
}

pub fn Sheet.apply(edit self, step: Step) {
  claim every answer: Mold {
    if (old self).admits(answer) and step.is_true_of(answer) { @admits(answer) }
  } by {
    pieces_share_clay(answer)
  }

  for turn, edit possible in @possible {
    possible = possible.minus(if turn == step.turn { step.loses } else { step.takes })
  }

  @held[step.turn] = @held[step.turn].plus(step.takes)
}

// The squares that the piece might have, but isn't sure to.
fn Sheet.open(self, turn: Int) -> Squares { @possible[turn].minus(@held[turn]) }

// Whether every piece is sure of all the squares that it might have.
pub spec fn Sheet.is_settled(self) -> Bool {
  @held.size <= @possible.size and every turn, held in @held { is_subset(@possible[turn], held) }
}

// How many pairs of a piece and a square are still undecided.
pub fn Sheet.doubts(self) -> Int {
  claim result >= 0
  claim (result == 0) == @is_settled()

  var count = 0
  for turn in 0..@held.size {
    invariant count >= 0 and turn <= @possible.size
    invariant (count == 0) == every done in 0..turn { is_subset(@possible[done], @held[done]) }

    count += @open(turn).size()
    proof grid.area_of_empty(@open(turn))
  }

  count
}

// One piece, as far as it's known. `root` is its thumbprint's square.
data PartialPiece { root: Squares, size: Int, held: Squares, possible: Squares }

// Whether the piece could turn out to be this one.
spec fn PartialPiece.admits(self, piece: Squares) -> Bool {
  is_subset(@root, @held)
    and is_subset(@held, piece)
    and is_subset(piece, @possible)
    and area(piece) == @size
    and any root: Square { @root.has(root) and is_joined(piece, root) }
}

fn Sheet.partial_piece(self, puzzle: Puzzle, turn: Int) -> PartialPiece {
  claim every answer: Mold {
    if answer.puzzle == puzzle and @admits(answer) { result.admits(answer.pieces[turn]) }
  }

  thumbprint = puzzle.thumbprints[turn]
  root = Squares.of([thumbprint.square])
  PartialPiece { root, size: thumbprint.size, held: @held[turn], possible: @possible[turn] }
}

// The squares that it can get to from its thumbprint, with the squares that it has left to spend.
fn PartialPiece.reach(self) -> Squares {
  claim every piece: Squares {
    if @admits(piece) { is_subset(piece, result) }
  }

  claim every square: Square {
    if result.has(square) {
      @root.has(square) or @held.has(square) or @possible.has(square)
    }
  }

  var reached = @root.flood(@held)
  prove every piece: Squares {
    if @admits(piece) { area(@unreached(piece, reached)) <= @size - area(@held) }
  } by {
    grid.area_of_rest(@held, piece)
    grid.area_of_part(@unreached(piece, reached), piece.minus(@held))
  }

  for spent in @held.size()..@size {
    invariant is_subset(@root, reached) and is_closed(reached, @held)

    // No more of the piece is out of reach than there are squares left to spend.
    invariant every piece: Squares {
      if @admits(piece) { area(@unreached(piece, reached)) <= @size - spent }
    }

    spec before = reached
    reached = reached.plus(reached.border().within(@possible)).flood(@held)
    prove every piece: Squares {
      if @admits(piece) { area(@unreached(piece, reached)) < @size - spent }
    } by {
      spreading_gains_a_square(self, piece, before, reached)
    }
  }

  prove every piece: Squares {
    if @admits(piece) { is_subset(piece, reached) }
  } by {
    grid.area_of_empty(@unreached(piece, reached))
    prove is_closed(reached, piece)
    piece_is_trapped(self, piece, reached)
  }

  reached
}

// The squares that it could grow into next, from the part that's joined to its thumbprint.
fn PartialPiece.exits(self) -> Squares { @root.flood(@held).border().within(@possible) }

// Whether there seems to be room for the whole piece.
fn PartialPiece.has_room(self) -> Bool {
  claim every piece: Squares {
    if @admits(piece) { result }
  } by {
    grid.area_of_part(piece, @reach())
  }

  reach = @reach()
  reach.size() >= @size and reach.covers(@held)
}

fn PartialPiece.without(self, squares: Squares) -> PartialPiece {
  claim every piece: Squares {
    if @admits(piece) and not piece.meets(squares) { result.admits(piece) }
  }

  PartialPiece { ..self, possible: @possible.minus(squares) }
}

// The squares without which it would have no room.
fn PartialPiece.bottlenecks(self) -> Squares {
  claim every piece: Squares {
    if @admits(piece) { is_subset(result, piece) }
  }

  var needed = Squares()
  for square in @possible.minus(@held).list() {
    invariant every piece: Squares {
      if @admits(piece) { is_subset(needed, piece) }
    }

    if not @without(Squares.of([square])).has_room() { needed.add(square) }
  }

  needed
}

// Adds each shape that the piece could be, but stops once there are more than `max_shapes`.
fn PartialPiece.list_shapes(self, edit shapes: List<Squares>) {
  claim shapes.size >= (old shapes).size
  claim every shape: Squares {
    if (old shapes).has(shape) { shapes.has(shape) }
  }

  claim every piece: Squares {
    if @admits(piece) and shapes.size <= max_shapes { shapes.has(piece) }
  }

  if shapes.size > max_shapes or not @has_room() { return }
  if @held.size() == @size {
    prove every piece: Squares {
      if @admits(piece) { piece == @held }
    } by {
      grid.area_of_part(@held, piece)
    }

    shapes.push(@held)
    return
  }

  exit = Squares.of(@exits().list()[..1])
  PartialPiece { ..self, held: @held.plus(exit) }.list_shapes(edit shapes)
  @without(exit).list_shapes(edit shapes)
}

pub type Verdict =
  | fits
  | no_room(turn: Int)  // the earliest piece that's left without room
  | strands(Squares)    // all the clay that no piece could get

// Whether giving a piece this shape leaves room for every other piece, and a taker for every
// square. It looks no further than that, since following a shape up would be guessing.
fn judge(puzzle: Puzzle, sheet: Sheet, turn: Int, shape: Squares) -> Verdict {
  claim every answer: Mold {
    if answer.puzzle == puzzle and sheet.admits(answer) and answer.pieces[turn] == shape {
      result is :fits
    }
  } by {
    pieces_share_clay(answer)
  }

  swept = shape.path(puzzle.thumbprints[turn].direction)
  var covered = shape
  for other, thumbprint in puzzle.thumbprints {
    invariant is_subset(shape, covered)
    invariant every answer: Mold {
      if answer.puzzle == puzzle and sheet.admits(answer) and answer.pieces[turn] == shape {
        is_subset(covered, puzzle.clay)
          and every done in 0..other { is_subset(answer.pieces[done], covered) }
      }
    }

    if other == turn { continue }
    barred = shape.plus(if other > turn { swept } else { shape.shadow(thumbprint.direction) })
    piece = sheet.partial_piece(puzzle, other).without(barred)
    prove every answer: Mold {
      if answer.puzzle == puzzle and sheet.admits(answer) and answer.pieces[turn] == shape {
        not answer.pieces[other].meets(barred) and piece.admits(answer.pieces[other])
      }
    } by {
      pieces_keep_clear(answer, turn, other)
    }

    if barred.meets(piece.held) or not piece.has_room() { return :no_room(other) }
    prove is_subset(piece.possible, sheet.possible[other])
    prove every answer: Mold {
      if answer.puzzle == puzzle and sheet.admits(answer) {
        is_subset(piece.root, puzzle.clay)
          and is_subset(piece.held, puzzle.clay)
          and is_subset(piece.possible, puzzle.clay)
      }
    }

    covered = covered.plus(piece.reach())
  }

  proof grid.same_squares(covered, puzzle.clay)
  if covered == puzzle.clay { :fits } else { :strands(puzzle.clay.minus(covered)) }
}

pub data Shape { squares: Squares, verdict: Verdict }

// The shapes that a `few_shapes` step compares, in reading order.
pub fn Sheet.few_shapes(self, puzzle: Puzzle, turn: Int) -> List<Shape> {
  var shapes = List<Squares>()
  @partial_piece(puzzle, turn).list_shapes(edit shapes)
  shapes.sort_by(shape => shape.list().map(square => (square.y, square.x)))
  shapes.map(squares => Shape { squares, verdict: judge(puzzle, self, turn, squares) })
}

// If the piece has only a few shapes, finds what the workable ones agree on.
fn compare_shapes(puzzle: Puzzle, sheet: Sheet, turn: Int) -> Finding {
  claim every answer: Mold {
    if answer.puzzle == puzzle and sheet.admits(answer) { result.is_true_of(answer.pieces[turn]) }
  }

  piece = sheet.partial_piece(puzzle, turn)
  var shapes = List<Squares>()
  piece.list_shapes(edit shapes)
  if shapes.size > max_shapes { return Finding {} }

  shapes.retain(shape => judge(puzzle, sheet, turn, shape) is :fits)
  var shared = piece.possible
  for shape in shapes { shared = shared.within(shape) }
  Finding { takes: shared, loses: piece.possible.minus(grid.union(shapes)) }
}

fn find(puzzle: Puzzle, sheet: Sheet, reason: Reason, turn: Int) -> Finding {
  claim every answer: Mold {
    if answer.puzzle == puzzle and sheet.admits(answer) { result.is_true_of(answer.pieces[turn]) }
  } by {
    match reason {
      :only_taker => only_taker_gets_it(answer, sheet, turn)
      :just_enough => grid.area_of_part(answer.pieces[turn], sheet.possible[turn])
      :one_way => only_exit_is_taken(sheet.partial_piece(puzzle, turn), answer.pieces[turn])
      :strikes_waiting => held_clay_is_not_struck(answer, sheet, turn)
      :behind_later_clay => later_clay_is_not_struck(answer, sheet, turn)
      else => {}
    }
  }

  piece = sheet.partial_piece(puzzle, turn)
  direction = puzzle.thumbprints[turn].direction
  match reason {
    :strikes_buffalo => Finding { loses: puzzle.buffalo.shadow(direction) }
    :only_taker => {
      others = grid.union(sheet.possible[..turn]).plus(grid.union(sheet.possible[turn + 1..]))
      Finding { takes: piece.possible.minus(others) }
    }
    :just_enough => {
      if piece.possible.size() == piece.size {
        Finding { takes: piece.possible }
      } else {
        Finding {}
      }
    }
    :too_far => Finding { loses: piece.possible.minus(piece.reach()) }
    :one_way => {
      exits = piece.exits()
      if piece.held.size() < piece.size and exits.size() == 1 {
        Finding { takes: exits }
      } else {
        Finding {}
      }
    }
    :strikes_waiting => Finding { loses: grid.union(sheet.held[turn + 1..]).shadow(direction) }
    :in_the_way => {
      var swept = Squares()
      for earlier in 0..turn {
        invariant every answer: Mold {
          if answer.puzzle == puzzle and sheet.admits(answer) {
            not answer.pieces[turn].meets(swept)
          }
        }

        swept = swept.plus(sheet.held[earlier].path(puzzle.thumbprints[earlier].direction))
      }

      Finding { loses: swept }
    }
    :bottleneck => Finding { takes: piece.bottlenecks() }
    :behind_later_clay => {
      waiting = puzzle.clay.minus(grid.union(sheet.possible[..turn + 1]))
      Finding { loses: waiting.shadow(direction) }
    }
    :few_shapes => compare_shapes(puzzle, sheet, turn)
  }
}

pub fn next_step(puzzle: Puzzle, sheet: Sheet, limit: Grade) -> Step? {
  claim if result is some(step) { Int(step.reason.grade) <= Int(limit) }
  claim if result is some(step) {
    every answer: Mold {
      if answer.puzzle == puzzle and sheet.admits(answer) { step.is_true_of(answer) }
    }
  }

  for reason in Reason.all {
    if Int(reason.grade) > Int(limit) { break }
    for turn in 0..puzzle.thumbprints.size {
      open = sheet.open(turn)
      if open.is_empty() { continue }
      finding = find(puzzle, sheet, reason, turn)
      (takes, loses) = (finding.takes.within(open), finding.loses.within(open))
      if not takes.plus(loses).is_empty() { return Step { reason, turn, takes, loses } }
    }
  }

  none
}

// Crosses out all that's taken for granted. One round is enough, since no piece gets to a square by
// way of one that's out of its reach.
pub fn Sheet.take_for_granted(edit self, puzzle: Puzzle) {
  for reason in granted {
    for turn in 0..puzzle.thumbprints.size {
      loses = find(puzzle, self, reason, turn).loses.within(@open(turn))
      @apply(Step { reason, turn, takes: Squares(), loses })
    }
  }
}

// Whether all of the step follows from what's on the sheet, by the reason that it gives.
pub fn Step.follows_from(self, puzzle: Puzzle, sheet: Sheet) -> Bool {
  finding = find(puzzle, sheet, @reason, @turn)
  finding.takes.covers(@takes) and finding.loses.covers(@loses)
}

// Reasons as far as it can, using nothing harder than `limit`. The puzzle has to have an answer.
pub fn solve(puzzle: Puzzle, limit: Grade) -> Working {
  claim every step in result.steps { Int(step.reason.grade) <= Int(limit) }

  // No step is wrong. That each follows from its reason is only tested, in words.tests.
  claim every answer: Mold {
    if answer.puzzle == puzzle { result.is_true_of(answer) }
  }

  var sheet = Sheet(puzzle), steps = List<Step>()
  while next_step(puzzle, sheet, limit) is some(step) {
    // No answer is ever ruled out.
    invariant every answer: Mold {
      if answer.puzzle == puzzle { Working { sheet, steps }.is_true_of(answer) }
    }

    sheet.apply(step)
    steps.push(step)
  }

  Working { sheet, steps }
}

pub fn Working.is_solved(self) -> Bool { @sheet.doubts() == 0 }

// Once no doubt is left, the only answer that a sheet admits is the one that's written on it.
pub proof fn settled_sheet_is_the_answer(sheet: Sheet, answer: Mold) {
  require sheet.is_settled(), sheet.admits(answer)
  claim answer.pieces == sheet.held

  prove every turn, piece in answer.pieces { piece == sheet.held[turn] } by {
    grid.same_squares(piece, sheet.held[turn])
  }
}
