// Solves a puzzle the way a person would, by one sure step after another. It always uses the
// simplest reason that tells it something, so the hardest one that it used is the puzzle's grade.
// Every step holds for every answer, so a puzzle that's solved here has no other.
import ./grid { Squares }
import ./puzzle { Puzzle }

pub type Grade = easy | medium | hard

// In the order that they're tried.
pub table Reason    | grade: Grade {
  strikes_buffalo   | :easy
  only_taker        | :easy
  just_enough       | :easy
  too_far           | :easy
  one_way           | :easy
  strikes_waiting   | :easy
  in_the_way        | :easy
  bottleneck        | :medium
  behind_later_clay | :medium
  few_shapes        | :hard
}

// The most shapes of one piece that a person is asked to compare.
pub const max_shapes = 4

// What a piece is found to take, and what it's found to be unable to have.
data Finding { takes: Squares = Squares(), loses: Squares = Squares() }

pub data Step { reason: Reason, turn: Int, takes: Squares, loses: Squares }

// What's known so far. For each piece, `held` has the squares that it's sure to have, and
// `possible` has those and the ones that it still might.
pub data Sheet { held: List<Squares>, possible: List<Squares> }

// How far reasoning got, and how it got there.
pub data Working { sheet: Sheet, steps: List<Step> }

fn Sheet.new(puzzle: Puzzle) -> Sheet {
  held = puzzle.thumbprints.map(thumbprint => Squares.of([thumbprint.square]))
  unmarked = puzzle.clay.minus(grid.union(held))
  Sheet { held, possible: held.map(own => own.plus(unmarked)) }
}

fn Sheet.apply(edit self, step: Step) {
  for turn, edit possible in @possible {
    possible = possible.minus(if turn == step.turn { step.loses } else { step.takes })
  }

  @held[step.turn] = @held[step.turn].plus(step.takes)
}

// The squares that the piece might have, but isn't sure to.
fn Sheet.open(self, turn: Int) -> Squares { @possible[turn].minus(@held[turn]) }

// How many pairs of a piece and a square are still undecided.
pub fn Sheet.doubts(self) -> Int {
  var count = 0
  for turn in 0..@held.size { count += @open(turn).size() }
  count
}

// One piece, as far as it's known. `root` is its thumbprint's square.
data Outline { root: Squares, size: Int, held: Squares, possible: Squares }

fn Sheet.outline(self, puzzle: Puzzle, turn: Int) -> Outline {
  thumbprint = puzzle.thumbprints[turn]
  root = Squares.of([thumbprint.square])
  Outline { root, size: thumbprint.size, held: @held[turn], possible: @possible[turn] }
}

// The squares that it can get to from its thumbprint, with the squares that it has left to spend.
fn Outline.reach(self) -> Squares {
  var reached = @root.flood(@held)
  for _ in @held.size()..@size {
    reached = reached.plus(reached.border().within(@possible)).flood(@held)
  }

  reached
}

// The squares that it could grow into next, from the part that's joined to its thumbprint.
fn Outline.exits(self) -> Squares { @root.flood(@held).border().within(@possible) }

// Whether there seems to be room for the whole piece.
fn Outline.has_room(self) -> Bool {
  reach = @reach()
  reach.size() >= @size and reach.covers(@held)
}

fn Outline.without(self, squares: Squares) -> Outline {
  Outline { ..self, possible: @possible.minus(squares) }
}

// The squares without which it would have no room.
fn Outline.bottlenecks(self) -> Squares {
  open = @possible.minus(@held).list()
  Squares.of(open.filter(square => not @without(Squares.of([square])).has_room()))
}

// Adds each shape that the piece could be, but stops once there are more than `max_shapes`.
fn Outline.list_shapes(self, edit shapes: List<Squares>) {
  if shapes.size > max_shapes or not @has_room() { return }
  if @held.size() == @size {
    shapes.push(@held)
    return
  }

  exit = Squares.of(@exits().list()[..1])
  Outline { ..self, held: @held.plus(exit) }.list_shapes(edit shapes)
  @without(exit).list_shapes(edit shapes)
}

// Whether giving a piece this shape leaves room for every other piece, and a taker for every
// square. It looks no further than that, since following a shape up would be guessing.
fn leaves_room(puzzle: Puzzle, sheet: Sheet, turn: Int, shape: Squares) -> Bool {
  swept = shape.path(puzzle.thumbprints[turn].direction)
  var covered = shape
  for other, thumbprint in puzzle.thumbprints {
    if other == turn { continue }
    barred = shape.plus(if other > turn { swept } else { shape.shadow(thumbprint.direction) })
    piece = sheet.outline(puzzle, other).without(barred)
    if barred.meets(piece.held) or not piece.has_room() { return false }
    covered = covered.plus(piece.reach())
  }

  covered == puzzle.clay
}

// If the piece has only a few shapes, finds what the workable ones agree on.
fn compare_shapes(puzzle: Puzzle, sheet: Sheet, turn: Int) -> Finding {
  piece = sheet.outline(puzzle, turn)
  var shapes = List<Squares>()
  piece.list_shapes(edit shapes)
  if shapes.size > max_shapes { return Finding {} }

  shapes.retain(shape => leaves_room(puzzle, sheet, turn, shape))
  var shared = piece.possible
  for shape in shapes { shared = shared.within(shape) }
  Finding { takes: shared, loses: piece.possible.minus(grid.union(shapes)) }
}

fn find(puzzle: Puzzle, sheet: Sheet, reason: Reason, turn: Int) -> Finding {
  piece = sheet.outline(puzzle, turn)
  direction = puzzle.thumbprints[turn].direction
  match reason {
    :strikes_buffalo => Finding { loses: puzzle.buffalo.shadow(direction) }
    :only_taker => {
      others = grid.union(sheet.possible[..turn]).plus(grid.union(sheet.possible[turn + 1..]))
      Finding { takes: piece.possible.minus(others) }
    }
    :just_enough => {
      if piece.possible.size() == piece.size {
        Finding { takes: piece.possible }
      } else {
        Finding {}
      }
    }
    :too_far => Finding { loses: piece.possible.minus(piece.reach()) }
    :one_way => {
      exits = piece.exits()
      if piece.held.size() < piece.size and exits.size() == 1 {
        Finding { takes: exits }
      } else {
        Finding {}
      }
    }
    :strikes_waiting => Finding { loses: grid.union(sheet.held[turn + 1..]).shadow(direction) }
    :in_the_way => {
      var swept = Squares()
      for earlier in 0..turn {
        swept = swept.plus(sheet.held[earlier].path(puzzle.thumbprints[earlier].direction))
      }

      Finding { loses: swept }
    }
    :bottleneck => Finding { takes: piece.bottlenecks() }
    :behind_later_clay => {
      waiting = puzzle.clay.minus(grid.union(sheet.possible[..turn + 1]))
      Finding { loses: waiting.shadow(direction) }
    }
    :few_shapes => compare_shapes(puzzle, sheet, turn)
  }
}

fn next_step(puzzle: Puzzle, sheet: Sheet, limit: Grade) -> Step? {
  for reason in Reason.all {
    if Int(reason.grade) > Int(limit) { break }
    for turn in 0..puzzle.thumbprints.size {
      open = sheet.open(turn)
      if open.is_empty() { continue }
      finding = find(puzzle, sheet, reason, turn)
      (takes, loses) = (finding.takes.within(open), finding.loses.within(open))
      if not takes.plus(loses).is_empty() { return Step { reason, turn, takes, loses } }
    }
  }

  none
}

// Reasons as far as it can, using nothing harder than `limit`. The puzzle has to have an answer.
pub fn solve(puzzle: Puzzle, limit: Grade) -> Working {
  var sheet = Sheet(puzzle), steps = List<Step>()
  while next_step(puzzle, sheet, limit) is some(step) {
    sheet.apply(step)
    steps.push(step)
  }

  Working { sheet, steps }
}

pub fn Working.is_solved(self) -> Bool { @sheet.doubts() == 0 }
