// Solves a puzzle the way a person would, by one sure step after another. It always uses the
// simplest reason that tells it something, so the hardest one that it used is the puzzle's grade.
// Every step holds for every answer, so a puzzle that's solved here has no other.
import ./grid { Squares }
import ./puzzle { Puzzle }

pub type Grade = easy | medium | hard

// In the order that they're tried.
pub table Reason  | grade: Grade {
  strikes_buffalo | :easy
  only_taker      | :easy
  just_enough     | :easy
  too_far         | :easy
  one_way         | :easy
  strikes_waiting | :easy
  in_the_way      | :easy
}

// What a piece is found to take, and what it's found to be unable to have.
data Finding { takes: Squares = Squares(), loses: Squares = Squares() }

pub data Step { reason: Reason, turn: Int, takes: Squares, loses: Squares }

// What's known so far. For each piece, `held` has the squares that it's sure to have, and
// `possible` has those and the ones that it still might.
pub data Sheet { held: List<Squares>, possible: List<Squares> }

// How far reasoning got, and how it got there.
pub data Working { sheet: Sheet, steps: List<Step> }

fn Sheet.new(puzzle: Puzzle) -> Sheet {
  held = puzzle.thumbprints.map(thumbprint => Squares.of([thumbprint.square]))
  unmarked = puzzle.clay.minus(grid.union(held))
  Sheet { held, possible: held.map(own => own.plus(unmarked)) }
}

fn Sheet.apply(edit self, step: Step) {
  for turn, edit possible in @possible {
    possible = possible.minus(if turn == step.turn { step.loses } else { step.takes })
  }

  @held[step.turn] = @held[step.turn].plus(step.takes)
}

// The squares that the piece might have, but isn't sure to.
fn Sheet.open(self, turn: Int) -> Squares { @possible[turn].minus(@held[turn]) }

// How many pairs of a piece and a square are still undecided.
pub fn Sheet.doubts(self) -> Int {
  var count = 0
  for turn in 0..@held.size { count += @open(turn).size() }
  count
}

// One piece, as far as it's known. `root` is its thumbprint's square.
data Outline { root: Squares, size: Int, held: Squares, possible: Squares }

fn Sheet.outline(self, puzzle: Puzzle, turn: Int) -> Outline {
  thumbprint = puzzle.thumbprints[turn]
  root = Squares.of([thumbprint.square])
  Outline { root, size: thumbprint.size, held: @held[turn], possible: @possible[turn] }
}

// The squares that it can get to from its thumbprint, with the squares that it has left to spend.
fn Outline.reach(self) -> Squares {
  var reached = @root.flood(@held)
  for _ in @held.size()..@size {
    reached = reached.plus(reached.border().within(@possible)).flood(@held)
  }

  reached
}

// The squares that it could grow into next, from the part that's joined to its thumbprint.
fn Outline.exits(self) -> Squares { @root.flood(@held).border().within(@possible) }

fn find(puzzle: Puzzle, sheet: Sheet, reason: Reason, turn: Int) -> Finding {
  piece = sheet.outline(puzzle, turn)
  direction = puzzle.thumbprints[turn].direction
  match reason {
    :strikes_buffalo => Finding { loses: puzzle.buffalo.shadow(direction) }
    :only_taker => {
      others = grid.union(sheet.possible[..turn]).plus(grid.union(sheet.possible[turn + 1..]))
      Finding { takes: piece.possible.minus(others) }
    }
    :just_enough => {
      if piece.possible.size() == piece.size {
        Finding { takes: piece.possible }
      } else {
        Finding {}
      }
    }
    :too_far => Finding { loses: piece.possible.minus(piece.reach()) }
    :one_way => {
      exits = piece.exits()
      if piece.held.size() < piece.size and exits.size() == 1 {
        Finding { takes: exits }
      } else {
        Finding {}
      }
    }
    :strikes_waiting => Finding { loses: grid.union(sheet.held[turn + 1..]).shadow(direction) }
    :in_the_way => {
      var swept = Squares()
      for earlier in 0..turn {
        swept = swept.plus(sheet.held[earlier].path(puzzle.thumbprints[earlier].direction))
      }

      Finding { loses: swept }
    }
  }
}

fn next_step(puzzle: Puzzle, sheet: Sheet, limit: Grade) -> Step? {
  for reason in Reason.all {
    if Int(reason.grade) > Int(limit) { break }
    for turn in 0..puzzle.thumbprints.size {
      open = sheet.open(turn)
      if open.is_empty() { continue }
      finding = find(puzzle, sheet, reason, turn)
      (takes, loses) = (finding.takes.within(open), finding.loses.within(open))
      if not takes.plus(loses).is_empty() { return Step { reason, turn, takes, loses } }
    }
  }

  none
}

// Reasons as far as it can, using nothing harder than `limit`. The puzzle has to have an answer.
pub fn solve(puzzle: Puzzle, limit: Grade) -> Working {
  var sheet = Sheet(puzzle), steps = List<Step>()
  while next_step(puzzle, sheet, limit) is some(step) {
    sheet.apply(step)
    steps.push(step)
  }

  Working { sheet, steps }
}

pub fn Working.is_solved(self) -> Bool { @sheet.doubts() == 0 }
