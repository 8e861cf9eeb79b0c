// Checks a solver's marks against the answer, and reasons from them to one more square.
import ./grid { Square, Squares }
import ./maker { Made }
import ./puzzle { Mold, Puzzle }
import ./solver { Grade, Shape, Sheet, Step, are_right }

// `last` gives a piece a new square. The steps that lead up to it only rule squares out.
data Chain { lead_up: List<Step>, last: Step }

// A step as it's shown. One that compares shapes has those that the piece has at that point.
pub data Line { step: Step, shapes: List<Shape> }

pub data Hint { lead_up: List<Line>, last: Line }

pub type Reply =
  | mistakes(List<Squares>)  // for each piece, the squares marked for it that it doesn't have
  | finished
  | right_so_far(to_go: Int, hint: Hint)

// Whether the step is true, and is no harder than the grade.
spec fn is_fair(step: Step, answer: Mold, grade: Grade) -> Bool {
  step.is_true_of(answer) and Int(step.reason.grade) <= Int(grade)
}

spec fn Chain.is_fair(self, answer: Mold, grade: Grade) -> Bool {
  is_fair(@last, answer, grade) and every step in @lead_up { is_fair(step, answer, grade) }
}

spec fn Hint.is_fair(self, answer: Mold, grade: Grade) -> Bool {
  is_fair(@last.step, answer, grade)
    and every line in @lead_up { is_fair(line.step, answer, grade) }
}

// Whether the step gives its piece some squares, none of which it has on the sheet.
spec fn gives_squares(step: Step, sheet: Sheet) -> Bool {
  0 <= step.turn < sheet.held.size
    and not step.takes.is_empty()
    and not step.takes.meets(sheet.held[step.turn])
}

// Reasons as `solver.solve` does, until a step gives a piece a square. Right marks only strengthen
// each reason, so reasoning that finishes a blank page can't get stuck here.
fn reason_to_a_square(puzzle: Puzzle, start: Sheet, grade: Grade) -> Chain {
  claim gives_squares(result.last, start)
  claim every answer: Mold {
    if answer.puzzle == puzzle and start.admits(answer) { result.is_fair(answer, grade) }
  }

  var sheet = start, lead_up = List<Step>()
  loop {
    invariant sheet.held == start.held
    invariant every answer: Mold {
      if answer.puzzle == puzzle and start.admits(answer) {
        sheet.admits(answer) and every step in lead_up { is_fair(step, answer, grade) }
      }
    }

    step = solver.next_step(puzzle, sheet, grade) else panic("the reasoning is stuck")
    if not step.takes.is_empty() { return Chain { lead_up, last: step } }
    sheet.apply(step)
    if not solver.granted.has(step.reason) { lead_up.push(step) }
  }
}

// Whether each step follows from the start, the steps before it and what's taken for granted.
fn Chain.holds_up(self, puzzle: Puzzle, start: Sheet) -> Bool {
  var sheet = start
  for step in @lead_up + [@last] {
    sheet.take_for_granted(puzzle)
    if not step.follows_from(puzzle, sheet) { return false }
    sheet.apply(step)
  }

  true
}

fn Chain.without(self, at: Int) -> Chain {
  Chain { ..self, lead_up: @lead_up[..at] + @lead_up[at + 1..] }
}

// The place of the latest step that the others can do without.
fn Chain.spare_step(self, puzzle: Puzzle, start: Sheet) -> Int? {
  for at in reverse 0..@lead_up.size {
    if @without(at).holds_up(puzzle, start) { return at }
  }

  none
}

// Drops steps until the rest can't do without any one of them.
fn Chain.trimmed(self, puzzle: Puzzle, start: Sheet) -> Chain {
  claim result.last == @last and every step in result.lead_up { @lead_up.has(step) }
  claim result.holds_up(puzzle, start)
  claim every at in 0..result.lead_up.size { not result.without(at).holds_up(puzzle, start) }

  if not @holds_up(puzzle, start) { panic("a step doesn't follow") }
  var chain = self
  while chain.spare_step(puzzle, start) is some(at) { chain = chain.without(at) }
  chain
}

// Writes the step on the sheet, and returns it with the shapes that it compared there.
fn show(puzzle: Puzzle, edit sheet: Sheet, step: Step) -> Line {
  sheet.take_for_granted(puzzle)
  shapes = if step.reason is :few_shapes { sheet.few_shapes(puzzle, step.turn) } else { [] }
  sheet.apply(step)
  Line { step, shapes }
}

// The sheet has to be right and unfinished, and `grade` has to be enough to solve the puzzle.
pub fn Hint.new(puzzle: Puzzle, start: Sheet, grade: Grade) -> Hint {
  claim gives_squares(result.last.step, start)
  claim every answer: Mold {
    if answer.puzzle == puzzle and start.admits(answer) { result.is_fair(answer, grade) }
  }

  chain = reason_to_a_square(puzzle, start, grade).trimmed(puzzle, start)

  // A step that was dropped may have ruled shapes out, so they're only listed now.
  var sheet = copy start, lead_up = List<Line>()
  for step in chain.lead_up { lead_up.push(show(puzzle, edit sheet, step)) }
  Hint { lead_up, last: show(puzzle, edit sheet, chain.last) }
}

// Each thumbprint counts as marked for its piece.
spec fn is_marked(puzzle: Puzzle, marked: [Squares], square: Square) -> Bool {
  (any squares in marked { squares.has(square) })
    or any print in puzzle.thumbprints { print.square == square }
}

// `marked` has the squares that are marked for each piece, in turn order.
pub fn reply(made: Made, marked: [Squares]) -> Reply {
  require marked.size == made.mold.pieces.size

  // A right mark is never called wrong, and a wrong one is never let through.
  claim (result is :mistakes(_)) == not are_right(marked, made.mold)
  claim if result is :mistakes(slips) {
    slips.size == marked.size and every turn, piece in made.mold.pieces {
      every square: Square {
        slips[turn].has(square) == (marked[turn].has(square) and not piece.has(square))
      }
    }
  }

  claim (result is :finished)
    == (are_right(marked, made.mold) and every square: Square {
      if made.mold.puzzle.clay.has(square) { is_marked(made.mold.puzzle, marked, square) }
    })

  // A hint is true and no harder than the grade, and it gives squares that weren't marked.
  claim if result is :right_so_far(_, hint) {
    hint.is_fair(made.mold, made.order.grade)
      and not hint.last.step.takes.is_empty()
      and every square: Square {
        if hint.last.step.takes.has(square) { not is_marked(made.mold.puzzle, marked, square) }
      }
  }

  puzzle = made.mold.puzzle
  wrong = List.filled_by(marked.size, turn => marked[turn].minus(made.mold.pieces[turn]))
  if wrong.any(squares => not squares.is_empty()) { return :mistakes(wrong) }

  sheet = Sheet.marked(puzzle, marked)
  prove every square: Square {
    if is_marked(puzzle, marked, square) { grid.union(sheet.held).has(square) }
  }

  unmarked = puzzle.clay.minus(grid.union(sheet.held))
  if unmarked.is_empty() { return :finished }
  hint = Hint(puzzle, sheet, made.order.grade)
  prove every held in sheet.held { not hint.last.step.takes.meets(held) } by {
    solver.pieces_share_clay(made.mold)
  }

  prove not hint.last.step.takes.meets(grid.union(sheet.held))
  :right_so_far(unmarked.size(), hint)
}
