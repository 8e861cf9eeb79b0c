// Checks a solver's marks against the answer, and reasons from them to one more square.
import ./grid { Squares }
import ./maker { Made }
import ./puzzle { Puzzle }
import ./solver { Grade, Shape, Sheet, Step }

// `last` gives a piece a new square. The steps that lead up to it only rule squares out.
data Chain { lead_up: List<Step>, last: Step }

// A step as it's shown. One that compares shapes has those that the piece has at that point.
pub data Line { step: Step, shapes: List<Shape> }

pub data Hint { lead_up: List<Line>, last: Line }

pub type Reply =
  | mistakes(List<Squares>)  // for each piece, the squares marked for it that it doesn't have
  | finished
  | right_so_far(to_go: Int, hint: Hint)

// Reasons as `solver.solve` does, until a step gives a piece a square. Right marks only strengthen
// each reason, so reasoning that finishes a blank page can't get stuck here.
fn reason_to_a_square(puzzle: Puzzle, start: Sheet, grade: Grade) -> Chain {
  var sheet = start, lead_up = List<Step>()
  loop {
    step = solver.next_step(puzzle, sheet, grade) else panic("the reasoning is stuck")
    if not step.takes.is_empty() { return Chain { lead_up, last: step } }
    sheet.apply(step)
    if not solver.granted.has(step.reason) { lead_up.push(step) }
  }
}

// Whether each step follows from the start, the steps before it and what's taken for granted.
fn Chain.holds_up(self, puzzle: Puzzle, start: Sheet) -> Bool {
  var sheet = start
  for step in @lead_up + [@last] {
    sheet.take_for_granted(puzzle)
    if not step.follows_from(puzzle, sheet) { return false }
    sheet.apply(step)
  }

  true
}

fn Chain.without(self, at: Int) -> Chain {
  Chain { ..self, lead_up: @lead_up[..at] + @lead_up[at + 1..] }
}

// The place of the latest step that the others can do without.
fn Chain.spare_step(self, puzzle: Puzzle, start: Sheet) -> Int? {
  for at in reverse 0..@lead_up.size {
    if @without(at).holds_up(puzzle, start) { return at }
  }

  none
}

// Writes the step on the sheet, and returns it with the shapes that it compared there.
fn show(puzzle: Puzzle, edit sheet: Sheet, step: Step) -> Line {
  sheet.take_for_granted(puzzle)
  shapes = if step.reason is :few_shapes { sheet.few_shapes(puzzle, step.turn) } else { [] }
  sheet.apply(step)
  Line { step, shapes }
}

// The sheet has to be right and unfinished, and `grade` has to be enough to solve the puzzle.
pub fn Hint.new(puzzle: Puzzle, start: Sheet, grade: Grade) -> Hint {
  var chain = reason_to_a_square(puzzle, start, grade)
  if not chain.holds_up(puzzle, start) { panic("a step doesn't follow") }
  while chain.spare_step(puzzle, start) is some(at) { chain = chain.without(at) }

  // A step that was dropped may have ruled shapes out, so they're only listed now.
  var sheet = copy start, lead_up = List<Line>()
  for step in chain.lead_up { lead_up.push(show(puzzle, edit sheet, step)) }
  Hint { lead_up, last: show(puzzle, edit sheet, chain.last) }
}

// `marked` has the squares that are marked for each piece, in turn order.
pub fn reply(made: Made, marked: [Squares]) -> Reply {
  require marked.size == made.mold.pieces.size

  puzzle = made.mold.puzzle
  wrong = List.filled_by(marked.size, turn => marked[turn].minus(made.mold.pieces[turn]))
  if wrong.any(squares => not squares.is_empty()) { return :mistakes(wrong) }

  sheet = Sheet.marked(puzzle, marked)
  unmarked = puzzle.clay.minus(grid.union(sheet.held))
  if unmarked.is_empty() { return :finished }
  :right_so_far(unmarked.size(), Hint(puzzle, sheet, made.order.grade))
}
