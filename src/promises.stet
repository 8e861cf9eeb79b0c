// What's promised of every puzzle that's printed. The limits are written out again here, from
// NOTES.md, so that a slip in a recipe can't change them.
part of maker

// A puzzle that's ready to print, with its answer and the reasoning that finds it.
pub type Made {
  pub readonly order: Order,
  pub readonly block: Block,
  pub readonly mold: Mold,
  pub readonly working: Working,
}
  claim @block.pose == @order.pose
  claim if @block.buffalo() returns buffalo { @mold.puzzle.buffalo == buffalo }
  claim if @block.clay() returns clay { @mold.puzzle.clay == clay }
  claim @working.sheet.is_settled()
  claim every answer: Mold {
    if answer.puzzle == @mold.puzzle { @working.is_true_of(answer) }
  }
  claim is_of_grade(@working, @order.grade)
  claim if @order.grade != :easy { is_too_hard_for(@mold.puzzle, :easy) }
  claim if @order.grade == :hard { is_too_hard_for(@mold.puzzle, :medium) }
  claim turns_matter_twice(@working)
  claim has_sizes_of_grade(@mold, @order.grade)
  claim if @block.under_belly() returns belly {
    every turn, piece in @mold.pieces {
      if piece.meets(belly) { has_to_wait(@mold, turn) }
    }
  }

spec fn is_of_grade(working: Working, grade: Grade) -> Bool {
  (grade == :easy or working.steps.count(step => step.reason.grade == grade) >= 3)
    and every step in working.steps { Int(step.reason.grade) <= Int(grade) }
}

spec fn is_too_hard_for(puzzle: Puzzle, grade: Grade) -> Bool {
  if solver.solve(puzzle, grade) returns working { not working.sheet.is_settled() }
}

spec fn turns_matter_twice(working: Working) -> Bool {
  working.steps.count(step => step.reason is :strikes_waiting | :in_the_way) >= 2
}

spec fn has_sizes_of_grade(mold: Mold, grade: Grade) -> Bool {
  largest = match grade {
    :easy => 8
    :medium => 9
    :hard => 11
  }

  every piece in mold.pieces { 3 <= grid.area(piece) <= largest }
}

// Any pieces that keep the rules are the ones on the answer page.
pub proof fn no_other_seams_work(made: Made, pieces: List<Squares>) {
  claim keeps_rules(made.mold.puzzle, pieces) == (pieces == made.mold.pieces)

  reasoning_ends_at_the_answer(made)
  if keeps_rules(made.mold.puzzle, pieces) {
    if Mold.of(made.mold.puzzle, pieces) is some(answer) {
      solver.settled_sheet_is_the_answer(made.working.sheet, answer)
    }
  }
}

pub proof fn reasoning_ends_at_the_answer(made: Made) {
  claim made.working.sheet.held == made.mold.pieces
  claim every step in made.working.steps { step.is_true_of(made.mold) }

  solver.settled_sheet_is_the_answer(made.working.sheet, made.mold)
}

// Returns none unless the mold is a fit puzzle for the order. It trusts nothing from the search.
pub fn Made.of(order: Order, block: Block, mold: Mold) -> Made? {
  claim if result is some(made) {
    made.order == order and made.block == block and made.mold == mold
  }

  if block.pose != order.pose { return none }
  if mold.puzzle.buffalo != block.buffalo() or mold.puzzle.clay != block.clay() { return none }

  largest = recipe_for(order.grade).largest_piece
  if not mold.pieces.all(piece => smallest_piece <= piece.size() <= largest) { return none }

  for easier in Grade.all[..Int(order.grade)] {
    if solver.solve(mold.puzzle, easier).is_solved() { return none }
  }

  working = solver.solve(mold.puzzle, order.grade)
  if shortfall(block, mold, working, order.grade) != 0 { return none }
  Made { order, block, mold, working }
}
