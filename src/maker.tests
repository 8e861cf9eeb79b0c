import ./model
import ./samples

// Checks all that's promised of a puzzle, by the model wherever it can.
fn expect_sound(made: Made) {
  (puzzle, pieces) = (made.mold.puzzle, made.mold.pieces)
  expect puzzle.buffalo == made.block.buffalo() and puzzle.clay == made.block.clay()
  expect model.every_answer(puzzle) == [pieces]

  for limit in Grade.all {
    working = solver.solve(puzzle, limit)
    expect working.is_solved() == (Int(limit) >= Int(made.order.grade))
    if working.is_solved() { expect working.sheet.held == pieces }
  }

  // With everything else still in place, a piece under the belly can't be pulled.
  for turn, piece in pieces {
    if not piece.meets(made.block.under_belly()) { continue }
    direction = puzzle.thumbprints[turn].direction
    expect not model.can_pull(
      piece.list(),
      direction,
      it => puzzle.clay.has(it) and not piece.has(it),
    )
  }
}

test "a puzzle is as first printed, has one answer, needs its grade, and makes the belly wait" {
  set_time_limit(120s)
  sample = samples.all[each(0..samples.all.size)]
  made = make(sample.order)
  expect made.block == sample.block()
  expect made.mold == sample.mold()
  expect_sound(made)
}

// The search for a puzzle starts again until it succeeds, so it would never end for a pose that
// had no way to be cut.
test "every block can be cut into pieces" {
  (pose, grade) = (each(Pose.all), each(Grade.all))
  var rng = random.new(0)
  for _ in 0..8 {
    block = Block.around(pose, recipe_for(grade).margin, edit rng)
    var attempts = 1
    while cut_at_random(block, recipe_for(grade), edit rng) is none {
      attempts += 1
      expect attempts < 2000
    }
  }
}

test "an order always makes the same puzzle, and the next number makes another" {
  order = Order { number: 7, grade: :easy, pose: :sleeping }
  expect make(order).mold.puzzle == make(order).mold.puzzle
  expect make(order).mold.puzzle != make(Order { ..order, number: 8 }).mold.puzzle
}
