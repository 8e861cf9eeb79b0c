import ./model
import ./samples

// Checks all that's promised of a puzzle, by the model wherever it can.
fn expect_sound(made: Made) {
  (puzzle, pieces) = (made.mold.puzzle, made.mold.pieces)
  expect puzzle.buffalo == made.block.buffalo() and puzzle.clay == made.block.clay()
  expect model.every_answer(puzzle) == [pieces]

  for limit in Grade.all {
    working = solver.solve(puzzle, limit)
    expect working.is_solved() == (Int(limit) >= Int(made.order.grade))
    if working.is_solved() { expect working.sheet.held == pieces }
  }

  largest = [8, 9, 11][Int(made.order.grade)]
  for piece in pieces { expect 3 <= piece.list().size <= largest }

  reasons = made.working.steps.map(step => step.reason)
  medium_steps = reasons.count(reason => reason is :bottleneck | :behind_later_clay)
  hard_steps = reasons.count(reason => reason is :few_shapes)
  expect reasons.count(reason => reason is :strikes_waiting | :in_the_way) >= 2
  expect match made.order.grade {
    :easy => medium_steps == 0 and hard_steps == 0
    :medium => medium_steps >= 3 and hard_steps == 0
    :hard => hard_steps >= 3
  }

  hooked = pieces.find_where(piece => piece.meets(made.block.under_horn()))
  expect hooked is some(turn) and puzzle.thumbprints[turn].direction is :left | :right

  // With everything else still in place, a piece under the belly can't be pulled.
  for turn, piece in pieces {
    if not piece.meets(made.block.under_belly()) { continue }
    direction = puzzle.thumbprints[turn].direction
    expect not model.can_pull(
      piece.list(),
      direction,
      it => puzzle.clay.has(it) and not piece.has(it),
    )
  }
}

test "a puzzle is as first printed, has one answer, needs its grade, and makes the belly wait" {
  set_time_limit(480s)
  sample = samples.each_one()
  made = make(sample.order)
  expect made.block == sample.block()
  expect made.mold == sample.mold()
  expect_sound(made)
}

test "any number makes a sound puzzle" (number: Number, pose: Pose) {
  set_time_limit(120s)
  expect_sound(make(Order { number, grade: :easy, pose }))
}

test "a puzzle can't be passed off as another grade or pose" {
  sample = each(
    samples.named(1, :easy, :standing),
    samples.named(1, :medium, :walking),
    samples.named(1, :hard, :resting),
  )
  order = Order { ..sample.order, grade: each(Grade.all), pose: each(Pose.all) }
  expect (Made.of(order, sample.block(), sample.mold()) is not none) == (order == sample.order)

  turned = Block { ..sample.block(), is_mirrored: not sample.is_mirrored }
  expect Made.of(order, turned, sample.mold()) is none
}

test "a small change that lets in a second answer is refused" {
  set_time_limit(120s)
  sample = samples.named(1, :easy, :standing)
  var rng = random.new(0), accepted = 0, ambiguous = 0
  for _ in 0..100 {
    mold = changed(sample.mold(), recipe_for(:easy), edit rng) else continue
    if Made.of(sample.order, sample.block(), mold) is some(made) {
      expect_sound(made)
      accepted += 1
    } else if model.every_answer(mold.puzzle).size > 1 {
      ambiguous += 1
    }
  }

  expect accepted > 0 and ambiguous > 0
}

// The search for a puzzle starts again until it succeeds, so it would never end for a pose that
// had no way to be cut.
test "every block can be cut into pieces" {
  (pose, grade) = (each(Pose.all), each(Grade.all))
  var rng = random.new(0)
  for _ in 0..8 {
    block = Block.around(pose, recipe_for(grade).margin, edit rng)
    var attempts = 1
    while cut_at_random(block, recipe_for(grade), edit rng) is none {
      attempts += 1
      expect attempts < 2000
    }
  }
}

test "an order always makes the same puzzle, and the next number makes another" {
  order = Order { number: 7, grade: :easy, pose: :sleeping }
  expect make(order).mold.puzzle == make(order).mold.puzzle
  expect make(order).mold.puzzle != make(Order { ..order, number: 8 }).mold.puzzle
}

test "the first release's streams stay put, and no two grades and poses share one" {
  first_poses: List<Pose> = [:standing, :walking, :resting, :sleeping]
  expect Grade.all.flat_map(grade => first_poses.map(pose => stream_for(grade, pose)))
    == List.filled_by(12, stream => stream)

  streams = Grade.all.flat_map(grade => Pose.all.map(pose => stream_for(grade, pose)))
  expect Set.of(streams).size == streams.size
}
