import ./maker { Order }
import ./model
import ./samples

fn reasons_for(picture: Str, arrows: Str) -> List<Reason> {
  (puzzle, pieces) = model.read_mold(picture, arrows)
  working = solve(puzzle, :hard)
  expect working.is_solved() and working.sheet.held == pieces
  working.steps.map(step => step.reason)
}

test "a square under an overhang goes to the piece that pulls sideways" {
  expect reasons_for("#B\nab\nAa", "<^")[0] == :strikes_buffalo
}

test "the turns can decide a square" { expect reasons_for("Aa\nbB", ">v").has(:strikes_waiting) }

test "a puzzle with two answers isn't solved" {
  expect not solve(model.read_mold("Aa\nbB", "^v").0, :hard).is_solved()
}

test "every step is true of every answer, so a puzzle that's solved has just one" {
  set_time_limit(120s)
  var used = Set<Reason>(), solved = 0
  for seed in 0..1000 {
    puzzle = model.any_puzzle(seed)
    answers = model.every_answer(puzzle)
    working = solve(puzzle, :hard)
    expect not answers.is_empty()
    for step in working.steps {
      used.add(step.reason)
      for answer in answers {
        expect answer[step.turn].covers(step.takes) and not answer[step.turn].meets(step.loses)
      }
    }

    if working.is_solved() {
      expect answers == [working.sheet.held]
      solved += 1
    }
  }

  // The sample has to exercise every reason, and both kinds of puzzle.
  expect used == Set.of(Reason.all)
  expect 50 < solved < 950
}

test "easy reasoning doesn't count what a piece must spend to join itself up" {
  set_time_limit(120s)
  puzzle = maker.make(Order { number: 6, grade: :medium, pose: :resting }).mold.puzzle
  var sheet = solve(puzzle, :easy).sheet

  // The 9th piece needs its last two squares to join E2 to C3, yet F2 and E4 are still open to it.
  held = sheet.held[8].list().map(square => square.name())
  expect held.has("E2") and held.has("C3") and held.size == puzzle.thumbprints[8].size - 2
  loses = Squares.of([Square { x: 5, y: 1 }, Square { x: 4, y: 3 }])
  expect sheet.open(8).covers(loses)

  // Ruling them out stands in for the medium reasoning.
  sheet.apply(Step { reason: :too_far, turn: 8, takes: Squares(), loses })
  while next_step(puzzle, sheet, :easy) is some(step) { sheet.apply(step) }
  expect sheet.doubts() == 0
}

// How much a reason asks of a person: sizes and arrows, the turns, and then the two harder grades.
table effort(reason: Reason) -> Int {
  :strikes_buffalo or :only_taker or :just_enough or :too_far or :one_way => 0
  :strikes_waiting or :in_the_way   => 1
  :bottleneck or :behind_later_clay => 2
  :few_shapes                       => 3
}

test "a reason is only used when all the simpler ones are stuck" {
  puzzle = samples.each_one().mold().puzzle
  var sheet = Sheet(puzzle)
  for step in solve(puzzle, :hard).steps {
    for simpler in Reason.all.filter(reason => effort(reason) < effort(step.reason)) {
      for turn in 0..puzzle.thumbprints.size {
        finding = find(puzzle, sheet, simpler, turn)
        expect not finding.takes.plus(finding.loses).meets(sheet.open(turn))
      }
    }

    if step.reason is :few_shapes {
      var shapes = List<Squares>()
      sheet.partial_piece(puzzle, step.turn).list_shapes(edit shapes)
      expect shapes.size <= 4
    }

    sheet.apply(step)
  }

  expect sheet.doubts() == 0
}
