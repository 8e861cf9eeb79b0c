import ./model
import ./pencil { Paper }
import ./prose { leaps, read_sentence }
import ./samples
import ./solver { Reason }

expect [0, 1, 2, 3, 10, 11, 12, 20].map(turn => ordinal(turn)).join(" ")
  == "1st 2nd 3rd 4th 11th 12th 13th 21st"

fn said(reason: Reason, picture: Str) -> Text? {
  (takes, loses) = (Squares.from_picture(picture, "+"), Squares.from_picture(picture, "-"))
  describe(Step { reason, turn: 1, takes, loses })
}

test "a step names its piece and its squares" {
  expect said(:only_taker, ".+\n+.") == "Only the 2nd piece can get B1 A2."
  expect said(:too_far, "-") is none
  opening = "The 2nd piece has only a few shapes. Of those that leave the others room,"
    + " and no square out of their reach,"
  expect said(:few_shapes, "+") == "{opening} all have A1."
  expect said(:few_shapes, "-") == "{opening} none has A1."
  expect said(:few_shapes, "+-") == "{opening} all have A1, and none has B1."
}

test "each reason has its own sentence, which names the right squares" {
  expect said(:strikes_buffalo, "-") is none
  expect said(:just_enough, "+-") == "The 2nd piece has just enough room, so it takes A1."
  expect said(:one_way, "+-") == "From its thumbprint, the 2nd piece can only grow into A1."
  expect said(:bottleneck, "+-") == "The 2nd piece can't be finished without A1."
  opening = "The 2nd piece can't have B1, or it would"
  expect said(:strikes_waiting, "+-") == "{opening} strike a waiting piece."
  expect said(:in_the_way, "+-") == "{opening} block an earlier piece."
  expect said(:behind_later_clay, "+-") == "{opening} strike clay that only later pieces can get."
}

test "following a walkthrough pencils in the whole answer, and its table agrees" {
  sample = samples.each_one()
  made = sample.made()
  text = walkthrough(made)
  [title, _, reasoning, _, answer] = text.split_text("\n\n").list() else panic("a part is missing")
  Order { number, grade, pose } = sample.order
  expect title == "Let the Buffalo Go · No. {number} · {grade} · {pose}"

  sentences = reasoning.lines().map(line => read_sentence(line))
  var penciled = made.mold.puzzle.thumbprints.map(print => Squares.of([print.square]))
  for (turn, takes, loses) in sentences {
    expect not takes.plus(loses).is_empty() and not loses.meets(made.mold.pieces[turn])
    penciled[turn] = penciled[turn].plus(takes)
  }

  expect penciled == made.mold.pieces

  // Only the steps that its opening covers are left out.
  steps = made.working.steps.filter(step => step.reason is not :strikes_buffalo | :too_far)
  expect sentences == steps.map(step => (step.turn, step.takes, step.loses))

  rows = answer.lines().map(line => line.words().list())
  picture = sample.picture.lower_ascii()
  expect rows.size == 1 + picture.lines().size
  expect rows[0].join("") == "ABCDEFGHIJKLMNOP"[..made.block.width]
  for y, row in picture.lines() {
    turns = row.bytes.map(symbol => if symbol == '#' { "#" } else { "{symbol - 'a' + 1}" })
    expect rows[y + 1].join(" ") == "{y + 1} {turns.join(" ")}"
  }
}

test "a sentence about the one way to grow says that it's from the thumbprint" {
  // The piece also holds C2, which isn't joined on yet, and which could grow into D2.
  expect walkthrough(samples.named(1, :easy, :standing).made())
    .contains("From its thumbprint, the 9th piece can only grow into C1.")
}

test "a sentence that drops a shape for stranding a square says so" {
  // Both of the piece's shapes leave each other piece room, but the one with L4 strands a square.
  expect walkthrough(samples.named(1, :hard, :standing).made())
    .contains("the others room, and no square out of their reach, all have L5, and none has L4.")
}

test "each sentence follows from the ones before it, by the reason that it gives" {
  made = samples.each_one().made()
  expect leaps(Paper(made.mold.puzzle), made.working.steps.filter_map(step => describe(step))) == []
}

test "in small molds, which use every kind of reason, each sentence follows from earlier ones" {
  set_time_limit(120s)
  var used = Set<Reason>()
  for seed in 0..1000 {
    puzzle = model.any_puzzle(seed)
    steps = solver.solve(puzzle, :hard).steps
    expect leaps(Paper(puzzle), steps.filter_map(step => describe(step))) == []
    used.extend(steps.map(step => step.reason))
  }

  expect used == Set.of(Reason.all)
}
