import random
import ./model
import ./pencil { Paper }
import ./puzzle { Puzzle }
import ./samples
import ./solver { Grade, Reason, Sheet }

expect [0, 1, 2, 3, 10, 11, 12, 20].map(turn => ordinal(turn)).join(" ")
  == "1st 2nd 3rd 4th 11th 12th 13th 21st"

fn said(reason: Reason, picture: Str) -> Text? {
  (takes, loses) = (Squares.from_picture(picture, "+"), Squares.from_picture(picture, "-"))
  describe(Step { reason, turn: 1, takes, loses })
}

test "a step names its piece and its squares" {
  expect said(:only_taker, ".+\n+.") == "Only the 2nd piece can get B1 A2."
  expect said(:too_far, "-") is none
  opening = "The 2nd piece has only a few shapes. Of those that leave the others room,"
    + " and no square out of their reach,"
  expect said(:few_shapes, "+") == "{opening} all have A1."
  expect said(:few_shapes, "-") == "{opening} none has A1."
  expect said(:few_shapes, "+-") == "{opening} all have A1, and none has B1."
}

test "each reason has its own sentence, which names the right squares" {
  expect said(:strikes_buffalo, "-") is none
  expect said(:just_enough, "+-") == "The 2nd piece has just enough room, so it takes A1."
  expect said(:one_way, "+-") == "From its thumbprint, the 2nd piece can only grow into A1."
  expect said(:bottleneck, "+-") == "The 2nd piece can't be finished without A1."
  opening = "The 2nd piece can't have B1, or it would"
  expect said(:strikes_waiting, "+-") == "{opening} strike a waiting piece."
  expect said(:in_the_way, "+-") == "{opening} block an earlier piece."
  expect said(:behind_later_clay, "+-") == "{opening} strike clay that only later pieces can get."
}

fn square_named(word: Str) -> Square? {
  x = try "ABCDEFGHIJKLMNOP".find(word[0])
  row = try word[1..].to_int()
  Square { x, y: row - 1 }
}

// The piece that a sentence is about, the squares that it gives it, and those that it rules out.
fn read_sentence(sentence: Str) -> (Int, Squares, Squares) {
  var turns = List<Int>(), takes = Squares(), loses = Squares(), is_denial = false
  for word in sentence.words().map(it => it.trim_chars(punctuation)) {
    if word is "can't" | "none" { is_denial = true }
    if word == "without" { is_denial = false }
    if word[0].is_digit() {
      turns.push((word[..word.size - 2].to_int() else panic("not a turn")) - 1)
    }

    square = square_named(word) else continue
    if is_denial { loses.add(square) } else { takes.add(square) }
  }

  expect turns.size == 1
  (turns[0], takes, loses)
}

const punctuation = ascii_set(",.")

test "following a walkthrough pencils in the whole answer, and its table agrees" {
  sample = samples.each_one()
  made = sample.made()
  text = walkthrough(made)
  [title, _, reasoning, _, answer] = text.split_text("\n\n").list() else panic("a part is missing")
  Order { number, grade, pose } = sample.order
  expect title == "Let the Buffalo Go · No. {number} · {grade} · {pose}"

  sentences = reasoning.lines().map(line => read_sentence(line))
  var penciled = made.mold.puzzle.thumbprints.map(print => Squares.of([print.square]))
  for (turn, takes, loses) in sentences {
    expect not takes.plus(loses).is_empty() and not loses.meets(made.mold.pieces[turn])
    penciled[turn] = penciled[turn].plus(takes)
  }

  expect penciled == made.mold.pieces

  // Only the steps that its opening covers are left out.
  steps = made.working.steps.filter(step => step.reason is not :strikes_buffalo | :too_far)
  expect sentences == steps.map(step => (step.turn, step.takes, step.loses))

  rows = answer.lines().map(line => line.words().list())
  picture = sample.picture.lower_ascii()
  expect rows.size == 1 + picture.lines().size
  expect rows[0].join("") == "ABCDEFGHIJKLMNOP"[..made.block.width]
  for y, row in picture.lines() {
    turns = row.bytes.map(symbol => if symbol == '#' { "#" } else { "{symbol - 'a' + 1}" })
    expect rows[y + 1].join(" ") == "{y + 1} {turns.join(" ")}"
  }
}

test "a sentence about the one way to grow says that it's from the thumbprint" {
  // The piece also holds C2, which isn't joined on yet, and which could grow into D2.
  expect walkthrough(samples.named(1, :easy, :standing).made())
    .contains("From its thumbprint, the 9th piece can only grow into C1.")
}

test "a sentence that drops a shape for stranding a square says so" {
  // Both of the piece's shapes leave each other piece room, but the one with L4 strands a square.
  expect walkthrough(samples.named(1, :hard, :standing).made())
    .contains("the others room, and no square out of their reach, all have L5, and none has L4.")
}

// Whether the sentence follows from what's on the paper, by the reason that it gives and no other.
fn follows(paper: Paper, sentence: Str) -> Bool {
  (turn, taken, lost) = read_sentence(sentence)
  (takes, loses) = (taken.list(), lost.list())
  if sentence.starts_with("Only the") {
    takes.all(square => paper.takers(square) == [turn])
  } else if sentence.contains("has just enough room") {
    paper.has_just_enough(turn, takes)
  } else if sentence.contains("can only grow into") {
    takes.size == 1 and paper.ways_to_grow(turn, sentence.contains("From its thumbprint")) == takes
  } else if sentence.contains("strike a waiting piece") {
    loses.all(square => paper.strikes_waiting(turn, square))
  } else if sentence.contains("block an earlier piece") {
    loses.all(square => paper.blocks_earlier(turn, square))
  } else if sentence.contains("can't be finished without") {
    takes.all(square => paper.is_needed(turn, square))
  } else if sentence.contains("only later pieces can get") {
    loses.all(square => paper.strikes_later_clay(turn, square))
  } else {
    var shapes = paper.shapes(turn)
    expect sentence.contains("only a few shapes")
    if shapes.size > 4 { return false }
    if sentence.contains("leave the others room") {
      shapes.retain(shape => paper.crowded_out(turn, shape).is_empty())
    }

    if sentence.contains("no square out of their reach") {
      shapes.retain(shape => paper.stranded(turn, shape).is_empty())
    }

    not shapes.is_empty()
      and shapes.all(shape => takes.all(it => shape.has(it)) and not loses.any(it => shape.has(it)))
  }
}

// The sentences that a reader would have to take on trust.
fn leaps(take paper: Paper, sentences: [Text]) -> List<Text> {
  var found = List<Text>()
  for sentence in sentences {
    if not follows(paper, sentence) { found.push(sentence) }
    (turn, takes, loses) = read_sentence(sentence)
    paper.write(turn, takes.list(), loses.list())
  }

  found
}

test "each sentence follows from the ones before it, by the reason that it gives" {
  made = samples.each_one().made()
  expect leaps(Paper(made.mold.puzzle), made.working.steps.filter_map(step => describe(step))) == []
}

test "in small molds, which use every kind of reason, each sentence follows from earlier ones" {
  set_time_limit(120s)
  var used = Set<Reason>()
  for seed in 0..1000 {
    puzzle = model.any_puzzle(seed)
    steps = solver.solve(puzzle, :hard).steps
    expect leaps(Paper(puzzle), steps.filter_map(step => describe(step))) == []
    used.extend(steps.map(step => step.reason))
  }

  expect used == Set.of(Reason.all)
}

// The sentences, with the shapes that a person would list under them.
fn with_shapes(take paper: Paper, sentences: [Text]) -> Text {
  var text = ""
  for sentence in sentences {
    text += "{sentence}\n"
    (turn, takes, loses) = read_sentence(sentence)
    if sentence.contains("few shapes") {
      // The model tries each square in reading order, with it before without it.
      for shape in paper.shapes(turn) {
        stranded = Squares.of(paper.stranded(turn, shape))
        verdict = if paper.crowded_out(turn, shape).first() is some(other) {
          "no room for the {ordinal(other)} piece"
        } else if stranded.is_empty() {
          "fits"
        } else {
          "strands {names(stranded)}"
        }

        text += "  {names(Squares.of(shape))}: {verdict}\n"
      }
    }

    paper.write(turn, takes.list(), loses.list())
  }

  text
}

// Reads each hint as it's printed, and pencils in its last step, until the puzzle is finished.
// Returns the hints.
fn follow_hints(puzzle: Puzzle, grade: Grade, take marked: List<Squares>) -> List<Hint> {
  var paper = Paper(puzzle), hints = List<Hint>()
  for turn, print in puzzle.thumbprints {
    paper.write(turn, marked[turn].list().filter(square => square != print.square), [])
  }

  while puzzle.clay.list().any(square => not paper.is_marked(square)) {
    hint = Hint(puzzle, Sheet.marked(puzzle, marked), grade)
    text = hint_text(hint)
    sentences = text.lines().filter(line => not line.starts_with(" ")).map(line => "{line}")
    expect text == with_shapes(paper, sentences)
    expect leaps(paper, sentences) == []
    for at in 0..sentences.size - 1 {
      expect read_sentence(sentences[at]).1.is_empty()
      expect leaps(paper, sentences[..at] + sentences[at + 1..]) != []
    }

    (turn, takes, _) = read_sentence(sentences[sentences.size - 1])
    expect not takes.is_empty() and not takes.list().any(square => paper.is_marked(square))
    paper.write(turn, takes.list(), [])
    marked[turn] = marked[turn].plus(takes)
    hints.push(hint)
  }

  hints
}

test "a hint has no step to take on trust, and none to spare" {
  set_time_limit(120s)
  sample = samples.each_one()
  mold = sample.mold()
  var rng = random.new(sample.order.number)
  marked = samples.right_marks(mold.pieces, each(0.0, 0.2), edit rng)
  _ = follow_hints(mold.puzzle, sample.order.grade, marked)
}

test "in small molds, a hint has no step to take on trust, and none to spare" {
  set_time_limit(120s)
  var rng = random.new(0), used = Set<Reason>()
  for seed in 0..1000 {
    puzzle = model.any_puzzle(seed)
    grade = Grade.all.first_where(it => solver.solve(puzzle, it).is_solved()) else continue
    pieces = solver.solve(puzzle, grade).sheet.held
    for share in [0.0, 0.2] {
      for hint in follow_hints(puzzle, grade, samples.right_marks(pieces, share, edit rng)) {
        used.extend((hint.lead_up + [hint.last]).map(line => line.step.reason))
      }
    }
  }

  // These hints use all but the rarest kind of sentence.
  expect Reason.all.filter(reason => not used.has(reason))
    == [:strikes_buffalo, :too_far, :behind_later_clay]
}

test "a hint about clay that only later pieces can get has no leap, and no step to spare" {
  puzzle = samples.with_later_clay().mold().puzzle
  hints = follow_hints(puzzle, :medium, List.filled(puzzle.thumbprints.size, Squares()))
  expect hints.any(hint => hint.lead_up.any(line => line.step.reason is :behind_later_clay))
}

test "a hint lists shapes under an earlier step, as well as under its last" {
  puzzle = samples.named(1, :hard, :walking).mold().puzzle
  hints = follow_hints(puzzle, :hard, List.filled(puzzle.thumbprints.size, Squares()))
  expect hints.any(hint => hint.lead_up.any(line => not line.shapes.is_empty()))
}
