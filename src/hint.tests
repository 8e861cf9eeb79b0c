import random
import ./model
import ./pencil { Paper }
import ./prose { leaps, read_sentence, with_shapes }
import ./samples
import ./solver { Reason }
import ./words

test "each square, marked for each piece, is called wrong just if the piece doesn't have it" {
  made = each(samples.named(1, :easy, :standing), samples.most_crowded()).made()
  nothing = List.filled(made.mold.pieces.size, Squares())
  for turn, piece in made.mold.pieces {
    for square in made.mold.puzzle.clay.list() {
      var marked = copy made.mold.pieces, wrong = nothing
      marked[turn].add(square)
      wrong[turn].add(square)
      expect reply(made, marked) == if piece.has(square) { :finished } else { :mistakes(wrong) }
    }
  }
}

// Takes hints until the puzzle is finished, and returns their last steps.
fn follow_hints(made: Made, take marked: List<Squares>) -> List<Step> {
  prints = made.mold.puzzle.thumbprints.map(print => print.square)
  var taken = List<Step>()
  loop {
    unmarked = made.mold.puzzle.clay.list().filter(square => {
      not prints.has(square) and not marked.any(squares => squares.has(square))
    })

    :right_so_far(to_go, hint) = reply(made, marked) else {
      expect reply(made, marked) is :finished and unmarked.is_empty()
      return taken
    }

    Step { turn, takes, .. } = hint.last.step
    expect to_go == unmarked.size and not takes.is_empty()
    expect takes.list().all(square => unmarked.has(square) and made.mold.pieces[turn].has(square))
    for line in hint.lead_up + [hint.last] {
      expect Int(line.step.reason.grade) <= Int(made.order.grade)
    }

    marked[turn] = marked[turn].plus(takes)
    taken.push(hint.last.step)
  }
}

test "following hints from a blank page finishes the puzzle" {
  made = samples.each_one().made()
  taken = follow_hints(made, List.filled(made.mold.pieces.size, Squares()))
  expect made.working.steps.first_where(step => not step.takes.is_empty()) == taken[0]
}

test "following hints from right marks that are dotted about finishes the puzzle" {
  sample = samples.each_one()
  made = sample.made()
  var rng = random.new(sample.order.number)
  for share in [0.05, 0.1, 0.2, 0.4, 0.8] {
    _ = follow_hints(made, samples.right_marks(made.mold.pieces, share, edit rng))
  }
}

// The lines under the count of squares to go.
fn printed(hint: Hint) -> Text {
  words.reply_text(:right_so_far(1, hint), is_nudge: false).cut('\n').1
    else panic("there's no hint")
}

// Checks that a person can follow each hint as it's printed, and needs all of its steps. It pencils
// in each one's last step until the puzzle is finished, and returns the hints.
fn audit_printed_hints(puzzle: Puzzle, grade: Grade, take marked: List<Squares>) -> List<Hint> {
  var paper = Paper(puzzle), hints = List<Hint>()
  for turn, print in puzzle.thumbprints {
    paper.write(turn, marked[turn].list().filter(square => square != print.square), [])
  }

  while puzzle.clay.list().any(square => not paper.is_marked(square)) {
    hint = Hint(puzzle, Sheet.marked(puzzle, marked), grade)
    text = printed(hint)
    sentences = text.lines().filter(line => not line.starts_with(" ")).map(line => "{line}")
    expect text == with_shapes(paper, sentences)
    expect leaps(paper, sentences) == []
    for at in 0..sentences.size - 1 {
      expect read_sentence(sentences[at]).1.is_empty()
      expect leaps(paper, sentences[..at] + sentences[at + 1..]) != []
    }

    (turn, takes, _) = read_sentence(sentences[sentences.size - 1])
    expect not takes.is_empty() and not takes.list().any(square => paper.is_marked(square))
    paper.write(turn, takes.list(), [])
    marked[turn] = marked[turn].plus(takes)
    hints.push(hint)
  }

  hints
}

test "a hint has no step to take on trust, and none to spare" {
  set_time_limit(120s)
  sample = samples.each_one()
  mold = sample.mold()
  var rng = random.new(sample.order.number)
  marked = samples.right_marks(mold.pieces, each(0.0, 0.2), edit rng)
  _ = audit_printed_hints(mold.puzzle, sample.order.grade, marked)
}

test "in small molds, a hint has no step to take on trust, and none to spare" {
  set_time_limit(120s)
  var rng = random.new(0), used = Set<Reason>()
  for seed in 0..1000 {
    puzzle = model.any_puzzle(seed)
    grade = Grade.all.first_where(it => solver.solve(puzzle, it).is_solved()) else continue
    pieces = solver.solve(puzzle, grade).sheet.held
    for share in [0.0, 0.2] {
      for hint in audit_printed_hints(puzzle, grade, samples.right_marks(pieces, share, edit rng)) {
        used.extend((hint.lead_up + [hint.last]).map(line => line.step.reason))
      }
    }
  }

  // These hints use all but the rarest kind of sentence.
  expect Reason.all.filter(reason => not used.has(reason))
    == [:strikes_buffalo, :too_far, :behind_later_clay]
}

test "a hint about clay that only later pieces can get has no leap, and no step to spare" {
  puzzle = samples.with_later_clay().mold().puzzle
  hints = audit_printed_hints(puzzle, :medium, List.filled(puzzle.thumbprints.size, Squares()))
  expect hints.any(hint => hint.lead_up.any(line => line.step.reason is :behind_later_clay))
}

test "a hint lists shapes under an earlier step, as well as under its last" {
  puzzle = samples.named(1, :hard, :walking).mold().puzzle
  hints = audit_printed_hints(puzzle, :hard, List.filled(puzzle.thumbprints.size, Squares()))
  expect hints.any(hint => hint.lead_up.any(line => not line.shapes.is_empty()))
}
