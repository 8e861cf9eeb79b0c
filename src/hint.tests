import random
import ./samples

test "each square, marked for each piece, is called wrong just if the piece doesn't have it" {
  made = each(samples.named(1, :easy, :standing), samples.most_crowded()).made()
  nothing = List.filled(made.mold.pieces.size, Squares())
  for turn, piece in made.mold.pieces {
    for square in made.mold.puzzle.clay.list() {
      var marked = copy made.mold.pieces, wrong = nothing
      marked[turn].add(square)
      wrong[turn].add(square)
      expect reply(made, marked) == if piece.has(square) { :finished } else { :mistakes(wrong) }
    }
  }
}

// Takes hints until the puzzle is finished, and returns their last steps.
fn follow_hints(made: Made, take marked: List<Squares>) -> List<Step> {
  prints = made.mold.puzzle.thumbprints.map(print => print.square)
  var taken = List<Step>()
  loop {
    unmarked = made.mold.puzzle.clay.list().filter(square => {
      not prints.has(square) and not marked.any(squares => squares.has(square))
    })

    :right_so_far(to_go, hint) = reply(made, marked) else {
      expect reply(made, marked) is :finished and unmarked.is_empty()
      return taken
    }

    Step { turn, takes, .. } = hint.last.step
    expect to_go == unmarked.size and not takes.is_empty()
    expect takes.list().all(square => unmarked.has(square) and made.mold.pieces[turn].has(square))
    for line in hint.lead_up + [hint.last] {
      expect Int(line.step.reason.grade) <= Int(made.order.grade)
    }

    marked[turn] = marked[turn].plus(takes)
    taken.push(hint.last.step)
  }
}

test "following hints from a blank page finishes the puzzle" {
  made = samples.each_one().made()
  taken = follow_hints(made, List.filled(made.mold.pieces.size, Squares()))
  expect made.working.steps.first_where(step => not step.takes.is_empty()) == taken[0]
}

test "following hints from right marks that are dotted about finishes the puzzle" {
  sample = samples.each_one()
  made = sample.made()
  var rng = random.new(sample.order.number)
  for share in [0.05, 0.1, 0.2, 0.4, 0.8] {
    _ = follow_hints(made, samples.right_marks(made.mold.pieces, share, edit rng))
  }
}
