// Makes puzzles. It cuts the clay into pieces at random, and then moves seams, thumbprints and
// turns a little at a time, until reasoning of the right grade can find every seam.
//
// Careful: a printed page is only a number, a grade and a pose, from which `explain` and `hint`
// make its puzzle again. Changing any number in this file, or the order in which random numbers are
// drawn, changes puzzles that are already printed. maker.tests checks that the samples are still
// made.
import random
import ./grid { Direction, Squares }
import ./poses { Block, Margin, Pose }
import ./puzzle { Mold, Puzzle, Thumbprint, keeps_rules }
import ./solver { Grade, Working }

part promises

pub type Number = Int where it >= 0

// All that decides which puzzle is made.
pub data Order { number: Number, grade: Grade, pose: Pose }

// `own_steps` is how often the grade's own kind of reasoning has to be needed.
data Recipe { margin: Margin, largest_piece: Int, own_steps: Int }

table recipe_for(grade: Grade) -> Recipe {
  :easy   => Recipe { margin: Margin { columns: 2, rows: 2 }, largest_piece: 8, own_steps: 0 }
  :medium => Recipe { margin: Margin { columns: 2, rows: 3 }, largest_piece: 9, own_steps: 3 }
  :hard   => Recipe { margin: Margin { columns: 3, rows: 3 }, largest_piece: 11, own_steps: 3 }
}

const smallest_piece = 3

// How often the turns have to decide something that sizes and arrows can't.
const turn_steps = 2

// The numbers below only steer the search. Other values would make sound puzzles too, but not the
// ones that are already printed, so leave them as they are.

// How many pieces are grown for each one that's cut. Some stop short or leave crumbs, so it takes
// several tries to get a good one.
const tries_per_piece = 12

// How many changes are tried on one cut, before it's given up for a fresh one.
const changes_per_attempt = 3000

// What a flaw adds to a mold's shortfall, where an undecided square adds 1 for each piece that
// might have it. Flaws weigh more, so that the search will put up with a few new doubts to be rid
// of one.
const missing_step_weight = 4
const hasty_square_weight = 8

// To get out of ruts, a change that adds at most `largest_setback` to the shortfall is kept one
// time in `setback_odds`. Larger or more frequent setbacks would undo more of what the search has
// gained.
const largest_setback = 4
const setback_odds = 8

// Takes pieces off the outside of the block, each on its turn, so the mold is sure to come apart.
// Returns none if it leaves a piece that's too small.
fn cut_at_random(block: Block, recipe: Recipe, edit rng: random.Rng) -> Mold? {
  buffalo = block.buffalo()
  var left = block.clay(), thumbprints = List<Thumbprint>(), pieces = List<Squares>()
  while not left.is_empty() {
    // Of a few tries, keep the largest that leaves no crumbs.
    size = rng.between(smallest_piece + 1, recipe.largest_piece)
    var piece = Squares(), direction = Direction.up
    for _ in 0..tries_per_piece {
      way = Direction.all[rng.below(Direction.all.size)]
      tried = grow_piece(buffalo, left, way, size, edit rng)
      if tried.size() > piece.size() and not has_crumbs(left.minus(tried)) {
        piece = tried
        direction = way
      }
    }

    if piece.size() < smallest_piece { return none }
    square = try rng.choice(piece.list())
    thumbprints.push(Thumbprint { square, size: piece.size(), direction })
    pieces.push(piece)
    left = left.minus(piece)
  }

  mold = Mold.of(Puzzle { buffalo, clay: block.clay(), thumbprints }, pieces)
  mold else panic("a piece was cut that can't slide out")
}

// Grows a piece of up to `size` squares that can leave now, out of the clay that's left.
fn grow_piece(
  buffalo: Squares,
  left: Squares,
  direction: Direction,
  size: Int,
  edit rng: random.Rng,
) -> Squares {
  var piece = Squares()
  for _ in 0..size {
    rest = left.minus(piece)
    free = rest.minus(rest.plus(buffalo).shadow(direction))
    choices = if piece.is_empty() { free } else { free.within(piece.border()) }
    piece.add(rng.choice(choices.list()) else break)
  }

  piece
}

// Whether some of the clay is cut off in a part that's too small to be a piece.
fn has_crumbs(clay: Squares) -> Bool {
  var rest = clay
  while not rest.is_empty() {
    lump = Squares.of(rest.list()[..1]).flood(rest)
    if lump.size() < smallest_piece { return true }
    rest = rest.minus(lump)
  }

  false
}

type Change = move_seam | move_thumbprint | turn_arrow | reorder

// Makes one small change. Returns none if the mold would no longer come apart.
fn changed(mold: Mold, recipe: Recipe, edit rng: random.Rng) -> Mold? {
  var thumbprints = mold.puzzle.thumbprints, pieces = mold.pieces
  turn = rng.below(pieces.size)
  match Change.all[rng.below(Change.all.size)] {
    :move_seam => {
      square = try rng.choice(pieces[turn].border().within(mold.puzzle.clay).list())
      giver = pieces.find_where(piece => piece.has(square)) else panic("the clay is in no piece")
      pieces[giver] = pieces[giver].minus(Squares.of([square]))
      pieces[turn].add(square)
      thumbprints[giver].size -= 1
      thumbprints[turn].size += 1
      if thumbprints[giver].size < smallest_piece { return none }
      if thumbprints[turn].size > recipe.largest_piece { return none }
    }
    :move_thumbprint => thumbprints[turn].square = try rng.choice(pieces[turn].list())
    :turn_arrow => thumbprints[turn].direction = Direction.all[rng.below(Direction.all.size)]
    :reorder => {
      new_turn = rng.below(pieces.size)
      thumbprint = thumbprints.remove(turn)
      thumbprints.insert(new_turn, thumbprint)
      piece = pieces.remove(turn)
      pieces.insert(new_turn, piece)
    }
  }

  if thumbprints == mold.puzzle.thumbprints { return none }
  Mold.of(Puzzle { ..mold.puzzle, thumbprints }, pieces)
}

// Whether the piece with this turn has an earlier one in its path.
spec fn has_to_wait(mold: Mold, turn: Int) -> Bool {
  require 0 <= turn < mold.pieces.size

  any square: grid.Square {
    grid.sweeps(mold.pieces[turn], mold.puzzle.thumbprints[turn].direction, square)
      and any earlier in mold.pieces[..turn] { earlier.has(square) }
  }
}

// How many squares under the belly have no other piece to wait for.
fn hasty_squares(block: Block, mold: Mold) -> Int {
  claim result >= 0
  claim if result == 0 {
    every turn, piece in mold.pieces {
      if piece.meets(block.under_belly()) { has_to_wait(mold, turn) }
    }
  }

  under_belly = block.under_belly()
  var count = 0
  for turn, piece in mold.pieces {
    proof grid.area_of_empty(piece.within(under_belly))
    path = piece.path(mold.puzzle.thumbprints[turn].direction)
    if not path.meets(grid.union(mold.pieces[..turn])) { count += piece.within(under_belly).size() }
  }

  count
}

// How far this is from being a puzzle of the grade. It's 0 for one that's ready to print.
fn shortfall(block: Block, mold: Mold, working: Working, grade: Grade) -> Int {
  by_grade = working.steps.count(step => step.reason.grade == grade)
  by_turns = working.steps.count(step => step.reason is :strikes_waiting | :in_the_way)
  missing = max(recipe_for(grade).own_steps - by_grade, 0) + max(turn_steps - by_turns, 0)
  working.sheet.doubts()
    + missing_step_weight * missing
    + hasty_square_weight * hasty_squares(block, mold)
}

// Keeps the changes that help, and now and then one that's a little worse.
fn refine(order: Order, block: Block, start: Mold, edit rng: random.Rng) -> Made? {
  claim if result is some(made) { made.order == order }

  var mold = start, mold_score = Int.max_value()
  for _ in 0..changes_per_attempt {
    tried = changed(mold, recipe_for(order.grade), edit rng) else continue
    working = solver.solve(tried.puzzle, order.grade)
    score = shortfall(block, tried, working, order.grade)
    if score == 0 {
      return Made.of(order, block, tried) else panic("an unfit puzzle was made")
    }

    setback = score - mold_score
    if setback <= 0 or (setback <= largest_setback and rng.below(setback_odds) == 0) {
      mold = tried
      mold_score = score
    }
  }

  none
}

// Each grade and pose has its own stream of random numbers, which printed puzzles depend on. Those
// of the rotation come first, so that adding a pose moves none of them.
fn stream_for(grade: Grade, pose: Pose) -> Int {
  if poses.rotation.has(pose) {
    Int(grade) * poses.rotation.size + Int(pose)
  } else {
    Int(pose) * Grade.all.size + Int(grade)
  }
}

pub fn make(order: Order) -> Made {
  claim result.order == order

  var rng = random.stream(order.number, stream_for(order.grade, order.pose))
  recipe = recipe_for(order.grade)
  block = Block.around(order.pose, recipe.margin, edit rng)
  loop {
    start = cut_at_random(block, recipe, edit rng) else continue
    if refine(order, block, start, edit rng) is some(made) { return made }
  }
}
