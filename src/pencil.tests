// A person with a pencil, who takes no step on trust. The proofs show that each step is true, but a
// lucky guess would be true too. This works out, square by square and with none of the solver's
// code, whether a step follows from what's on the paper so far.
import ./grid { Square }
import ./model
import ./puzzle { Puzzle, Thumbprint }

// One piece on the paper: the squares that it's sure to have, and the others that it still might.
data Sketch { print: Thumbprint, held: List<Square>, open: List<Square> }

// The squares that it can get to from its thumbprint, by taking at most `spare` open ones.
fn Sketch.within(self, spare: Int) -> List<Square> {
  var costs = Map.of_pairs([(@print.square, 0)]), queue: List<Square> = [@print.square]
  while queue.pop() is some(square) {
    for next in model.neighbors(square) {
      if not @may_have(next) { continue }
      cost = costs[square] + (if @held.has(next) { 0 } else { 1 })
      if cost < (costs.get(next) else spare + 1) {
        costs[next] = cost
        queue.push(next)
      }
    }
  }

  costs.keys()
}

fn Sketch.may_have(self, square: Square) -> Bool { @held.has(square) or @open.has(square) }
fn Sketch.reach(self) -> List<Square> { @within(@print.size - @held.size) }

fn Sketch.has_room(self) -> Bool {
  reach = @reach()
  reach.size >= @print.size and @held.all(square => reach.has(square))
}

fn Sketch.without(self, is_barred: fn(Square) -> Bool) -> Sketch {
  Sketch { ..self, open: @open.filter(square => not is_barred(square)) }
}

// Every way to finish the piece with its open squares.
fn Sketch.shapes(self) -> List<List<Square>> {
  if @held.size == @print.size {
    return if model.is_joined(@held) { [@held] } else { [] }
  }

  first = @open.first() else return []
  rest = Sketch { ..self, open: copy @open[1..] }
  Sketch { ..rest, held: @held + [first] }.shapes() + rest.shapes()
}

pub type Paper { puzzle: Puzzle, sketches: List<Sketch> }

// It starts with the squares that the opening of a walkthrough rules out, and keeps them crossed
// out.
pub fn Paper.new(puzzle: Puzzle) -> Paper {
  unmarked = puzzle.clay.list().filter(square => puzzle.thumbprints.all(it => it.square != square))
  sketches = puzzle.thumbprints.map(print => {
    open = unmarked.filter(square => {
      model.can_pull([square], print.direction, it => puzzle.buffalo.has(it))
    })

    Sketch { print, held: [print.square], open }
  })

  var paper = Paper { puzzle, sketches }
  paper.cross_out_far_squares()
  paper
}

fn Paper.cross_out_far_squares(edit self) {
  for edit sketch in @sketches {
    reach = sketch.reach()
    sketch.open.retain(square => reach.has(square))
  }
}

pub fn Paper.write(edit self, turn: Int, takes: [Square], loses: [Square]) {
  for edit sketch in @sketches { sketch.open.retain(square => not takes.has(square)) }
  @sketches[turn].open.retain(square => not loses.has(square))
  @sketches[turn].held.extend(takes)
  @cross_out_far_squares()
}

pub fn Paper.is_marked(self, square: Square) -> Bool { @sketches.any(it => it.held.has(square)) }

// The turns of the pieces that have the square, or still might.
pub fn Paper.takers(self, square: Square) -> List<Int> {
  List.filled_by(@sketches.size, turn => turn).filter(turn => @sketches[turn].may_have(square))
}

pub fn Paper.has_just_enough(self, turn: Int, takes: [Square]) -> Bool {
  Sketch { print, held, open } = @sketches[turn]
  held.size + open.size == print.size and takes == open
}

// The open squares beside all that the piece has, or just beside the part that has its thumbprint.
pub fn Paper.ways_to_grow(self, turn: Int, from_thumbprint: Bool) -> List<Square> {
  sketch = @sketches[turn]
  part = if from_thumbprint { sketch.within(0) } else { sketch.held }
  expect sketch.held.size < sketch.print.size
  sketch.open.filter(square => model.neighbors(square).any(it => part.has(it)))
}

fn Sketch.would_strike(self, square: Square, is_solid: fn(Square) -> Bool) -> Bool {
  not model.can_pull([square], @print.direction, it => is_solid(it))
}

pub fn Paper.strikes_waiting(self, turn: Int, square: Square) -> Bool {
  @sketches[turn].would_strike(square, it => @sketches[turn + 1..].any(later => later.held.has(it)))
}

pub fn Paper.blocks_earlier(self, turn: Int, square: Square) -> Bool {
  @sketches[..turn].any(earlier => {
    not model.can_pull(earlier.held, earlier.print.direction, it => it == square)
  })
}

pub fn Paper.strikes_later_clay(self, turn: Int, square: Square) -> Bool {
  @sketches[turn].would_strike(square, it => {
    @puzzle.clay.has(it) and @takers(it).all(taker => taker > turn)
  })
}

pub fn Paper.is_needed(self, turn: Int, square: Square) -> Bool {
  not @sketches[turn].without(it => it == square).has_room()
}

pub fn Paper.shapes(self, turn: Int) -> List<List<Square>> { @sketches[turn].shapes() }

// Whether the shape has the square, or else one of the two pieces would strike the other there.
fn Paper.bars(self, turn: Int, shape: [Square], other: Int, square: Square) -> Bool {
  shape.has(square)
    or if other > turn {
      not model.can_pull(shape, @sketches[turn].print.direction, it => it == square)
    } else {
      @sketches[other].would_strike(square, it => shape.has(it))
    }
}

// The turns of the pieces that the shape leaves without room.
pub fn Paper.crowded_out(self, turn: Int, shape: [Square]) -> List<Int> {
  List.filled_by(@sketches.size, other => other).filter(other => {
    sketch = @sketches[other]
    other != turn
      and (sketch.held.any(it => @bars(turn, shape, other, it))
        or not sketch.without(it => @bars(turn, shape, other, it)).has_room())
  })
}

pub fn Paper.stranded(self, turn: Int, shape: [Square]) -> List<Square> {
  var covered = Set.of(shape)
  for other, sketch in @sketches {
    if other != turn {
      covered.extend(sketch.without(it => @bars(turn, shape, other, it)).reach())
    }
  }

  @puzzle.clay.list().filter(square => not covered.has(square))
}
