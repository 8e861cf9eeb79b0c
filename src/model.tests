// A slow and plain reading of the rules, for tests to compare the program with. It pulls pieces
// out a step at a time, finds answers by trying every shape, and uses none of the set arithmetic.
import ./grid { Direction, Square, Squares }
import ./puzzle { Puzzle, Thumbprint }

// Reads a picture in which # is the buffalo and a, b, c… are the pieces in the order that they
// leave, each with a capital at its thumbprint. `arrows` has one of ^>v< for each piece.
pub fn read_mold(picture: Str, arrows: Str) -> (Puzzle, List<Squares>) {
  var thumbprints = List<Thumbprint>(), pieces = List<Squares>()
  for turn, arrow in arrows.bytes {
    capital = "{Char(u8('A' + turn))}"
    piece = Squares.marked(picture, capital + capital.lower_ascii())
    square = Squares.marked(picture, capital).list()[0]
    direction = Direction.all["^>v<".find(arrow) else panic("not an arrow")]
    thumbprints.push(Thumbprint { square, size: piece.size(), direction })
    pieces.push(piece)
  }

  clay = Squares.of(pieces.flat_map(piece => piece.list()))
  (Puzzle { buffalo: Squares.marked(picture, "#"), clay, thumbprints }, pieces)
}

fn neighbors(square: Square) -> List<Square> {
  Square { x, y } = square
  [Square { x: x - 1, y }, Square { x: x + 1, y }, Square { x, y: y - 1 }, Square { x, y: y + 1 }]
}

fn stepped(square: Square, direction: Direction) -> Square {
  neighbors(square)[
    match direction {
      :left => 0
      :right => 1
      :up => 2
      :down => 3
    }
  ]
}

// Whether the squares can be pulled far away without landing on one that's solid.
pub fn can_pull(squares: [Square], direction: Direction, is_solid: fn(Square) -> Bool) -> Bool {
  for start in squares {
    var square = start
    for _ in 0..20 {
      square = stepped(square, direction)
      if is_solid(square) { return false }
    }
  }

  true
}

fn is_joined(squares: [Square]) -> Bool {
  var seen: List<Square> = [squares[0]], at = 0
  while at < seen.size {
    for next in neighbors(seen[at]) {
      if squares.has(next) { seen.push_unique(next) }
    }

    at += 1
  }

  seen.size == squares.size
}

pub fn comes_apart(puzzle: Puzzle, pieces: [Squares]) -> Bool {
  if pieces.size != puzzle.thumbprints.size { return false }
  var left = puzzle.clay.list()
  for turn, thumbprint in puzzle.thumbprints {
    piece = pieces[turn].list()
    if piece.size != thumbprint.size or not piece.has(thumbprint.square) { return false }
    if not is_joined(piece) or not piece.all(square => left.has(square)) { return false }
    left.retain(square => not piece.has(square))
    is_clear = can_pull(piece, thumbprint.direction, it => puzzle.buffalo.has(it) or left.has(it))
    if not is_clear { return false }
  }

  left.is_empty()
}

// Every joined shape of the right size that holds this thumbprint and no other, and that can be
// pulled past the buffalo and the later thumbprints.
fn shapes_for(puzzle: Puzzle, turn: Int) -> List<List<Square>> {
  own = puzzle.thumbprints[turn]
  marked = puzzle.thumbprints.map(thumbprint => thumbprint.square)
  open = Set.of(puzzle.clay.list().filter(square => {
    (square == own.square or not marked.has(square)) and can_pull([square], own.direction, it => {
      puzzle.buffalo.has(it) or marked[turn + 1..].has(it)
    })
  }))

  var shapes = Set<List<Square>>()
  if open.has(own.square) { shapes.add([own.square]) }
  for _ in 1..own.size {
    var larger = Set<List<Square>>()
    for shape in shapes {
      for next in shape.flat_map(square => neighbors(square)) {
        if open.has(next) and not shape.has(next) {
          larger.add((shape + [next]).sorted_by(square => (square.y, square.x)))
        }
      }
    }

    shapes = larger
  }

  shapes.keys()
}

// Takes the next piece out in every way that it can go.
fn search(
  puzzle: Puzzle,
  shapes: [List<List<Square>>],
  edit gone: List<Squares>,
  edit left: Set<Square>,
  edit answers: List<List<Squares>>,
) {
  turn = gone.size
  if turn == shapes.size {
    if comes_apart(puzzle, gone) { answers.push(gone) }
    return
  }

  for shape in shapes[turn] {
    for square in shape { _ = left.swap_remove(square) }
    if can_pull(shape, puzzle.thumbprints[turn].direction, it => left.has(it)) {
      // Only shapes that are still whole are worth trying, and they have to cover what's left.
      rest = shapes.map(options => options.filter(other => other.all(it => left.has(it))))
      covered = Set.of(rest.flat_map(options => options.flat_map(other => other)))
      if covered.size == left.size and rest[turn + 1..].all(options => not options.is_empty()) {
        gone.push(Squares.of(shape))
        search(puzzle, rest, edit gone, edit left, edit answers)
        _ = gone.pop()
      }
    }

    left.extend(shape)
  }
}

pub fn every_answer(puzzle: Puzzle) -> List<List<Squares>> {
  shapes = List.filled_by(puzzle.thumbprints.size, turn => shapes_for(puzzle, turn))
  var gone = List<Squares>(), left = Set.of(puzzle.clay.list()), answers = List<List<Squares>>()
  search(puzzle, shapes, edit gone, edit left, edit answers)
  answers
}
