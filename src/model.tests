// A slow and plain reading of the rules, for tests to compare the program with. It pulls pieces
// out a step at a time, finds answers by trying every shape, and uses none of the set arithmetic.
import random
import ./grid { Direction, Square, Squares }
import ./puzzle { Puzzle, Thumbprint }

// Reads a picture in which # is the buffalo and a, b, c… are the pieces in the order that they
// leave, each with a capital at its thumbprint. `arrows` has one of ^>v< for each piece.
pub fn read_mold(picture: Str, arrows: Str) -> (Puzzle, List<Squares>) {
  var thumbprints = List<Thumbprint>(), pieces = List<Squares>()
  for turn, arrow in arrows.bytes {
    capital = "{Char(u8('A' + turn))}"
    piece = Squares.from_picture(picture, capital + capital.lower_ascii())
    square = Squares.from_picture(picture, capital).list()[0]
    direction = Direction.all["^>v<".find(arrow) else panic("not an arrow")]
    thumbprints.push(Thumbprint { square, size: piece.size(), direction })
    pieces.push(piece)
  }

  clay = Squares.of(pieces.flat_map(piece => piece.list()))
  (Puzzle { buffalo: Squares.from_picture(picture, "#"), clay, thumbprints }, pieces)
}

fn stepped(square: Square, direction: Direction) -> Square {
  Square { x, y } = square
  match direction {
    :up => Square { x, y: y - 1 }
    :right => Square { x: x + 1, y }
    :down => Square { x, y: y + 1 }
    :left => Square { x: x - 1, y }
  }
}

pub fn neighbors(square: Square) -> List<Square> {
  Direction.all.map(direction => stepped(square, direction))
}

// Whether the squares can be pulled far away without landing on one that's solid.
pub fn can_pull(squares: [Square], direction: Direction, is_solid: fn(Square) -> Bool) -> Bool {
  for start in squares {
    var square = start
    for _ in 0..20 {
      square = stepped(square, direction)
      if is_solid(square) { return false }
    }
  }

  true
}

pub fn is_joined(squares: [Square]) -> Bool {
  var seen: List<Square> = [squares[0]], at = 0
  while at < seen.size {
    for next in neighbors(seen[at]) {
      if squares.has(next) { seen.push_unique(next) }
    }

    at += 1
  }

  seen.size == squares.size
}

pub fn comes_apart(puzzle: Puzzle, pieces: [Squares]) -> Bool {
  if pieces.size != puzzle.thumbprints.size { return false }
  var left = puzzle.clay.list()
  for turn, thumbprint in puzzle.thumbprints {
    piece = pieces[turn].list()
    if piece.size != thumbprint.size or not piece.has(thumbprint.square) { return false }
    if not is_joined(piece) or not piece.all(square => left.has(square)) { return false }
    left.retain(square => not piece.has(square))
    is_clear = can_pull(piece, thumbprint.direction, it => puzzle.buffalo.has(it) or left.has(it))
    if not is_clear { return false }
  }

  left.is_empty()
}

// Every joined shape of the right size that holds this thumbprint and no other, and that can be
// pulled past the buffalo and the later thumbprints.
fn shapes_for(puzzle: Puzzle, turn: Int) -> List<List<Square>> {
  own = puzzle.thumbprints[turn]
  marked = puzzle.thumbprints.map(thumbprint => thumbprint.square)
  open = Set.of(puzzle.clay.list().filter(square => {
    (square == own.square or not marked.has(square)) and can_pull([square], own.direction, it => {
      puzzle.buffalo.has(it) or marked[turn + 1..].has(it)
    })
  }))

  var shapes = Set<List<Square>>()
  if open.has(own.square) { shapes.add([own.square]) }
  for _ in 1..own.size {
    var larger = Set<List<Square>>()
    for shape in shapes {
      for next in shape.flat_map(square => neighbors(square)) {
        if open.has(next) and not shape.has(next) {
          larger.add((shape + [next]).sorted_by(square => (square.y, square.x)))
        }
      }
    }

    shapes = larger
  }

  shapes.keys()
}

// One shape that the piece with this turn could have.
data Option { turn: Int, squares: List<Square> }

// Settles the square that the fewest options cover, in each way that it can be.
fn search(
  puzzle: Puzzle,
  options: [Option],
  left: [Square],
  edit chosen: List<Squares>,
  edit answers: List<List<Squares>>,
) {
  var counts = Map.of(left, square => (square, 0))
  for option in options {
    for square in option.squares { counts.increment(square) }
  }

  tightest = left.min_by(square => counts[square]) else {
    if comes_apart(puzzle, chosen) { answers.push(chosen) }
    return
  }

  for option in options {
    if not option.squares.has(tightest) { continue }
    taken = Squares.of(option.squares)
    chosen[option.turn] = taken

    // The clay that this piece would strike, and the clay that would strike it going each way.
    direction = puzzle.thumbprints[option.turn].direction
    struck =
      Squares.of(left.filter(square => not can_pull(option.squares, direction, it => it == square)))
    striking = Direction.all.map(
      way => Squares.of(left.filter(square => not can_pull([square], way, it => taken.has(it))))
    )
    rest = options.filter(other => {
      barred = if other.turn > option.turn {
        struck
      } else {
        striking[Int(puzzle.thumbprints[other.turn].direction)]
      }

      other.squares.all(square => not taken.has(square) and not barred.has(square))
    })

    search(puzzle, rest, left.filter(square => not taken.has(square)), edit chosen, edit answers)
  }
}

pub fn every_answer(puzzle: Puzzle) -> List<List<Squares>> {
  var options = List<Option>()
  for turn in 0..puzzle.thumbprints.size {
    for squares in shapes_for(puzzle, turn) { options.push(Option { turn, squares }) }
  }

  var chosen = List.filled(puzzle.thumbprints.size, Squares()), answers = List<List<Squares>>()
  search(puzzle, options, puzzle.clay.list(), edit chosen, edit answers)
  answers
}

// A small puzzle that has at least one answer, and often several.
pub fn any_puzzle(seed: Int) -> Puzzle {
  var rng = random.new(seed)
  buffalo = Squares.of([Square { x: 2, y: 2 }, Square { x: 3, y: 2 + rng.below(2) }])
  clay = Squares.rectangle(6, 5).minus(buffalo)
  var left = clay.list(), thumbprints = List<Thumbprint>()
  while not left.is_empty() {
    direction = Direction.all[rng.below(4)]
    var piece = List<Square>()
    for _ in 0..rng.between(3, 7) {
      beside = Squares.of(piece).border()
      free = left.filter(square => {
        (piece.is_empty() or beside.has(square))
          and can_pull([square], direction, it => buffalo.has(it) or left.has(it))
      })

      square = rng.choice(free) else break
      piece.push(square)
      left.retain(other => other != square)
    }

    square = rng.choice(piece) else continue
    thumbprints.push(Thumbprint { square, size: piece.size, direction })
  }

  Puzzle { buffalo, clay, thumbprints }
}
