// Reads what a solver has pencilled, from marks such as 12:F8-H9,H10.
import ./grid { Square, Squares }
import ./puzzle { Puzzle }

pub type Fault = malformed | no_such_piece | not_clay

pub data BadMark { mark: Text, fault: Fault }

// The square may be far off the grid.
fn square_named(name: Str) -> Square {
  letter = (name.get(0) else fail Fault.malformed).lower_ascii()
  if letter is not 'a'..='z' { fail Fault.malformed }
  row = name[1..].parse_digits(10) else fail Fault.malformed
  Square { x: letter - 'a', y: row - 1 }
}

spec fn is_between(square: Square, a: Square, b: Square) -> Bool {
  (a.x <= square.x <= b.x or b.x <= square.x <= a.x)
    and (a.y <= square.y <= b.y or b.y <= square.y <= a.y)
}

// The rectangle with these opposite corners, or none unless it's all clay.
fn rectangle(clay: Squares, a: Square, b: Square) -> Squares? {
  claim (result is not none) == every square: Square {
    if is_between(square, a, b) { clay.has(square) }
  }

  claim if result is some(squares) {
    every square: Square { squares.has(square) == is_between(square, a, b) }
  }

  if not clay.has(a) or not clay.has(b) { return none }
  var squares = Squares()
  for y in min(a.y, b.y)..max(a.y, b.y) + 1 {
    invariant grid.is_subset(squares, clay)

    for x in min(a.x, b.x)..max(a.x, b.x) + 1 {
      invariant every done: Square {
        squares.has(done)
          == (is_between(done, a, b) and (done.y < y or (done.y == y and done.x < x)))
      }

      if not clay.has(Square { x, y }) { return none }
      squares.add(Square { x, y })
    }
  }

  squares
}

// The turn of the mark's piece, and the squares that the mark gives it.
fn read_mark(puzzle: Puzzle, mark: Str) -> (Int, Squares) {
  (digits, some(areas)) = mark.cut(':') else fail Fault.malformed
  number = digits.parse_digits(10) else fail Fault.malformed
  if not 1 <= number <= puzzle.thumbprints.size { fail Fault.no_such_piece }

  var squares = Squares()
  for area in areas.split(',') {
    (first, last) = area.cut('-')
    (a, b) = (square_named(first), square_named(last else first))
    squares = squares.plus(rectangle(puzzle.clay, a, b) else fail Fault.not_clay)
  }

  (number - 1, squares)
}

// The squares that are marked for each piece, in turn order. It fails on the first bad mark.
pub fn read(puzzle: Puzzle, marks: [Text]) -> List<Squares> {
  var marked = List.filled(puzzle.thumbprints.size, Squares())
  for mark in marks {
    (turn, squares) = read_mark(puzzle, mark) catch fault { fail BadMark { mark, fault } }
    marked[turn] = marked[turn].plus(squares)
  }

  marked
}
