// Squares, directions, and sets of squares. The sets are rows of bits, since making one puzzle
// means solving thousands.
part proofs/grid

// No grid has more rows or columns than this.
pub const side = 16

// x counts columns from the left, and y counts rows from the top.
pub data Square { x: Int, y: Int }

pub table Direction | dx: Int | dy: Int {
  up                | 0       | -1
  right             | 1       | 0
  down              | 0       | 1
  left              | -1      | 0
}

pub table Direction.opposite(self) -> Direction {
  :up    => :down
  :right => :left
  :down  => :up
  :left  => :right
}

pub fn Square.next(self, direction: Direction) -> Square {
  Square { x: @x + direction.dx, y: @y + direction.dy }
}

pub spec fn is_on_grid(square: Square) -> Bool { 0 <= square.x < side and 0 <= square.y < side }

// Whether the two squares share a side.
pub spec fn are_neighbors(a: Square, b: Square) -> Bool {
  (a.y == b.y and (a.x == b.x + 1 or b.x == a.x + 1))
    or (a.x == b.x and (a.y == b.y + 1 or b.y == a.y + 1))
}

// Whether a square that slid away from `start` would pass through `square`.
pub spec fn is_ahead(square: Square, start: Square, direction: Direction) -> Bool {
  match direction {
    :up => square.x == start.x and square.y < start.y
    :down => square.x == start.x and square.y > start.y
    :left => square.y == start.y and square.x < start.x
    :right => square.y == start.y and square.x > start.x
  }
}

pub fn column_name(x: Int) -> Text { "{Char(u8('A' + x))}" }

// The column's letter and the row's number, as in "C4".
pub fn Square.name(self) -> Text { "{column_name(@x)}{@y + 1}" }

pub type Squares { rows: [u16; side] = [0; side] }

pub fn Squares.new() -> Squares {
  claim every square: Square { not result.has(square) }

  Squares {}
}

pub fn Squares.of(squares: [Square]) -> Squares {
  claim every square: Square { result.has(square) == squares.has(square) }

  var set = Squares()
  for square in squares { set.add(square) }
  set
}

// Every square of a grid of this size.
pub fn Squares.rectangle(width: Int, height: Int) -> Squares {
  require 0 <= width <= side and 0 <= height <= side

  var set = Squares()
  for y in 0..height { set.rows[y] = u16((1 << width) - 1) }
  set
}

// The squares that hold one of `symbols` in a picture with a line for each row.
pub fn Squares.from_picture(picture: Str, symbols: Str) -> Squares {
  var set = Squares()
  for y, line in picture.lines() {
    for x, symbol in line.bytes {
      if symbols.bytes.has(symbol) { set.add(Square { x, y }) }
    }
  }

  set
}

pub fn Squares.has(self, square: Square) -> Bool {
  0 <= square.x < side and 0 <= square.y < side and ((@rows[square.y] >> square.x) & 1) == 1
}

pub fn Squares.add(edit self, square: Square) {
  require 0 <= square.x < side and 0 <= square.y < side
  claim every other: Square { @has(other) == (other == square or (old self).has(other)) }

  @rows[square.y] |= u16(1) << square.x
}

pub spec fn is_subset(part: Squares, whole: Squares) -> Bool {
  every square: Square {
    if part.has(square) { whole.has(square) }
  }
}

// How many squares the set has, counted one by one.
pub spec fn area(set: Squares) -> Int {
  opaque

  claim 0 <= result <= side * side

  range_list(0, side).sum(y => range_list(0, side).count(x => set.has(Square { x, y })))
}

pub fn Squares.is_empty(self) -> Bool {
  claim result == every square: Square { not @has(square) }

  proof same_squares(self, Squares())
  self == Squares()
}

pub fn Squares.size(self) -> Int {
  claim result == area(self)

  proof area_counts_bits(self)
  @rows.sum(row => row.count_ones())
}

// The squares in reading order.
pub fn Squares.list(self) -> List<Square> {
  claim every square: Square { result.has(square) == @has(square) }

  var squares = List<Square>()
  for y, row in @rows {
    var rest = row
    while rest != 0 {
      invariant every x in 0..side {
        if has_column(rest, x) { has_column(row, x) }
      }

      invariant every square: Square {
        squares.has(square)
          == (@has(square) and (square.y < y or (square.y == y and not has_column(rest, square.x))))
      }

      squares.push(Square { x: rest.trailing_zeros(), y })
      rest &= rest - 1
    }
  }

  squares
}

pub fn Squares.plus(self, other: Squares) -> Squares {
  claim every square: Square { result.has(square) == (@has(square) or other.has(square)) }

  var set = self
  for y in 0..side { set.rows[y] |= other.rows[y] }
  set
}

pub fn Squares.minus(self, other: Squares) -> Squares {
  claim every square: Square {
    result.has(square) == (@has(square) and not other.has(square))
  }

  var set = self
  for y in 0..side { set.rows[y] &= ~other.rows[y] }
  set
}

pub fn Squares.within(self, other: Squares) -> Squares {
  claim every square: Square { result.has(square) == (@has(square) and other.has(square)) }

  var set = self
  for y in 0..side { set.rows[y] &= other.rows[y] }
  set
}

pub fn Squares.covers(self, other: Squares) -> Bool {
  claim result == is_subset(other, self)

  other.minus(self).is_empty()
}

pub fn Squares.meets(self, other: Squares) -> Bool {
  claim result == any square: Square { @has(square) and other.has(square) }

  not @within(other).is_empty()
}

// Moves every square one step. Those that leave the largest grid are dropped.
pub fn Squares.shifted(self, direction: Direction) -> Squares {
  claim every square: Square {
    result.has(square)
      == (is_on_grid(square)
        and @has(Square { x: square.x - direction.dx, y: square.y - direction.dy }))
  }

  var set = Squares()
  match direction {
    :up => for y in 1..side { set.rows[y - 1] = @rows[y] }
    :down => for y in 1..side { set.rows[y] = @rows[y - 1] }
    :left => for y in 0..side { set.rows[y] = @rows[y] >> 1 }
    :right => for y in 0..side { set.rows[y] = @rows[y] <<% 1 }
  }

  set
}

// Whether any of the set would pass through the square, if it slid away in this direction.
pub spec fn sweeps(set: Squares, direction: Direction, square: Square) -> Bool {
  any start: Square { set.has(start) and is_ahead(square, start, direction) }
}

// The squares that these would pass through if they slid away in this direction.
pub fn Squares.path(self, direction: Direction) -> Squares {
  claim every square: Square {
    result.has(square) == (is_on_grid(square) and sweeps(self, direction, square))
  }

  var path = @shifted(direction)
  match direction {
    :up => for y in reverse 1..side { path.rows[y - 1] |= path.rows[y] }
    :down => for y in 1..side { path.rows[y] |= path.rows[y - 1] }
    :left => for span in [1, 2, 4, 8] {
      for edit row in path.rows { row |= row >> span }
    }
    :right => for span in [1, 2, 4, 8] {
      for edit row in path.rows { row |= row <<% span }
    }
  }

  proof swept_rows_are_path(self, direction, path)
  path
}

// The squares that would strike one of these if they slid away in this direction.
pub fn Squares.shadow(self, direction: Direction) -> Squares {
  claim every square: Square {
    result.has(square)
      == (is_on_grid(square)
        and any struck: Square { @has(struck) and is_ahead(struck, square, direction) })
  }

  @path(direction.opposite())
}

// The squares outside the set that share a side with it.
pub fn Squares.border(self) -> Squares {
  claim every square: Square {
    result.has(square)
      == (is_on_grid(square)
        and not @has(square)
        and any inner: Square { @has(inner) and are_neighbors(inner, square) })
  }

  across = @shifted(:left).plus(@shifted(:right))
  across.plus(@shifted(:up)).plus(@shifted(:down)).minus(self)
}

// Whether no step to a neighbor in `through` leads out of the part.
pub spec fn is_closed(part: Squares, through: Squares) -> Bool {
  every inner: Square {
    every next: Square {
      if part.has(inner) and through.has(next) and are_neighbors(inner, next) { part.has(next) }
    }
  }
}

// Whether all of the set is joined to `root` side by side: no part with `root` in it is cut off
// from the rest.
pub spec fn is_joined(set: Squares, root: Square) -> Bool {
  opaque

  every part: Squares {
    if part.has(root) and is_closed(part, set) { is_subset(set, part) }
  }
}

// These squares, and all of `through` that's joined to them side by side.
pub fn Squares.flood(self, through: Squares) -> Squares {
  claim terminates
  claim is_subset(self, result) and is_closed(result, through)
  claim every square: Square {
    if result.has(square) { @has(square) or through.has(square) }
  }

  // It never jumps a gap.
  claim every part: Squares {
    if is_subset(self, part) and is_closed(part, through) { is_subset(result, part) }
  }

  var reached = self
  loop {
    decreases side * side - area(reached)

    invariant every part: Squares {
      if is_subset(self, part) and is_closed(part, through) { is_subset(reached, part) }
    }

    more = reached.border().within(through)
    if more.is_empty() { return reached }
    proof area_of_part(reached, reached.plus(more))
    reached = reached.plus(more)
  }
}

pub fn union(sets: [Squares]) -> Squares {
  claim every square: Square {
    result.has(square) == any set in sets { set.has(square) }
  }

  var all = Squares()
  for set in sets { all = all.plus(set) }
  all
}
