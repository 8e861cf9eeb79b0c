// Lemmas about sets of squares, and the bits that they're made of.
part of grid

spec fn has_column(row: u16, x: Int) -> Bool { 0 <= x < side and ((row >> x) & 1) == 1 }

pub proof fn same_squares(a: Squares, b: Squares) {
  claim if is_subset(a, b) and is_subset(b, a) { a == b }

  if is_subset(a, b) and is_subset(b, a) {
    prove every y in 0..side { a.rows[y] == b.rows[y] } by {
      prove every x in 0..side { has_column(a.rows[y], x) == has_column(b.rows[y], x) } by {
        prove a.has(Square { x, y }) == b.has(Square { x, y })
      }
    }
  }
}

spec fn ones_below(row: u16, x: Int) -> Int {
  require 0 <= x <= side

  (u32(row) & ((u32(1) <<% x) -% 1)).count_ones()
}

proof fn one_more_column(row: u16, x: Int) {
  require 0 <= x < side
  claim ones_below(row, x + 1) == ones_below(row, x) + Int(has_column(row, x)) by bits
}

proof fn counting_columns(row: u16, end: Int) {
  require 0 <= end <= side
  claim range_list(0, end).count(x => has_column(row, x)) == ones_below(row, end)

  if end > 0 {
    counting_columns(row, end - 1)
    one_more_column(row, end - 1)
  }
}

proof fn area_counts_bits(set: Squares) {
  claim area(set) == set.rows.sum(row => row.count_ones())

  prove every y in 0..side {
    range_list(0, side).count(x => set.has(Square { x, y })) == set.rows[y].count_ones()
  } by {
    counting_columns(set.rows[y], side)
  }
}

// What `path` does to one row.
spec fn swept_left(row: u16) -> u16 {
  var swept = row >> 1
  swept |= swept >> 1
  swept |= swept >> 2
  swept |= swept >> 4
  swept | (swept >> 8)
}

spec fn swept_right(row: u16) -> u16 {
  var swept = row <<% 1
  swept |= swept <<% 1
  swept |= swept <<% 2
  swept |= swept <<% 4
  swept | (swept <<% 8)
}

proof fn sweeping_a_row(row: u16, x: Int) {
  require 0 <= x < side
  claim has_column(swept_left(row), x)
    == (has_column(row, x + 1) or has_column(swept_left(row), x + 1)) by bits
  claim has_column(swept_right(row), x)
    == (has_column(row, x - 1) or has_column(swept_right(row), x - 1)) by bits
}

spec fn is_swept_row(set: Squares, direction: Direction, path: Squares, y: Int) -> Bool {
  require 0 <= y < side

  path.rows[y] == match direction {
    :up => if y == side - 1 { 0 } else { set.rows[y + 1] | path.rows[y + 1] }
    :down => if y == 0 { 0 } else { set.rows[y - 1] | path.rows[y - 1] }
    :left => swept_left(set.rows[y])
    :right => swept_right(set.rows[y])
  }
}

// Whether the path has this square just if the set or the path has the one behind it.
spec fn carries_on(set: Squares, direction: Direction, path: Squares, square: Square) -> Bool {
  opaque

  if not is_on_grid(square) { return true }
  behind = square.next(direction.opposite())
  path.has(square) == (set.has(behind) or path.has(behind))
}

proof fn following_path_back(set: Squares, direction: Direction, path: Squares, square: Square) {
  require is_on_grid(square), every other: Square { carries_on(set, direction, path, other) }
  claim path.has(square) == sweeps(set, direction, square)
  decreases side + square.x * direction.dx + square.y * direction.dy

  behind = square.next(direction.opposite())
  if is_on_grid(behind) { following_path_back(set, direction, path, behind) }
}

proof fn swept_rows_are_path(set: Squares, direction: Direction, path: Squares) {
  require every y in 0..side { is_swept_row(set, direction, path, y) }
  claim every square: Square {
    if is_on_grid(square) { path.has(square) == sweeps(set, direction, square) }
  } by {
    following_path_back(set, direction, path, square)
  }

  prove every square: Square { carries_on(set, direction, path, square) } by {
    if is_on_grid(square) {
      prove is_swept_row(set, direction, path, square.y)
      sweeping_a_row(set.rows[square.y], square.x)
    }
  }
}

pub proof fn closed_part_is_whole(set: Squares, root: Square, part: Squares) {
  claim if is_joined(set, root) and part.has(root) and is_closed(part, set) { is_subset(set, part) }
}

spec fn row_area(set: Squares, y: Int) -> Int {
  require 0 <= y < side

  range_list(0, side).count(x => set.has(Square { x, y }))
}

pub proof fn area_of_empty(set: Squares) {
  claim (area(set) == 0) == every square: Square { not set.has(square) }

  prove every square: Square {
    if set.has(square) { area(set) > 0 }
  } by {
    prove range_list(0, side)[square.x] == square.x and range_list(0, side)[square.y] == square.y
    prove row_area(set, square.y) > 0
  }
}

pub proof fn area_of_rest(part: Squares, whole: Squares) {
  require is_subset(part, whole)
  claim area(whole) == area(part) + area(whole.minus(part))
}

// A part is smaller than the whole, unless it's all of it.
pub proof fn area_of_part(part: Squares, whole: Squares) {
  require is_subset(part, whole)
  claim area(part) < area(whole) or part == whole

  area_of_rest(part, whole)
  area_of_empty(whole.minus(part))
  same_squares(part, whole)
}
