type Line = Int where 0 <= it < side

fn squares_at(places: [(Line, Line)]) -> List<Square> { places.map(((x, y)) => Square { x, y }) }

fn picture(text: Str) -> Squares { Squares.from_picture(text, "#") }

expect Square { x: 2, y: 3 }.name() == "C4"
expect Squares.rectangle(3, 2) == picture("###\n###")
expect Squares.rectangle(side, side).size() == 256
expect picture("..\n.#").border() == picture(".#.\n#.#\n.#.")

test "a flood doesn't cross a corner" {
  expect picture("#").flood(picture("##..\n.#.#\n..##")) == picture("##\n.#")
}

test "sets agree with plain lists" (first: List<(Line, Line)>, second: List<(Line, Line)>) {
  (xs, ys) = (squares_at(first), squares_at(second))
  (a, b) = (Squares.of(xs), Squares.of(ys))
  expect Set.of(a.list()) == Set.of(xs)
  expect a.size() == Set.of(xs).size
  expect a.plus(b) == Squares.of(xs + ys)
  expect a.minus(b) == Squares.of(xs.filter(square => not ys.has(square)))
  expect a.within(b) == Squares.of(xs.filter(square => ys.has(square)))
  expect a.covers(b) == ys.all(square => xs.has(square))
  expect a.meets(b) == ys.any(square => xs.has(square))
}

test "a path runs from the next square to the edge" (x: Line, y: Line, direction: Direction) {
  start = Square { x, y }
  var expected = Squares(), square = start.next(direction)
  while Squares.rectangle(side, side).has(square) {
    expected.add(square)
    expect Squares.of([square]).shadow(direction).has(start)
    square = square.next(direction)
  }

  expect Squares.of([start]).path(direction) == expected
}
