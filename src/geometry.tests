// The page tests' own geometry: where an SVG transform puts things, and how far apart they lie.
import ./grid { Square, Squares }

pub fn amount(text: Str) -> F64 { text.to_float() else panic("{text} isn't a number") }

fn whole(number: F64) -> Int { number.to_int() else panic("{number} is too large") }

pub data Dot { x: F64, y: F64 }

// In a drawing's own measure, a square is 100 wide.
pub fn Dot.square(self) -> Square {
  Square { x: whole((@x / 100.0).floor()), y: whole((@y / 100.0).floor()) }
}

pub data Rect { left: F64, top: F64, right: F64, bottom: F64 }

pub fn Rect.new(left: Int, top: Int, right: Int, bottom: Int) -> Rect {
  Rect { left: F64(left), top: F64(top), right: F64(right), bottom: F64(bottom) }
}

pub fn Rect.of(square: Square) -> Rect {
  Rect(square.x * 100, square.y * 100, square.x * 100 + 100, square.y * 100 + 100)
}

pub fn Rect.at(dot: Dot) -> Rect {
  Rect { left: dot.x, top: dot.y, right: dot.x, bottom: dot.y }
}

// How far apart they are, across or down. It's 0 if they touch, and less if they overlap.
pub fn Rect.gap_to(self, other: Rect) -> F64 {
  max(max(@left - other.right, other.left - @right), max(@top - other.bottom, other.top - @bottom))
}

pub fn Rect.overlaps(self, other: Rect) -> Bool { @gap_to(other) < 0.0 }

// How far it is inside the nearest edge of the frame. It's below 0 if it sticks out.
pub fn Rect.margin_in(self, frame: Rect) -> F64 {
  min(min(@left - frame.left, frame.right - @right), min(@top - frame.top, frame.bottom - @bottom))
}

pub fn Rect.is_in(self, frame: Rect) -> Bool { @margin_in(frame) >= 0.0 }

// Where a drawing's origin ends up, and what becomes of one step across it and one step down.
pub data Transform {
  origin: Dot = Dot { x: 0.0, y: 0.0 },
  across: Dot = Dot { x: 1.0, y: 0.0 },
  down: Dot = Dot { x: 0.0, y: 1.0 },
}

fn Transform.step(self, by: Dot) -> Dot {
  Dot { x: @across.x * by.x + @down.x * by.y, y: @across.y * by.x + @down.y * by.y }
}

// A scale such as 0.6 isn't exact in binary. Rounding keeps an edge that's on a limit from straying
// over it.
fn tidied(number: F64) -> F64 { (number * 1e6).round() / 1e6 }

pub fn Transform.dot(self, dot: Dot) -> Dot {
  step = @step(dot)
  Dot { x: tidied(@origin.x + step.x), y: tidied(@origin.y + step.y) }
}

// Only for a transform that neither turns nor mirrors, so that the sides stay where they were.
pub fn Transform.rect(self, rect: Rect) -> Rect {
  expect @across.x > 0.0 and @across.y == 0.0 and @down == Dot { x: 0.0, y: @across.x }
  first = @dot(Dot { x: rect.left, y: rect.top })
  last = @dot(Dot { x: rect.right, y: rect.bottom })
  Rect { left: first.x, top: first.y, right: last.x, bottom: last.y }
}

// Where each of a drawing's squares ends up.
pub fn Transform.squares(self, squares: Squares) -> List<Rect> {
  squares.list().map(square => @rect(Rect.of(square)))
}

// Where a whole grid of squares ends up.
pub fn Transform.grid(self, width: Int, height: Int) -> Rect {
  @rect(Rect(0, 0, width * 100, height * 100))
}

// How wide it makes a square.
pub fn Transform.square_size(self) -> Int { whole((@across.x * 100.0).round()) }

// The transform of something that has `inner`, inside a group that has this one.
pub fn Transform.around(self, inner: Transform) -> Transform {
  Transform { origin: @dot(inner.origin), across: @step(inner.across), down: @step(inner.down) }
}

pub fn translation(x: F64, y: F64) -> Transform { Transform { origin: Dot { x, y } } }

fn scaling(x: F64, y: F64) -> Transform {
  Transform { across: Dot { x, y: 0.0 }, down: Dot { x: 0.0, y } }
}

fn rotation(degrees: F64) -> Transform {
  (sin, cos) = (degrees.to_radians().sin(), degrees.to_radians().cos())
  Transform { across: Dot { x: cos, y: sin }, down: Dot { x: -sin, y: cos } }
}

// Reads the value of a `transform` attribute.
pub fn Transform.read(text: Str) -> Transform {
  var transform = Transform {}
  for call in text.split(')') {
    (name, some(operands)) = call.cut('(') else continue
    transform = transform.around(match (name.trim(), operands.words().map(word => amount(word))) {
      ("translate", [x, y]) => translation(x, y)
      ("scale", [both]) => scaling(both, both)
      ("scale", [x, y]) => scaling(x, y)
      ("rotate", [degrees]) => rotation(degrees)
      ("rotate", [degrees, x, y]) =>
        translation(x, y).around(rotation(degrees)).around(translation(-x, -y))
      else => panic("{text} has an unknown transform")
    })
  }

  transform
}

test "the last part of a transform is the first to move a dot" {
  (text, x, y) = each(
    ("translate(5 -7) scale(0.60)", 11.0, 5.0),
    ("scale(2) translate(5 -7)", 30.0, 26.0),
    ("translate(2100 0) scale(-1 1)", 2090.0, 20.0),
    ("rotate(90)", -20.0, 10.0),
    ("rotate(-90 10 50)", -20.0, 50.0),
  )
  expect Transform.read(text).dot(Dot { x: 10.0, y: 20.0 }) == Dot { x, y }
}

test "rectangles overlap only if they share more than an edge" {
  square = Rect(0, 0, 100, 100)
  expect square.gap_to(Rect(130, 50, 200, 300)) == 30.0
  expect square.gap_to(Rect(50, -90, 60, -40)) == 40.0
  expect not square.overlaps(Rect(100, 0, 200, 100))
  expect square.overlaps(Rect(99, 99, 200, 200)) and square.overlaps(Rect(50, 50, 50, 50))
}

test "a rectangle is in a frame only if no side sticks out" {
  frame = Rect(0, 0, 100, 100)
  expect frame.is_in(frame) and Rect(20, 30, 90, 50).margin_in(frame) == 10.0
  outside = each(Rect(-1, 0, 9, 9), Rect(0, -1, 9, 9), Rect(0, 0, 101, 9), Rect(0, 0, 9, 101))
  expect not outside.is_in(frame)
}
