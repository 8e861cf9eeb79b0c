// Reads a drawing back, as a person would read it off the page.
import ./grid { Direction, Square, Squares }
import ./puzzle { Thumbprint }

// The text between the first `open` and the next `close`.
pub fn between(text: Str, open: Str, close: Str) -> Str {
  rest = text.cut_text(open).1 else panic("there's no {open}")
  rest.cut_text(close).0
}

// What follows each place where `mark` appears.
pub fn after_each(text: Str, mark: Str) -> List<Str> { copy text.split_text(mark).list()[1..] }

pub fn number(text: Str) -> Int { text.to_int() else panic("{text} isn't a number") }

fn rounded(amount: F64) -> Int { amount.round().to_int() else panic("{amount} is too large") }

fn square_at(x: Str, y: Str) -> Square {
  Square { x: number(x).floor_div(100), y: number(y).floor_div(100) }
}

// The two numbers of the first `translate`.
pub fn translation(svg: Str) -> (Int, Int) {
  place = between(svg, "translate(", ")").words().list()
  (number(place[0]), number(place[1]))
}

// How wide the first `scale` makes a square.
pub fn square_size(svg: Str) -> Int {
  scale = between(svg, "scale(", ")").to_float() else panic("there's no scale")
  rounded(scale * 100.0)
}

pub fn washed_squares(svg: Str) -> Squares {
  Squares.of(after_each(svg, "class=\"wash\"").map(rest => {
    square_at(between(rest, " x=\"", "\""), between(rest, " y=\"", "\""))
  }))
}

// Each thumbprint, with the turn that's printed on it.
pub fn thumbprints(svg: Str) -> List<(Int, Thumbprint)> {
  after_each(svg, "class=\"thumbprint\"").map(rest => {
    place = between(rest, "translate(", ")").words().list()
    direction: Direction = match between(rest, "class=\"arrow\" transform=\"rotate(", ")") {
      "0" => :up
      "90" => :right
      "180" => :down
      "270" => :left
      else => panic("the arrow is crooked")
    }

    size = number(between(between(rest, "class=\"size\"", "/text"), ">", "<"))
    turn = between(between(rest, "class=\"turn\"", "/text"), ">", "<")
    print = Thumbprint { square: square_at(place[0], place[1]), size, direction }
    (number(turn[..turn.size - 2]), print)
  })
}

// The first group that has `mark` in its opening tag.
pub fn group(svg: Str, mark: Str) -> Str {
  (before, some(_)) = svg.cut_text(mark) else panic("there's no {mark}")
  rest = svg[before.cut_last('<').0.size..]
  var depth = 0, end = 0
  for stretch in rest.split_text("</g>") {
    depth += stretch.count("<g ") - 1
    end += stretch.size + "</g>".size
    if depth == 0 { return rest[..end] }
  }

  panic("the group isn't closed")
}

pub fn attribute(tag: Str, name: Str) -> Text {
  quoted = between(tag, " {name}=", ">")
  between(quoted, quoted[..1], quoted[..1])
}

// Each piece of text, with the square that it's written in.
pub fn texts(svg: Str) -> List<(Square, Text)> {
  after_each(svg, "<text").map(rest => {
    (square_at(attribute(rest, "x"), attribute(rest, "y")), "{between(rest, ">", "<")}")
  })
}

pub data Dot { x: Int, y: Int }

// The dot that's so many tenths of the way along a Bézier curve, or a line.
fn along(controls: [Dot], tenths: Int) -> Dot {
  if controls.size == 1 { return controls[0] }
  nearer = List.filled_by(controls.size - 1, at => {
    (from, to) = (controls[at], controls[at + 1])
    Dot { x: from.x + (to.x - from.x) * tenths / 10, y: from.y + (to.y - from.y) * tenths / 10 }
  })

  along(nearer, tenths)
}

const path_commands = ascii_set("MLHVQCZ")

// Dots along the strokes of some path data.
fn dots_of(path: Str) -> List<Dot> {
  commands = path.bytes.filter(byte => path_commands.has(byte))
  var dots = List<Dot>(), pen = Dot { x: 0, y: 0 }
  for at, operands in path.split_in(path_commands).list()[1..] {
    numbers = operands.words().map(word => number(word))
    pairs = List.filled_by(numbers.size / 2, i => Dot { x: numbers[2 * i], y: numbers[2 * i + 1] })
    controls: List<Dot> = match commands[at] {
      'M' => pairs
      'H' => [pen, Dot { ..pen, x: numbers[0] }]
      'V' => [pen, Dot { ..pen, y: numbers[0] }]
      else => [pen] + pairs
    }

    for tenths in 0..=10 { dots.push(along(controls, tenths)) }
    pen = along(controls, 10)
  }

  dots
}

// Dots along the edges of all the paths in a drawing.
pub fn edge_dots(svg: Str) -> List<Dot> {
  after_each(svg, "<path").flat_map(path => dots_of(between(path, " d=\"", "\"")))
}

// Where a dot ends up after a tag's `rotate`, which has to give the point that it turns about.
fn turned(dot: Dot, tag: Str) -> Dot {
  if not tag.contains("rotate(") { return dot }
  [degrees, x, y] = between(tag, "rotate(", ")").words().map(word => number(word))
    else panic("there aren't three numbers")
  (angle, dx, dy) = (F64(degrees).to_radians(), F64(dot.x - x), F64(dot.y - y))
  Dot {
    x: x + rounded(dx * angle.cos() - dy * angle.sin()),
    y: y + rounded(dx * angle.sin() + dy * angle.cos()),
  }
}

// Where a dot ends up, inside the groups with these tags.
fn moved(dot: Dot, groups: [Str]) -> Dot {
  tag = groups.last() else return dot
  (dx, dy) = translation(tag)
  Dot { x, y } = turned(dot, tag)
  across = if tag.contains(") scale(-1 1)") { -x } else { x }
  moved(Dot { x: across + dx, y: y + dy }, groups[..groups.size - 1])
}

// A ring of dots around each shape in a drawing.
fn rings_of(svg: Str) -> List<List<Dot>> {
  var groups = List<Str>(), rings = List<List<Dot>>()
  for tag in svg.split('<') {
    if tag.starts_with("g ") { groups.push(tag) }
    if tag.starts_with("/g>") { _ = groups.pop() }
    if not tag.starts_with("path ") { continue }
    moves = groups.filter(it => it.contains("translate("))
    for shape in after_each(between(tag, " d=\"", "\""), "M") {
      rings.push(dots_of("M{shape}").map(dot => moved(dot, moves)))
    }
  }

  rings
}

// Dots along the edges of a drawing's shapes, where they end up.
pub fn outline_dots(svg: Str) -> List<Dot> { rings_of(svg).flat_map(ring => ring) }

// The dots that a drawing covers, of those whose x and y are both among the probes.
fn covered_dots(svg: Str, probes: [Int]) -> Set<Dot> {
  var dots = Set<Dot>()
  for ring in rings_of(svg) {
    for y in probes {
      var crossings = List<Int>()
      for at, from in ring {
        to = ring[(at + 1) % ring.size]
        if (from.y <= y) == (to.y <= y) { continue }
        crossings.push(from.x + (to.x - from.x) * (y - from.y) / (to.y - from.y))
      }

      if crossings.is_empty() { continue }
      for x in probes {
        if crossings.count(it => it <= x) % 2 == 1 { dots.add(Dot { x, y }) }
      }
    }
  }

  dots
}

fn Dot.square(self) -> Square { Square { x: @x / 100, y: @y / 100 } }

// The squares whose middle half a drawing is on. It's drawn freehand, so clipping a square's edge
// doesn't count.
pub fn drawn_squares(svg: Str) -> Squares {
  probes = List.filled_by(grid.side * 6, at => at / 6 * 100 + 25 + at % 6 * 10)
  Squares.of(covered_dots(svg, probes).map(dot => dot.square()))
}

// How many hundredths of each square a drawing covers. The squares that it misses are left out.
pub fn cover(svg: Str) -> Map<Square, Int> {
  var hundredths = Map<Square, Int>()
  for dot in covered_dots(svg, List.filled_by(grid.side * 10, at => at * 10 + 5)) {
    hundredths.increment(dot.square())
  }

  hundredths
}

test "a shape is read where it ends up, once it's been turned and moved" {
  svg = `<g transform="translate(200 0) rotate(-90 50 150)"><path d="M0 100H130V200H0Z"/></g>`
  (whole, clipped) = (Square { x: 2, y: 1 }, Square { x: 2, y: 0 })
  expect cover(svg) == Map.of_pairs([(whole, 100), (clipped, 30)])
  expect drawn_squares(svg) == Squares.of([whole, clipped])
  expect drawn_squares(svg.replace("H130", "H120")) == Squares.of([whole])
}
