// Reads a drawing back, as a person would read it off the page.
import ./geometry { Dot, Transform, amount }
import ./grid { Direction, Square, Squares }
import ./puzzle { Thumbprint }

// The text between the first `open` and the next `close`.
pub fn between(text: Str, open: Str, close: Str) -> Str {
  rest = text.cut_text(open).1 else panic("there's no {open}")
  rest.cut_text(close).0
}

// What follows each place where `mark` appears.
pub fn after_each(text: Str, mark: Str) -> List<Str> { copy text.split_text(mark).list()[1..] }

pub fn number(text: Str) -> Int { text.to_int() else panic("{text} isn't a number") }

// The square that a tag's x and y are in.
fn square_of(tag: Str) -> Square {
  Dot { x: amount(attribute(tag, "x")), y: amount(attribute(tag, "y")) }.square()
}

// The first transform in a drawing.
pub fn transform_of(svg: Str) -> Transform { Transform.read(attribute(svg, "transform")) }

pub fn washed_squares(svg: Str) -> Squares {
  Squares.of(after_each(svg, "class=\"wash\"").map(rest => square_of(rest)))
}

// Each thumbprint, with the turn that's printed on it.
pub fn thumbprints(svg: Str) -> List<(Int, Thumbprint)> {
  after_each(svg, "class=\"thumbprint\"").map(rest => {
    direction: Direction = match between(rest, "class=\"arrow\" transform=\"rotate(", ")") {
      "0" => :up
      "90" => :right
      "180" => :down
      "270" => :left
      else => panic("the arrow is crooked")
    }

    size = number(between(between(rest, "class=\"size\"", "/text"), ">", "<"))
    turn = between(between(rest, "class=\"turn\"", "/text"), ">", "<")
    print = Thumbprint { square: transform_of(rest).origin.square(), size, direction }
    (number(turn[..turn.size - 2]), print)
  })
}

// The first group that has `mark` in its opening tag.
pub fn group(svg: Str, mark: Str) -> Str {
  (before, some(_)) = svg.cut_text(mark) else panic("there's no {mark}")
  rest = svg[before.cut_last('<').0.size..]
  var depth = 0, end = 0
  for stretch in rest.split_text("</g>") {
    depth += stretch.count("<g ") - 1
    end += stretch.size + "</g>".size
    if depth == 0 { return rest[..end] }
  }

  panic("the group isn't closed")
}

pub fn attribute(tag: Str, name: Str) -> Text {
  quoted = between(tag, " {name}=", ">")
  between(quoted, quoted[..1], quoted[..1])
}

// Each piece of text, with the square that it's written in.
pub fn texts(svg: Str) -> List<(Square, Text)> {
  after_each(svg, "<text").map(rest => (square_of(rest), "{between(rest, ">", "<")}"))
}

// What `texts` should find around a grid: a letter over each column, and a number beside each row.
pub fn grid_labels(width: Int, height: Int) -> List<(Square, Text)> {
  letters = List.filled_by(width, x => (Square { x, y: -1 }, "{"ABCDEFGHIJKLMNOP"[x..x + 1]}"))
  letters + List.filled_by(height, y => (Square { x: -1, y }, "{y + 1}"))
}

// `tags` has those of the groups around it, from the outermost in, and then its own.
pub data Element { tags: List<Str>, content: Str }

// Each element of this kind, such as "text".
pub fn elements(svg: Str, kind: Str) -> List<Element> {
  var groups = List<Str>(), found = List<Element>()
  for stretch in svg.split('<') {
    (tag, some(content)) = stretch.cut('>') else continue
    name = tag.cut(' ').0
    if name == kind { found.push(Element { tags: groups + [tag], content }) }
    if name == "g" { groups.push(tag) }
    if name == "/g" { _ = groups.pop() }
  }

  found
}

// An attribute of the innermost tag that has it.
pub fn Element.inherited(self, name: Str) -> Text? {
  attribute(try @tags.last_where(tag => tag.contains(" {name}=")), name)
}

// All that moves it: its own transform, and those of its groups.
pub fn Element.transform(self) -> Transform {
  var transform = Transform {}
  for tag in @tags {
    if tag.contains(" transform=") { transform = transform.around(transform_of(tag)) }
  }

  transform
}

// The dot that's this share of the way along a Bézier curve, or a line.
fn along(controls: [Dot], share: F64) -> Dot {
  if controls.size == 1 { return controls[0] }
  nearer = List.filled_by(controls.size - 1, at => {
    (from, to) = (controls[at], controls[at + 1])
    Dot { x: from.x + (to.x - from.x) * share, y: from.y + (to.y - from.y) * share }
  })

  along(nearer, share)
}

const path_commands = ascii_set("MLHVQCZ")

// Dots along the strokes of some path data.
fn dots_of(path: Str) -> List<Dot> {
  commands = path.bytes.filter(byte => path_commands.has(byte))
  var dots = List<Dot>(), pen = Dot { x: 0.0, y: 0.0 }
  for at, operands in path.split_in(path_commands).list()[1..] {
    numbers = operands.words().map(word => amount(word))
    pairs = List.filled_by(numbers.size / 2, i => Dot { x: numbers[2 * i], y: numbers[2 * i + 1] })
    controls: List<Dot> = match commands[at] {
      'M' => pairs
      'H' => [pen, Dot { ..pen, x: numbers[0] }]
      'V' => [pen, Dot { ..pen, y: numbers[0] }]
      else => [pen] + pairs
    }

    for tenths in 0..=10 { dots.push(along(controls, F64(tenths) / 10.0)) }
    pen = along(controls, 1.0)
  }

  dots
}

// A ring of dots around each shape in a drawing.
fn rings_of(svg: Str) -> List<List<Dot>> {
  elements(svg, "path").flat_map(path => {
    transform = path.transform()
    strokes = path.inherited("d") else panic("a path has no data")
    after_each(strokes, "M").map(shape => dots_of("M{shape}").map(dot => transform.dot(dot)))
  })
}

// Dots along the edges of a drawing's shapes, where they end up.
pub fn outline_dots(svg: Str) -> List<Dot> { rings_of(svg).flat_map(ring => ring) }

// The dots that a drawing covers, of those whose x and y are both among the probes.
fn covered_dots(svg: Str, probes: [Int]) -> List<Dot> {
  var covered = Set<(Int, Int)>()
  for ring in rings_of(svg) {
    for y in probes {
      var crossings = List<F64>()
      for at, from in ring {
        to = ring[(at + 1) % ring.size]
        if (from.y <= F64(y)) == (to.y <= F64(y)) { continue }
        crossings.push(from.x + (to.x - from.x) * (F64(y) - from.y) / (to.y - from.y))
      }

      if crossings.is_empty() { continue }
      for x in probes {
        if crossings.count(it => it <= F64(x)) % 2 == 1 { covered.add((x, y)) }
      }
    }
  }

  covered.map(((x, y)) => Dot { x: F64(x), y: F64(y) })
}

// The squares whose middle half a drawing is on. It's drawn freehand, so clipping a square's edge
// doesn't count.
pub fn drawn_squares(svg: Str) -> Squares {
  probes = List.filled_by(grid.side * 6, at => at / 6 * 100 + 25 + at % 6 * 10)
  Squares.of(covered_dots(svg, probes).map(dot => dot.square()))
}

// How many hundredths of each square a drawing covers. The squares that it misses are left out.
pub fn cover(svg: Str) -> Map<Square, Int> {
  var hundredths = Map<Square, Int>()
  for dot in covered_dots(svg, List.filled_by(grid.side * 10, at => at * 10 + 5)) {
    hundredths.increment(dot.square())
  }

  hundredths
}

test "a shape is read where it ends up, once it's been turned and moved" {
  svg = `<g transform="translate(200 0) rotate(-90 50 150)"><path d="M0 100H130V200H0Z"/></g>`
  (whole, clipped) = (Square { x: 2, y: 1 }, Square { x: 2, y: 0 })
  expect cover(svg) == Map.of_pairs([(whole, 100), (clipped, 30)])
  expect drawn_squares(svg) == Squares.of([whole, clipped])
  expect drawn_squares(svg.replace("H130", "H120")) == Squares.of([whole])
}
