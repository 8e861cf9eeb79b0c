// Brushwork that both pages use. A square is `unit` wide in every drawing, and a page scales it.
import markup
import random
import ./grid { Direction, Square, Squares }

pub const unit = 100

// Filters and classes that the drawings refer to.
pub const materials: Html = embed "../art/materials.svg"

data Pigment { red: u8, green: u8, blue: u8 }

fn Pigment.hex(self) -> Text { "#{@red.hex(2)}{@green.hex(2)}{@blue.hex(2)}" }

const ochres = [
  Pigment { red: 232, green: 184, blue: 84 },
  Pigment { red: 238, green: 200, blue: 104 },
  Pigment { red: 228, green: 172, blue: 92 },
  Pigment { red: 220, green: 184, blue: 108 },
]

// A square of clay gets one wash and one puddle, each no stronger than this, so that pencil shows.
const strongest_wash = 0.46
const strongest_puddle = 0.2

pub fn between(edit rng: random.Rng, low: F64, high: F64) -> F64 {
  low + (high - low) * rng.float()
}

// Paints each square by itself, with a thread of bare paper between them for the pencil to follow.
pub fn washes(squares: Squares, edit rng: random.Rng) -> Html {
  var strokes = List<Html>()
  for square in squares.list() {
    (left, top) = (square.x * unit, square.y * unit)
    (wash, puddle) = (ochres[rng.below(ochres.size)].hex(), ochres[rng.below(ochres.size)].hex())
    strength = between(edit rng, 0.3, strongest_wash).to_fixed(2)
    depth = between(edit rng, 0.05, strongest_puddle).to_fixed(2)
    (x, y) = (left + rng.between(36, 64), top + rng.between(36, 64))
    (wide, high) = (rng.between(20, 34), rng.between(20, 34))
    strokes.push("""
      <rect class="wash" x="{left + 2}" y="{top + 2}" width="96" height="96" rx="5" fill="{wash}" opacity="{strength}"/>
      <ellipse cx="{x}" cy="{y}" rx="{wide}" ry="{high}" fill="{puddle}" opacity="{depth}" filter="url(#bleed)"/>

      """)
  }

  "<g filter='url(#watercolor)'>\n{strokes}</g>\n"
}

// A corner of an outline, with the headings that lead into it and out of it.
data Corner { x: Int, y: Int, before: Direction, after: Direction }

table right_of(heading: Direction) -> Direction {
  :up    => :right
  :right => :down
  :down  => :left
  :left  => :up
}

// Walks each edge of the squares once, keeping them on the right hand. There's a ring of corners
// for the outside of each part, and one for each hole.
fn rings(squares: Squares) -> List<List<Corner>> {
  var rings = List<List<Corner>>(), walked = Set<(Square, Direction)>()
  for start in squares.list() {
    if squares.has(start.next(:up)) or walked.has((start, :right)) { continue }
    var ring = List<Corner>(), square = start, heading = Direction.right
    while not walked.has((square, heading)) {
      walked.add((square, heading))
      (before, outward) = (heading, right_of(heading).opposite())
      x = square.x + (1 + heading.dx + outward.dx) / 2
      y = square.y + (1 + heading.dy + outward.dy) / 2
      ahead = square.next(heading)
      if not squares.has(ahead) {
        heading = right_of(heading)
      } else if squares.has(ahead.next(outward)) {
        square = ahead.next(outward)
        heading = outward
      } else {
        square = ahead
      }

      if heading != before { ring.push(Corner { x, y, before, after: heading }) }
    }

    rings.push(ring)
  }

  rings
}

// Path data for the edge of the squares, drawn `inset` inside it, with rounded corners.
pub fn outline(squares: Squares, inset: Int, radius: Int) -> Text {
  var path = ""
  for ring in rings(squares) {
    for index, corner in ring {
      Corner { before, after, .. } = corner
      x = corner.x * unit + inset * (right_of(before).dx + right_of(after).dx)
      y = corner.y * unit + inset * (right_of(before).dy + right_of(after).dy)
      path += if index == 0 { "M" } else { "L" }
      path += "{x - radius * before.dx} {y - radius * before.dy}"
      path += "Q{x} {y} {x + radius * after.dx} {y + radius * after.dy}"
    }

    path += "Z"
  }

  path
}

// Path data for the lines between neighboring squares.
pub fn rulings(squares: Squares) -> Text {
  var path = ""
  for square in squares.list() {
    (x, y) = (square.x * unit, square.y * unit)
    if squares.has(square.next(:up)) { path += "M{x} {y}h{unit}" }
    if squares.has(square.next(:left)) { path += "M{x} {y}v{unit}" }
  }

  path
}
