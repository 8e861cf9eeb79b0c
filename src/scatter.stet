// Decides where the pieces lie on the answer page. Each has gone the way of its arrow, and has
// been nudged aside if that keeps it nearer the hollow or out of the buffalo's way.
import ./grid { Direction, Square, Squares }
import ./paint { unit }
import ./poses { Block }
import ./puzzle { Mold }

// The least room around a piece.
const gap = unit / 2

pub data Point { x: Int, y: Int }

pub data Bounds { left: Int, top: Int, right: Int, bottom: Int }

// `shifts` says how far each piece has moved. The hoofprints run straight down from `gate`, in a
// lane that's clear for one square on each side. `bounds` is around the hollow and all the pieces.
pub data Scatter { shifts: List<Point>, gate: Point, bounds: Bounds }

// The top left corners of the squares, once they've been moved.
fn corners(squares: Squares, shift: Point) -> List<Point> {
  squares.list().map(square => Point { x: square.x * unit + shift.x, y: square.y * unit + shift.y })
}

// The buffalo steps out by its forelegs, which are three squares back from the tip of its horn or
// its nose in every pose.
fn gate_of(block: Block) -> Point {
  x = block.corner.x + (if block.is_mirrored { block.pose.width() - 3 } else { 3 })
  feet = block.buffalo().list().last_where(square => x - 1 <= square.x <= x)
    else panic("the pose has no forelegs")
  Point { x: x * unit, y: (feet.y + 1) * unit }
}

fn is_free(corner: Point, taken: [Point], gate: Point) -> Bool {
  is_in_lane = corner.y + unit > gate.y and gate.x - 2 * unit < corner.x < gate.x + unit
  not is_in_lane and taken.all(other => {
    max((corner.x - other.x).abs(), (corner.y - other.y).abs()) >= unit + gap
  })
}

// Finds the nearest free place, counting a step aside as two steps ahead.
fn resting_place(piece: Squares, direction: Direction, taken: [Point], gate: Point) -> Point {
  var effort = 0
  loop {
    for aside in 0..=effort / 2 {
      ahead = 2 + effort - 2 * aside
      for across in [aside, -aside] {
        x = gap * (ahead * direction.dx + across * direction.dy)
        y = gap * (ahead * direction.dy + across * direction.dx)
        shift = Point { x, y }
        if corners(piece, shift).all(corner => is_free(corner, taken, gate)) { return shift }
      }
    }

    effort += 1
  }
}

fn bounds_of(corners: [Point]) -> Bounds {
  first = corners[0]
  var bounds = Bounds { left: first.x, top: first.y, right: first.x, bottom: first.y }
  for corner in corners {
    bounds.left = min(bounds.left, corner.x)
    bounds.top = min(bounds.top, corner.y)
    bounds.right = max(bounds.right, corner.x + unit)
    bounds.bottom = max(bounds.bottom, corner.y + unit)
  }

  bounds
}

// The last piece to leave is laid down first, so that the earlier ones end up beyond it.
pub fn lay_out(block: Block, mold: Mold) -> Scatter {
  (gate, home) = (gate_of(block), Point { x: 0, y: 0 })
  var taken = corners(block.buffalo(), home), shifts = List.filled(mold.pieces.size, home)
  for turn, piece in reverse mold.pieces {
    shifts[turn] = resting_place(piece, mold.puzzle.thumbprints[turn].direction, taken, gate)
    taken.append(corners(piece, shifts[turn]))
  }

  Scatter { shifts, gate, bounds: bounds_of(taken) }
}
