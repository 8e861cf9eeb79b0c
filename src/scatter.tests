import ./maker { Order }
import ./poses { Pose }

fn overlap(a: Bounds, b: Bounds) -> Bool {
  a.left < b.right and b.left < a.right and a.top < b.bottom and b.top < a.bottom
}

fn box_of(square: Square, shift: Point, room: Int) -> Bounds {
  (x, y) = (square.x * 100 + shift.x, square.y * 100 + shift.y)
  Bounds { left: x - room, top: y - room, right: x + 100 + room, bottom: y + 100 + room }
}

test "pieces go their own way, and lie clear of each other, the hollow and the hoofprints" {
  set_time_limit(120s)
  made = maker.make(Order { number: 3, grade: :easy, pose: each(Pose.all) })
  Scatter { shifts, gate, bounds } = lay_out(made.block, made.mold)
  lane = Bounds { left: gate.x - 100, top: gate.y, right: gate.x + 100, bottom: 100_000 }
  var others = made.block.buffalo().list().map(square => box_of(square, Point { x: 0, y: 0 }, 50))
  for turn, piece in made.mold.pieces {
    (shift, direction) = (shifts[turn], made.mold.puzzle.thumbprints[turn].direction)
    expect shift.x * direction.dx + shift.y * direction.dy >= 100
    for square in piece.list() {
      box = box_of(square, shift, 0)
      expect not overlap(box, lane) and not others.any(other => overlap(box, other))
      expect bounds.left <= box.left and box.right <= bounds.right
      expect bounds.top <= box.top and box.bottom <= bounds.bottom
    }

    others.append(piece.list().map(square => box_of(square, shift, 50)))
  }
}
