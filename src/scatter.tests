import ./geometry { Rect }
import ./maker { Order }
import ./poses { Pose }

test "pieces go their own way, and lie clear of each other, the hollow and the hoofprints" {
  set_time_limit(120s)
  made = maker.make(Order { number: 3, grade: :easy, pose: each(Pose.all) })
  Scatter { shifts, gate, bounds } = lay_out(made.block, made.mold)
  lane = Rect(gate.x - 100, gate.y, gate.x + 100, 100_000)
  var others = made.block.buffalo().list().map(square => Rect.of(square))
  for turn, piece in made.mold.pieces {
    (shift, direction) = (shifts[turn], made.mold.puzzle.thumbprints[turn].direction)
    expect shift.x * direction.dx + shift.y * direction.dy >= 100
    boxes = geometry.translation(F64(shift.x), F64(shift.y)).squares(piece)
    for box in boxes {
      expect not box.overlaps(lane) and others.all(other => box.gap_to(other) >= 50.0)
      expect box.is_in(Rect(bounds.left, bounds.top, bounds.right, bounds.bottom))
    }

    others.append(boxes)
  }
}
