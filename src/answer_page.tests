import ./maker { Order }
import ./poses { Pose }
import ./reading { after_each, between, translation }

// Where each square of each piece is on the page.
fn squares_on_page(scene: Str) -> List<Bounds> {
  (x, y) = translation(scene)
  size = ((between(scene, "scale(", ")").to_float() else panic("no scale")) * 100.0).round()
    .to_int_clamped(0, 1000)
  after_each(scene, "class=\"piece\"").flat_map(piece => {
    (dx, dy) = translation(piece)
    reading.washed_squares(piece).list().map(square => {
      left = x + (dx + 100 * square.x) * size / 100
      top = y + (dy + 100 * square.y) * size / 100
      Bounds { left, top, right: left + size, bottom: top + size }
    })
  })
}

fn expect_faithful(made: Made) {
  svg = draw(made)
  scene = between(svg, "id=\"scene\"", "id=\"bank\"")
  pieces = after_each(scene, "class=\"piece\"")
  expect pieces.map(piece => reading.washed_squares(piece)) == made.mold.pieces
  for turn, piece in pieces {
    expect reading.thumbprints(piece) == [(turn + 1, made.mold.puzzle.thumbprints[turn])]
  }

  expect after_each(svg, "class=\"seam\"").map(seam => "{between(seam, "d=\"", "\"")}")
    == made.mold.pieces.map(piece => paint.outline(piece, 0, 0))

  squares = squares_on_page(scene)
  for square in squares {
    expect 100 <= square.left
      and square.right <= 2000
      and 350 <= square.top
      and square.bottom <= 2100
  }

  // The hoofprints keep off the pieces and the key, and end at the water.
  (left, top) = translation(between(svg, "id=\"key\"", "scale"))
  key_box = Bounds { left, top: top - 60, right: left + 46 * made.block.width, bottom: page.height }
  radius = (squares[0].right - squares[0].left) / 3
  prints = after_each(svg, "class=\"hoofprint\"").map(print => translation(print))
  for (drawn_x, y) in prints {
    x = if made.block.is_mirrored { page.width - drawn_x } else { drawn_x }
    for box in squares + [key_box] {
      expect x + radius < box.left
        or box.right < x - radius
        or y + radius < box.top
        or box.bottom < y - radius
    }
  }

  expect prints.last() is some((x, y)) and 450 < x < 750 and y > 2340
}

test "the page shows the answer, and nothing on it is drawn over a piece" {
  set_time_limit(120s)
  expect_faithful(maker.make(Order { number: each(2, 5), grade: :easy, pose: each(Pose.all) }))
}
