import ./geometry { Dot, Rect, Transform }
import ./lettering
import ./maker { Order }
import ./poses { Block, Pose }
import ./reading { after_each, between, group, transform_of }
import ./samples

fn boxes_of(squares: Squares, transform: Transform) -> List<Rect> {
  squares.list().map(square => transform.rect(Rect.of(square)))
}

// Returns the room that the key takes up, with its letters, its numbers and its heading.
fn expect_faithful_key(made: Made, svg: Str) -> Rect {
  key_svg = group(svg, "id=\"key\"")
  thumbprints = made.mold.puzzle.thumbprints
  letters =
    List.filled_by(made.block.width, x => (Square { x, y: -1 }, "{"ABCDEFGHIJKLMNOP"[x..x + 1]}"))
  numbers = List.filled_by(made.block.height, y => (Square { x: -1, y }, "{y + 1}"))
  turns = List.filled_by(thumbprints.size, turn => (thumbprints[turn].square, "{turn + 1}"))
  expect reading.texts(key_svg) == letters + numbers + turns
  expect reading.drawn_squares(group(key_svg, "url(#clay)")) == made.mold.puzzle.buffalo

  size = transform_of(key_svg).square_size()
  expect size >= 60
  expect reading.number(reading.attribute(key_svg, "font-size")) * size >= 25 * 100

  grid_box = transform_of(key_svg).rect(Rect(0, 0, made.block.width * 100, made.block.height * 100))
  heading = reading.number(reading.attribute(svg.cut_text(key_svg).1 else "", "y"))
  expect F64(heading + 10 + size * 3 / 4) <= grid_box.top
  box = Rect { ..grid_box, left: grid_box.left - F64(size * 4 / 5), top: F64(heading - 34) }
  expect 100.0 <= box.left and grid_box.is_in(Rect(100, 2100, 2000, 2800))
  box
}

// The turn is in type of at least 2.5 mm, inside one of the piece's squares that has no thumbprint.
fn expect_legible_turn(piece_svg: Str, square_size: Int) {
  print = transform_of(group(piece_svg, "class=\"thumbprint\""))
  tag = between(piece_svg, "class=\"turn\"", "</text>")
  [x, y, font_size, length] = ["x", "y", "font-size", "textLength"].map(
    name => reading.number(reading.attribute(tag, name))
  ) else panic("there aren't four numbers")
  expect font_size * square_size >= 25 * 100

  square = print.dot(Dot { x: F64(x), y: F64(y) }).square()
  expect reading.washed_squares(piece_svg).has(square) and square != print.origin.square()
  box = print.rect(Rect(x - length / 2, y - font_size, x + length / 2, y))
  expect box.margin_in(Rect.of(square)) >= 5.0
}

fn expect_faithful(made: Made) {
  svg = draw(made)
  scene = between(svg, "id=\"scene\"", "id=\"bank\"")
  pieces = after_each(scene, "class=\"piece\"")
  expect pieces.map(piece => reading.washed_squares(piece)) == made.mold.pieces
  for turn, piece in pieces {
    expect reading.thumbprints(piece) == [(turn + 1, made.mold.puzzle.thumbprints[turn])]
    expect reading.attribute(piece, "d") == paint.outline(made.mold.pieces[turn], 0, 12)
    expect_legible_turn(piece, transform_of(scene).square_size())
  }

  expect svg.contains(">No. {made.order.number} · {made.order.grade} · {made.order.pose}</text>")
  key_box = expect_faithful_key(made, svg)

  expect after_each(svg, "class=\"seam\"").map(seam => "{between(seam, "d=\"", "\"")}")
    == made.mold.pieces.map(piece => paint.outline(piece, 0, 0))

  // The hollow is the buffalo's shape, and each piece lies at least 2 mm from it and the others.
  hollow = reading.drawn_squares(group(scene, "url(#hollow)"))
  expect hollow == made.mold.puzzle.buffalo
  var squares = boxes_of(hollow, transform_of(scene))
  for piece in pieces {
    boxes = boxes_of(reading.washed_squares(piece), transform_of(scene).around(transform_of(piece)))
    for box in boxes { expect squares.all(other => box.gap_to(other) >= 20.0) }
    squares.append(boxes)
  }

  for square in squares {
    expect square.is_in(Rect(100, 350, 2000, 2100)) and square.bottom + 20.0 <= key_box.top
  }

  // The hoofprints keep off the hollow and the pieces, pass to one side of the key, and end at the
  // water.
  radius = F64(transform_of(scene).square_size() / 3)
  prints = after_each(svg, "class=\"hoofprint\"").map(print => transform_of(print).origin)
  bank = group(svg, "id=\"bank\"")
  expect reading.attribute(bank, "transform")
    == (if made.block.is_mirrored { "translate(2100 0) scale(-1 1)" } else { "scale(1)" })
  for print in prints {
    middle = Rect.at(transform_of(bank).dot(print))
    for box in squares + [Rect { ..key_box, top: 0.0, bottom: 2970.0 }] {
      expect middle.gap_to(box) > radius
    }
  }

  expect prints.last() is some(last) and 450.0 < last.x < 750.0 and last.y > 2340.0

  // The key is on dry land, though the river's filter moves its edge by up to 2.3 mm.
  for dot in reading.outline_dots(group(svg, "id=\"river\"")) {
    expect Rect.at(transform_of(bank).dot(dot)).gap_to(key_box) >= 30.0
  }
}

test "the page shows the answer, and nothing on it is drawn over a piece" {
  set_time_limit(120s)
  expect_faithful(maker.make(Order { number: each(2, 5), grade: :easy, pose: each(Pose.all) }))
}

test "so does the page of each grade and pose, and the most crowded one" {
  expect_faithful(samples.each_one().made())
}

test "and so does the page of any number" (number: maker.Number, pose: Pose) {
  set_time_limit(120s)
  expect_faithful(maker.make(Order { number, grade: :easy, pose }))
}

test "and so does one whose hoofprints would start above the key, if it were centered" {
  set_time_limit(120s)
  expect_faithful(maker.make(Order { number: each(191, 755), grade: :easy, pose: :sleeping }))
}

// The text that the edge of the buffalo runs through. Both are in the key's own measure.
fn crossed_texts(block: Block, svg: Str) -> List<Text> {
  dots = reading.outline_dots(figure.buffalo(block, :umber).xml())
  lettering.all(svg).filter(it => dots.any(dot => it.box.overlaps(Rect.at(dot)))).map(it => it.text)
}

test "a turn of two digits in the key is clear of the muzzle beside it" {
  set_time_limit(120s)
  made = maker.make(Order { number: 13, grade: :easy, pose: :standing })
  expect made.mold.puzzle.thumbprints[13].square.name() == "C5"
  expect crossed_texts(made.block, key(made).xml()) == []
}

test "so is a turn on any square of clay, and it keeps inside the seams" {
  sample = samples.each_one().made()
  block = Block { ..sample.block, is_mirrored: each(false, true) }
  turn = each(8, 19)
  squares = block.clay().list()
  svg = Html.join(squares.map(square => key_turn(block.buffalo(), square, turn))).xml()
  expect crossed_texts(block, svg) == []

  // A seam covers 4.5 hundredths of a square, and a digit has at least 2 blank on either side.
  for at, it in lettering.all(svg) {
    Rect { left, top, right, bottom } = Rect.of(squares[at])
    expect left + 3.0 <= it.box.left and it.box.right <= right - 3.0
    expect top + 4.5 <= it.box.top and it.box.bottom <= bottom - 4.5
  }
}
