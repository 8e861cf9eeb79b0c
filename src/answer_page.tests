import ./lettering
import ./maker { Order }
import ./poses { Block, Pose }
import ./reading { after_each, between, group, translation }
import ./samples

// Where some squares of the scene are on the page, once they've been shifted.
fn boxes_on_page(scene: Str, squares: Squares, shift: (Int, Int)) -> List<Bounds> {
  (x, y) = translation(scene)
  size = reading.square_size(scene)
  squares.list().map(square => {
    left = x + ((shift.0 + 100 * square.x) * size).floor_div(100)
    top = y + ((shift.1 + 100 * square.y) * size).floor_div(100)
    Bounds { left, top, right: left + size, bottom: top + size }
  })
}

fn gap_between(a: Bounds, b: Bounds) -> Int {
  max(max(a.left - b.right, b.left - a.right), max(a.top - b.bottom, b.top - a.bottom))
}

// Returns the room that the key takes up, with its letters, its numbers and its heading.
fn expect_faithful_key(made: Made, svg: Str) -> Bounds {
  key_svg = group(svg, "id=\"key\"")
  thumbprints = made.mold.puzzle.thumbprints
  letters =
    List.filled_by(made.block.width, x => (Square { x, y: -1 }, "{"ABCDEFGHIJKLMNOP"[x..x + 1]}"))
  numbers = List.filled_by(made.block.height, y => (Square { x: -1, y }, "{y + 1}"))
  turns = List.filled_by(thumbprints.size, turn => (thumbprints[turn].square, "{turn + 1}"))
  expect reading.texts(key_svg) == letters + numbers + turns
  expect reading.drawn_squares(group(key_svg, "url(#clay)")) == made.mold.puzzle.buffalo

  (left, top) = translation(key_svg)
  size = reading.square_size(key_svg)
  expect size >= 60
  expect reading.number(reading.attribute(key_svg, "font-size")) * size >= 25 * 100

  heading = reading.number(reading.attribute(svg.cut_text(key_svg).1 else "", "y"))
  expect heading + 10 <= top - size * 3 / 4
  (right, bottom) = (left + size * made.block.width, top + size * made.block.height)
  box = Bounds { left: left - size * 4 / 5, top: heading - 34, right, bottom }
  expect 100 <= box.left and right <= 2000
  expect 2100 <= top and bottom <= 2800
  box
}

// The turn is in type of at least 2.5 mm, inside one of the piece's squares that has no thumbprint.
fn expect_legible_turn(piece_svg: Str, square_size: Int) {
  (print_x, print_y) = translation(group(piece_svg, "class=\"thumbprint\""))
  tag = between(piece_svg, "class=\"turn\"", "</text>")
  [x, y, font_size, length] = ["x", "y", "font-size", "textLength"].map(
    name => reading.number(reading.attribute(tag, name))
  ) else panic("there aren't four numbers")
  expect font_size * square_size >= 25 * 100

  (middle, baseline) = (print_x + x, print_y + y)
  square = Square { x: middle / 100, y: baseline / 100 }
  expect reading.washed_squares(piece_svg).has(square)
  expect square != Square { x: print_x / 100, y: print_y / 100 }
  expect length / 2 + 5 <= middle % 100 <= 95 - length / 2
  expect font_size + 5 <= baseline % 100 <= 95
}

fn expect_faithful(made: Made) {
  svg = draw(made)
  scene = between(svg, "id=\"scene\"", "id=\"bank\"")
  pieces = after_each(scene, "class=\"piece\"")
  expect pieces.map(piece => reading.washed_squares(piece)) == made.mold.pieces
  for turn, piece in pieces {
    expect reading.thumbprints(piece) == [(turn + 1, made.mold.puzzle.thumbprints[turn])]
    expect reading.attribute(piece, "d") == paint.outline(made.mold.pieces[turn], 0, 12)
    expect_legible_turn(piece, reading.square_size(scene))
  }

  expect svg.contains(">No. {made.order.number} · {made.order.grade} · {made.order.pose}</text>")
  key_box = expect_faithful_key(made, svg)

  expect after_each(svg, "class=\"seam\"").map(seam => "{between(seam, "d=\"", "\"")}")
    == made.mold.pieces.map(piece => paint.outline(piece, 0, 0))

  // The hollow is the buffalo's shape, and each piece lies at least 2 mm from it and the others.
  hollow = reading.drawn_squares(group(scene, "url(#hollow)"))
  expect hollow == made.mold.puzzle.buffalo
  var squares = boxes_on_page(scene, hollow, (0, 0))
  for piece in pieces {
    boxes = boxes_on_page(scene, reading.washed_squares(piece), translation(piece))
    for box in boxes { expect squares.all(other => gap_between(box, other) >= 20) }
    squares.append(boxes)
  }

  for square in squares {
    expect 100 <= square.left
      and square.right <= 2000
      and 350 <= square.top
      and square.bottom <= min(key_box.top - 20, 2100)
  }

  // The hoofprints keep off the hollow and the pieces, pass to one side of the key, and end at the
  // water.
  radius = (squares[0].right - squares[0].left) / 3
  prints = after_each(svg, "class=\"hoofprint\"").map(print => translation(print))
  expect reading.attribute(between(svg, "id=\"bank\"", ">"), "transform")
    == (if made.block.is_mirrored { "translate(2100 0) scale(-1 1)" } else { "scale(1)" })
  for (drawn_x, y) in prints {
    x = if made.block.is_mirrored { page.width - drawn_x } else { drawn_x }
    for box in squares + [Bounds { ..key_box, top: 0, bottom: page.height }] {
      expect x + radius < box.left
        or box.right < x - radius
        or y + radius < box.top
        or box.bottom < y - radius
    }
  }

  expect prints.last() is some((x, y)) and 450 < x < 750 and y > 2340

  // The key is on dry land, though the river's filter moves its edge by up to 2.3 mm.
  for dot in reading.edge_dots(group(svg, "id=\"river\"")) {
    x = if made.block.is_mirrored { page.width - dot.x } else { dot.x }
    expect gap_between(Bounds { left: x, top: dot.y, right: x, bottom: dot.y }, key_box) >= 30
  }
}

test "the page shows the answer, and nothing on it is drawn over a piece" {
  set_time_limit(120s)
  expect_faithful(maker.make(Order { number: each(2, 5), grade: :easy, pose: each(Pose.all) }))
}

test "so does the page of each grade and pose, and the most crowded one" {
  expect_faithful(samples.each_one().made())
}

test "and so does the page of any number" (number: maker.Number, pose: Pose) {
  set_time_limit(120s)
  expect_faithful(maker.make(Order { number, grade: :easy, pose }))
}

test "and so does one whose hoofprints would start above the key, if it were centered" {
  set_time_limit(120s)
  expect_faithful(maker.make(Order { number: each(191, 755), grade: :easy, pose: :sleeping }))
}

// The text that the edge of the buffalo runs through. Both are in the key's own measure.
fn crossed_texts(block: Block, svg: Str) -> List<Text> {
  dots = reading.outline_dots(figure.buffalo(block, :umber).xml())
  lettering.all(svg)
    .filter(it => {
      dots.any(dot => it.left < F64(dot.x) < it.right and it.top < F64(dot.y) < it.bottom)
    })
    .map(it => it.text)
}

test "a turn of two digits in the key is clear of the muzzle beside it" {
  set_time_limit(120s)
  made = maker.make(Order { number: 13, grade: :easy, pose: :standing })
  expect made.mold.puzzle.thumbprints[13].square.name() == "C5"
  expect crossed_texts(made.block, key(made).xml()) == []
}

test "so is a turn on any square of clay, and it keeps inside the seams" {
  sample = samples.each_one().made()
  block = Block { ..sample.block, is_mirrored: each(false, true) }
  turn = each(8, 19)
  squares = block.clay().list()
  svg = Html.join(squares.map(square => key_turn(block.buffalo(), square, turn))).xml()
  expect crossed_texts(block, svg) == []

  // A seam covers 4.5 hundredths of a square, and a digit has at least 2 blank on either side.
  for at, it in lettering.all(svg) {
    (left, top) = (F64(squares[at].x * 100), F64(squares[at].y * 100))
    expect left + 3.0 <= it.left and it.right <= left + 97.0
    expect top + 4.5 <= it.top and it.bottom <= top + 95.5
  }
}
