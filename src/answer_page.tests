import ./geometry { Dot, Rect }
import ./lettering
import ./maker { Order }
import ./poses { Block, Pose }
import ./reading { after_each, between, group, transform_of }
import ./samples

fn scene_of(svg: Str) -> Str { group(svg, "id=\"scene\"") }
fn pieces_of(svg: Str) -> List<Str> { after_each(scene_of(svg), "class=\"piece\"") }
fn key_of(svg: Str) -> Str { group(svg, "id=\"key\"") }
fn bank_of(svg: Str) -> Str { group(svg, "id=\"bank\"") }

fn square_size(drawing: Str) -> Int { transform_of(drawing).square_size() }

fn key_grid(block: Block, svg: Str) -> Rect {
  transform_of(key_of(svg)).grid(block.width, block.height)
}

// The baseline of the text that follows the key.
fn key_heading_y(svg: Str) -> F64 {
  geometry.amount(reading.attribute(svg.cut_text(key_of(svg)).1 else "", "y"))
}

// The room that the key takes up, with its letters, its numbers and its heading.
fn key_room(block: Block, svg: Str) -> Rect {
  box = key_grid(block, svg)
  numbers_width = F64(square_size(key_of(svg)) * 4 / 5)
  Rect { ..box, left: box.left - numbers_width, top: key_heading_y(svg) - 34.0 }
}

// The turn is in type of at least 2.5 mm, inside one of the piece's squares that has no thumbprint.
fn expect_legible_turn(piece_svg: Str, size: Int) {
  print = transform_of(group(piece_svg, "class=\"thumbprint\""))
  tag = between(piece_svg, "class=\"turn\"", "</text>")
  [x, y, font_size, length] = ["x", "y", "font-size", "textLength"].map(
    name => reading.number(reading.attribute(tag, name))
  ) else panic("there aren't four numbers")
  expect font_size * size >= 25 * 100

  square = print.dot(Dot { x: F64(x), y: F64(y) }).square()
  expect reading.washed_squares(piece_svg).has(square) and square != print.origin.square()
  box = print.rect(Rect(x - length / 2, y - font_size, x + length / 2, y))
  expect box.margin_in(Rect.of(square)) >= 5.0
}

fn expect_pieces(mold: Mold, svg: Str) {
  (pieces, size) = (pieces_of(svg), square_size(scene_of(svg)))
  expect pieces.map(piece => reading.washed_squares(piece)) == mold.pieces
  for turn, piece in pieces {
    expect reading.thumbprints(piece) == [(turn + 1, mold.puzzle.thumbprints[turn])]
    expect reading.attribute(piece, "d") == paint.outline(mold.pieces[turn], 0, 12)
    expect_legible_turn(piece, size)
  }
}

fn expect_caption(order: Order, svg: Str) {
  expect svg.contains(">No. {order.number} · {order.grade} · {order.pose}</text>")
}

fn expect_key_shows_answer(made: Made, svg: Str) {
  thumbprints = made.mold.puzzle.thumbprints
  turns = List.filled_by(thumbprints.size, turn => (thumbprints[turn].square, "{turn + 1}"))
  labels = reading.grid_labels(made.block.width, made.block.height)
  expect reading.texts(key_of(svg)) == labels + turns
  expect reading.drawn_squares(group(key_of(svg), "url(#clay)")) == made.mold.puzzle.buffalo
  expect after_each(svg, "class=\"seam\"").map(seam => reading.attribute(seam, "d"))
    == made.mold.pieces.map(piece => paint.outline(piece, 0, 0))
}

// Its squares are at least 6 mm wide and its letters 2.5 mm, and it's at the foot of the sheet.
fn expect_legible_key(block: Block, svg: Str) {
  size = square_size(key_of(svg))
  expect size >= 60
  expect reading.number(reading.attribute(key_of(svg), "font-size")) * size >= 25 * 100

  box = key_grid(block, svg)
  expect key_heading_y(svg) + F64(10 + size * 3 / 4) <= box.top
  expect box.is_in(Rect(100, 2100, 2000, 2800)) and key_room(block, svg).left >= 100.0
}

// Where each square is on the page: first for the hollow, and then for each piece.
fn scattered_squares(hollow: Squares, svg: Str) -> List<List<Rect>> {
  placed = transform_of(scene_of(svg))
  pieces = pieces_of(svg).map(piece => {
    placed.around(transform_of(piece)).squares(reading.washed_squares(piece))
  })

  [placed.squares(hollow)] + pieces
}

// Each part lies at least 2 mm from the others and from the key, and below the caption.
fn expect_parts_apart(parts: [List<Rect>], key_box: Rect) {
  for at, boxes in parts {
    for box in boxes {
      expect parts[..at].all(others => others.all(other => box.gap_to(other) >= 20.0))
      expect box.is_in(Rect(100, 350, 2000, 2100)) and box.bottom + 20.0 <= key_box.top
    }
  }
}

// The hoofprints keep off the hollow and the pieces, pass to one side of the key, and end at the
// water.
fn expect_clear_hoofprints(svg: Str, parts: [List<Rect>], key_box: Rect) {
  radius = F64(square_size(scene_of(svg)) / 3)
  obstacles = parts.flat_map(boxes => boxes) + [Rect { ..key_box, top: 0.0, bottom: 2970.0 }]
  facing = transform_of(bank_of(svg))
  prints = after_each(svg, "class=\"hoofprint\"").map(print => transform_of(print).origin)
  for print in prints {
    middle = Rect.at(facing.dot(print))
    for obstacle in obstacles { expect middle.gap_to(obstacle) > radius }
  }

  expect prints.last() is some(last) and 450.0 < last.x < 750.0 and last.y > 2340.0
}

// The river is on the side that the buffalo faces. The key is on dry land, though the river's
// filter moves its edge by up to 2.3 mm.
fn expect_river(block: Block, svg: Str, key_box: Rect) {
  expect reading.attribute(bank_of(svg), "transform")
    == (if block.is_mirrored { "translate(2100 0) scale(-1 1)" } else { "scale(1)" })

  facing = transform_of(bank_of(svg))
  for dot in reading.outline_dots(group(svg, "id=\"river\"")) {
    expect Rect.at(facing.dot(dot)).gap_to(key_box) >= 30.0
  }
}

fn expect_faithful(made: Made) {
  svg = draw(made)
  expect_caption(made.order, svg)
  expect_pieces(made.mold, svg)
  expect_key_shows_answer(made, svg)
  expect_legible_key(made.block, svg)

  hollow = reading.drawn_squares(group(scene_of(svg), "url(#hollow)"))
  expect hollow == made.mold.puzzle.buffalo

  (parts, key_box) = (scattered_squares(hollow, svg), key_room(made.block, svg))
  expect_parts_apart(parts, key_box)
  expect_clear_hoofprints(svg, parts, key_box)
  expect_river(made.block, svg, key_box)
}

test "the answer page of each pose shows the answer, and nothing is drawn over a piece" {
  set_time_limit(120s)
  expect_faithful(maker.make(Order { number: each(2, 5), grade: :easy, pose: each(Pose.all) }))
}

test "each sample's answer page, even the most crowded, shows the answer with nothing overlapping" {
  expect_faithful(samples.each_one().made())
}

test "any number's answer page shows the answer with nothing overlapping" (
  number: maker.Number,
  pose: Pose,
) {
  set_time_limit(120s)
  expect_faithful(maker.make(Order { number, grade: :easy, pose }))
}

test "hoofprints pass the key, even where a centered scene would start them above it" {
  set_time_limit(120s)
  expect_faithful(maker.make(Order { number: each(191, 755), grade: :easy, pose: :sleeping }))
}

// The text that the edge of the buffalo runs through. Both are in the key's own measure.
fn crossed_texts(block: Block, svg: Str) -> List<Text> {
  dots = reading.outline_dots(figure.buffalo(block, :umber).xml())
  lettering.all(svg).filter(it => dots.any(dot => it.box.overlaps(Rect.at(dot)))).map(it => it.text)
}

test "a turn of two digits in the key is clear of the muzzle beside it" {
  set_time_limit(120s)
  made = maker.make(Order { number: 13, grade: :easy, pose: :standing })
  expect made.mold.puzzle.thumbprints[13].square.name() == "C5"
  expect crossed_texts(made.block, key(made).xml()) == []
}

test "a turn on any square of the key is clear of the buffalo, and keeps inside the seams" {
  sample = samples.each_one().made()
  block = Block { ..sample.block, is_mirrored: each(false, true) }
  turn = each(8, 19)
  squares = block.clay().list()
  svg = Html.join(squares.map(square => key_turn(block.buffalo(), square, turn))).xml()
  expect crossed_texts(block, svg) == []

  // A seam covers 4.5 hundredths of a square, and a digit has at least 2 blank on either side.
  for at, it in lettering.all(svg) {
    Rect { left, top, right, bottom } = Rect.of(squares[at])
    expect left + 3.0 <= it.box.left and it.box.right <= right - 3.0
    expect top + 4.5 <= it.box.top and it.box.bottom <= bottom - 4.5
  }
}
