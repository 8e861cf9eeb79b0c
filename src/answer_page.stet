// The answer: the pieces lying apart around the hollow, and a small grid to check seams against.
import markup
import random
import ./answer_layout { Layout, Placement, key_margin, key_square }
import ./figure
import ./grid { Square, Squares }
import ./maker { Made }
import ./page
import ./paint { unit }
import ./puzzle { Mold }
import ./river
import ./scatter { Bounds, Point, Scatter }

// A piece as a slab of clay, with a little thickness showing.
fn slab(mold: Mold, turn: Int, shift: Point, size: Int, edit rng: random.Rng) -> Html {
  (piece, print) = (mold.pieces[turn], mold.puzzle.thumbprints[turn])
  edge = paint.outline(piece, 0, 12)
  """
    <g class="piece" transform="translate({shift.x} {shift.y})">
    <path d="{edge}" transform="translate(6 11)" fill="#c09a62" fill-rule="evenodd"/>
    <path d="{edge}" fill="#fcf2da" fill-rule="evenodd"/>
    {paint.washes(piece, edit rng)}
    <path d="{edge}" fill="none" stroke="#6b4a33" stroke-width="4"/>
    {page.small_thumbprint(print, turn, piece, size, edit rng)}</g>

    """
}

// `size` is how wide a square will be on the page.
fn scene(made: Made, scatter: Scatter, size: Int, edit rng: random.Rng) -> Html {
  var parts: List<Html> = [figure.hollow(made.block)]
  for turn, shift in scatter.shifts { parts.push(slab(made.mold, turn, shift, size, edit rng)) }
  Html.join(parts)
}

// Two digits nearly fill a square, so they lean away from the buffalo, which may clip its edge.
fn key_turn(buffalo: Squares, square: Square, turn: Int) -> Html {
  var x = square.x * unit + unit / 2
  if turn + 1 >= 10 {
    if buffalo.has(square.next(:left)) { x += 6 }
    if buffalo.has(square.next(:right)) { x -= 6 }
  }

  """
    <text x="{x}" y="{square.y * unit + 72}" font-size="64" text-anchor="middle" fill="#1f3f66">{turn + 1}</text>
    """
}

// The mold as it was, with its seams drawn in, and each piece's turn where its thumbprint was.
fn key(made: Made) -> Html {
  puzzle = made.mold.puzzle
  var seams = List<Html>()
  for turn, piece in made.mold.pieces {
    seams.push("""
      <path class="seam" d="{paint.outline(piece, 0, 0)}" fill="none" stroke="#3a2a22" stroke-width="9" stroke-linejoin="round"/>
      {key_turn(puzzle.buffalo, puzzle.thumbprints[turn].square, turn)}

      """)
  }

  """
    {page.labels(made.block, 48)}<path d="{paint.outline(puzzle.clay, 0, 0)}" fill="#f8e9c4" fill-rule="evenodd"/>
    <path d="{paint.rulings(puzzle.clay)}" stroke="#d9bd85" stroke-width="3"/>
    {figure.buffalo(made.block, page.color_for(made.order))}{seams}
    """
}

// The key in its place, under its heading.
fn headed_key(made: Made, place: Bounds) -> Html {
  """
    <g id="key">{page.placed(place.left, place.top, key_square, key(made))}</g>
    <text x="{(place.left + place.right) / 2}" y="{place.top - key_margin - 12}" font-size="34" font-style="italic" text-anchor="middle">The seams, and each piece's turn</text>
    """
}

// The river and the hoofprints. They're drawn for a river on the left, and mirrored if need be.
fn bank(made: Made, layout: Layout, edit rng: random.Rng) -> Html {
  water = river.water(page.color_for(made.order), edit rng)
  hoofprints = river.hoofprints(layout.gate, layout.lane_bottom, layout.scene.square_size)
  facing: Text = match layout.river_side {
    :left => "scale(1)"
    :right => "translate({page.width} 0) scale(-1 1)"
  }

  """
    <g id="bank" transform="{facing}">{water}{hoofprints}</g>
    """
}

pub fn draw(made: Made) -> Text {
  var rng = page.brush(made.order)
  scattered = scatter.lay_out(made.block, made.mold)
  layout = Layout(made.block, scattered)
  Placement { origin, square_size } = layout.scene
  pieces = scene(made, scattered, square_size, edit rng)
  body: Html = """
    <g id="scene">{page.placed(origin.x, origin.y, square_size, pieces)}</g>
    {bank(made, layout, edit rng)}
    {headed_key(made, layout.key)}

    """
  page.document("Down to the Mekong", made.order, body)
}
