// The answer: the pieces lying apart around the hollow, and a small grid to check seams against.
import markup
import random
import ./figure
import ./grid { Square, Squares }
import ./maker { Made }
import ./page
import ./paint { unit }
import ./puzzle { Mold }
import ./river
import ./scatter { Bounds, Point, Scatter }

// The part of the page where the pieces lie.
const ground = Bounds { left: 130, top: 380, right: 1970, bottom: 2010 }

// The key stands below the ground, at one side, with a margin for its letters and numbers.
const key_square = 60
const key_margin = 50
const key_bottom = 2800

// A piece as a slab of clay, with a little thickness showing.
fn slab(mold: Mold, turn: Int, shift: Point, size: Int, edit rng: random.Rng) -> Html {
  (piece, print) = (mold.pieces[turn], mold.puzzle.thumbprints[turn])
  edge = paint.outline(piece, 0, 12)
  """
    <g class="piece" transform="translate({shift.x} {shift.y})">
    <path d="{edge}" transform="translate(6 11)" fill="#c09a62" fill-rule="evenodd"/>
    <path d="{edge}" fill="#fcf2da" fill-rule="evenodd"/>
    {paint.washes(piece, edit rng)}
    <path d="{edge}" fill="none" stroke="#6b4a33" stroke-width="4"/>
    {page.small_thumbprint(print, turn, piece, size, edit rng)}</g>

    """
}

// `size` is how wide a square will be on the page.
fn scene(made: Made, scatter: Scatter, size: Int, edit rng: random.Rng) -> Html {
  var parts: List<Html> = [figure.hollow(made.block)]
  for turn, shift in scatter.shifts { parts.push(slab(made.mold, turn, shift, size, edit rng)) }
  Html.join(parts)
}

// Two digits nearly fill a square, so they lean away from the buffalo, which may clip its edge.
fn key_turn(buffalo: Squares, square: Square, turn: Int) -> Html {
  var x = square.x * unit + unit / 2
  if turn + 1 >= 10 {
    if buffalo.has(square.next(:left)) { x += 6 }
    if buffalo.has(square.next(:right)) { x -= 6 }
  }

  """
    <text x="{x}" y="{square.y * unit + 72}" font-size="64" text-anchor="middle" fill="#1f3f66">{turn + 1}</text>
    """
}

// The mold as it was, with its seams drawn in, and each piece's turn where its thumbprint was.
fn key(made: Made) -> Html {
  puzzle = made.mold.puzzle
  var seams = List<Html>()
  for turn, piece in made.mold.pieces {
    seams.push("""
      <path class="seam" d="{paint.outline(piece, 0, 0)}" fill="none" stroke="#3a2a22" stroke-width="9" stroke-linejoin="round"/>
      {key_turn(puzzle.buffalo, puzzle.thumbprints[turn].square, turn)}

      """)
  }

  """
    {page.labels(made.block, 48)}<path d="{paint.outline(puzzle.clay, 0, 0)}" fill="#f8e9c4" fill-rule="evenodd"/>
    <path d="{paint.rulings(puzzle.clay)}" stroke="#d9bd85" stroke-width="3"/>
    {figure.buffalo(made.block, page.color_for(made.order))}{seams}
    """
}

pub fn draw(made: Made) -> Text {
  var rng = page.brush(made.order)
  layout = scatter.lay_out(made.block, made.mold)
  Bounds { left, top, right, bottom } = layout.bounds
  ground_width = ground.right - ground.left

  // The river is on the side that the buffalo faces, and the key is on the other. The hoofprints
  // have to pass the key, so the scene from their lane to the river's side has to fit in `passage`.
  is_mirrored = made.block.is_mirrored
  key_width = key_square * made.block.width
  passage = ground_width - key_width - key_margin
  lane_to_edge = unit + (if is_mirrored { right - layout.gate.x } else { layout.gate.x - left })
  size = min(
    min(ground_width * unit / (right - left), passage * unit / lane_to_edge),
    (ground.bottom - ground.top) * unit / (bottom - top),
  )

  // The scene's origin on the page, which centers it on the ground as far as the passage allows.
  spare = ground_width - (right - left) * size / unit
  inset = min(spare / 2, passage - lane_to_edge * size / unit)
  x = ground.left + (if is_mirrored { spare - inset } else { inset }) - left * size / unit
  y = (ground.top + ground.bottom - (top + bottom) * size / unit) / 2
  pieces = page.placed(x, y, size, scene(made, layout, size, edit rng))

  gate_x = x + layout.gate.x * size / unit
  gate = Point {
    x: if is_mirrored { page.width - gate_x } else { gate_x },
    y: y + layout.gate.y * size / unit,
  }

  hoofprints = river.hoofprints(gate, y + (bottom + unit / 3) * size / unit, size)
  water = river.water(page.color_for(made.order), edit rng)
  facing = if is_mirrored { "translate({page.width} 0) scale(-1 1)" } else { "scale(1)" }

  key_left = if is_mirrored { ground.left + key_margin } else { ground.right - key_width }
  key_top = key_bottom - key_square * made.block.height
  body: Html = """
    <g id="scene">{pieces}</g>
    <g id="bank" transform="{facing}">{water}{hoofprints}</g>
    <g id="key">{page.placed(key_left, key_top, key_square, key(made))}</g>
    <text x="{key_left + key_width / 2}" y="{key_top - key_margin - 12}" font-size="34" font-style="italic" text-anchor="middle">The seams, and each piece's turn</text>

    """
  page.document("Down to the Mekong", made.order, body)
}
