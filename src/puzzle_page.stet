// The page to be solved. It's never given the answer, so it can't give a seam away.
import markup
import random
import ./figure
import ./grid { Square }
import ./maker { Order }
import ./page
import ./paint { unit }
import ./poses { Block }
import ./puzzle { Puzzle, Thumbprint }
import ./solver { Grade }

const story = """
  The clay buffalo wants to go down to the Mekong, but its mold has to come apart first.
  Pencil in the seams, so that every ochre square belongs to a piece.
  """

const rules = """
  Each piece is joined side to side, and has one thumbprint. This one marks a piece
  of 5 squares, which pulls away to the right and is the 2nd to leave.
  On its turn, a piece slides straight off the grid. No part of it may strike a piece
  that's still waiting, or the buffalo, which fills every square that isn't ochre.
  """

const medium_reasoning = """
  ask which squares a piece can't be finished without,
  and, rarely, whether it would strike clay that only later pieces can get.
  """

fn advice(grade: Grade) -> Text {
  match grade {
    :easy => "Look for a square that only one piece can get. Mind the turns."
    :medium => "You'll also need to {medium_reasoning}"
    :hard => """
      You may need to {medium_reasoning}
      At times you'll need to sketch a piece's few shapes. Drop any that leaves
      another piece too little room, or leaves a square that no piece can get.
      """
  }
}

// The example is all clay on every grid, but would take a piece of 12 squares to join up. So it's
// right for no puzzle, and can't give a seam away.
fn offer_of_help(order: Order) -> Text {
  """
    Stuck? Run: buffalo hint {order.number} --grade {order.grade} --pose {order.pose}
    Add your own marks, as turn:squares. A made-up example: 2:A1-D1,A9
    """
}

fn board(order: Order, block: Block, puzzle: Puzzle, edit rng: random.Rng) -> Html {
  var prints = List<Html>()
  for turn, print in puzzle.thumbprints { prints.push(page.thumbprint(print, turn, edit rng)) }
  """
    {page.labels(block, 22)}{paint.washes(puzzle.clay, edit rng)}
    <path d="{paint.rulings(puzzle.clay)}" stroke="#c4a05e" stroke-width="1.5"/>
    <path d="{paint.outline(puzzle.clay, 0, 8)}" fill="none" stroke="#6b4a33" stroke-width="4"/>
    {figure.buffalo(block, page.color_for(order))}{prints}
    """
}

// From here, the longest line under the grid ends over 10 mm from the edge, even in DejaVu Serif.
const text_left = 370

// How much room a paragraph takes, with the gap after it.
fn height_of(lines: Str) -> Int { page.line_height * lines.lines().size + 32 }

pub fn draw(order: Order, block: Block, puzzle: Puzzle) -> Text {
  var rng = page.brush(order)

  // The text stands on the foot of the page, and the grid is centered in the room above it.
  closing = "Just one set of seams works, and you never have to guess.\n{advice(order.grade)}"
  help_y = 2780
  closing_y = help_y - height_of(closing)
  rules_y = closing_y - height_of(rules)
  (ceiling, floor) = (550, rules_y - 96)
  size = min(1740 / block.width, (floor - ceiling) / block.height)
  (left, top) = ((page.width - size * block.width) / 2, (ceiling + floor - size * block.height) / 2)
  mold = page.placed(left, top, size, board(order, block, puzzle, edit rng))

  sample = Thumbprint { square: Square { x: 0, y: 0 }, size: 5, direction: :right }
  legend = page.placed(text_left - 220, rules_y - 25, 170, page.thumbprint(sample, 1, edit rng))
  body: Html = """
    <g text-anchor="middle">{page.paragraph(page.width / 2, 405, story)}</g>
    <g id="mold">{mold}</g>
    <g id="rules">{legend}{page.paragraph(text_left, rules_y, rules)}{page.paragraph(text_left, closing_y, closing)}</g>
    <g id="help" fill="#86462c">{page.paragraph(text_left, help_y, offer_of_help(order))}</g>

    """
  page.document("Let the Buffalo Go", order, body)
}
