// What the two pages share: the sheet, its heading and the thumbprints. A page is A4, and is
// measured in tenths of a millimeter.
import markup
import random
import ./figure { Color }
import ./grid { Direction, Squares }
import ./maker { Order }
import ./paint { unit }
import ./poses { Block }
import ./puzzle { Thumbprint }
import ./words

pub const width = 2100
pub const height = 2970

// A whole SVG file.
pub fn document(title: Str, order: Order, body: Html) -> Text {
  caption = words.caption(order)
  svg: Html = """
    <svg xmlns="http://www.w3.org/2000/svg" width="210mm" height="297mm" viewBox="0 0 {width} {height}" font-family="Palatino, 'Palatino Linotype', 'Liberation Serif', serif" fill="#3a2a22">
    <title>{title} · {caption}</title>
    {paint.materials}
    <rect width="{width}" height="{height}" fill="#fff"/>
    <text x="{width / 2}" y="230" font-size="108" font-style="italic" text-anchor="middle">{title}</text>
    <text x="{width / 2}" y="310" font-size="42" letter-spacing="3" text-anchor="middle" fill="#86462c">{caption}</text>
    {body}</svg>

    """
  svg.xml()
}

// The brush has its own random numbers, so that changing a picture can't change a puzzle.
pub fn brush(order: Order) -> random.Rng { random.new(order.number) }

pub fn color_for(order: Order) -> Color { Color.all[order.number % Color.all.size] }

// Moves a drawing to (x, y), and scales it so that each of its squares is `square_size` wide.
pub fn placed(x: Int, y: Int, square_size: Int, drawing: Html) -> Html {
  scale = (F64(square_size) / F64(unit)).to_fixed(2)
  "<g transform='translate({x} {y}) scale({scale})'>\n{drawing}</g>\n"
}

pub const line_height = 52

// Lines of text, with the first one's baseline at y.
pub fn paragraph(x: Int, y: Int, lines: Str) -> Html {
  var rows = List<Html>()
  for row, line in lines.lines() {
    rows.push("<text x='{x}' y='{y + line_height * row}' font-size='39'>{line}</text>\n")
  }

  Html.join(rows)
}

// The letters over the columns and the numbers beside the rows.
pub fn labels(block: Block, font_size: Int) -> Html {
  var texts = List<Html>()
  for x in 0..block.width {
    texts.push("<text x='{x * unit + unit / 2}' y='-16'>{grid.column_name(x)}</text>")
  }

  for y in 0..block.height {
    baseline = y * unit + unit / 2 + font_size * 3 / 8
    texts.push("<text x='{-4 - font_size}' y='{baseline}'>{y + 1}</text>")
  }

  "<g font-size='{font_size}' text-anchor='middle' fill='#8d7760'>{texts}</g>\n"
}

// Broken ovals, one inside another, tilted as the thumb happened to land.
fn ridges(edit rng: random.Rng) -> Html {
  var ovals = List<Html>()
  for radius in 6..=36 by 5 {
    dashes = "{rng.between(30, 90)} 4 {rng.between(10, 50)} 3"
    ovals.push(
      "<ellipse cy='{(36 - radius) / 6}' rx='{radius - 1}' ry='{radius + 5}' stroke-dasharray='{dashes}'/>"
    )
  }

  """
    <g transform="rotate({rng.between(-28, 28)})" fill="none" stroke="#b5562c" stroke-width="2.2" opacity="0.42"><ellipse rx="36" ry="42" fill="#e9a074" stroke="none" opacity="0.45"/>{ovals}</g>
    """
}

// The print in its square, with an arrow. The lettering is placed from the square's middle.
fn stamp(print: Thumbprint, lettering: Html, edit rng: random.Rng) -> Html {
  (x, y) = (print.square.x * unit + unit / 2, print.square.y * unit + unit / 2)
  angle = match print.direction {
    :up => 0
    :right => 90
    :down => 180
    :left => 270
  }

  """
    <g class="thumbprint" transform="translate({x} {y})" text-anchor="middle" font-family="Helvetica, Arial, 'Liberation Sans', sans-serif" font-weight="bold">
    {ridges(edit rng)}
    <path class="arrow" transform="rotate({angle})" d="M0 -48L13 -29L0 -33L-13 -29Z" fill="#1f3f66"/>
    {lettering}
    </g>

    """
}

// A print with the piece's size and its turn.
pub fn thumbprint(print: Thumbprint, turn: Int, edit rng: random.Rng) -> Html {
  lettering: Html = """
    <text class="size" y="5" font-size="38">{print.size}</text>
    <text class="turn" y="25" font-size="20" fill="#1f3f66">{words.ordinal(turn)}</text>
    """
  stamp(print, lettering, edit rng)
}

// The type of a scattered piece's turn is this many hundredths of a square, unless that would be
// below `smallest_turn_type` on the page, which is a little over the 2.5 mm that it has to be.
const usual_turn_type = 40
const smallest_turn_type = 26

// Each character of the turn gets this much of the type's size, but the whole of it has to leave
// 8 hundredths of its square free on either side.
const character_width_percent = 52
const longest_turn_label = unit - 2 * 8

// A thumbprint for a piece whose squares are only `square_size` wide on the page. There the turn
// gets a square of its own, beside the print, and is set narrow if it has to be, but never small.
pub fn small_thumbprint(
  print: Thumbprint,
  turn: Int,
  piece: Squares,
  square_size: Int,
  edit rng: random.Rng,
) -> Html {
  side = [Direction.down, :right, :left, :up].first_where(it => piece.has(print.square.next(it)))
    else panic("the piece has only one square")
  label = words.ordinal(turn)
  font_size = max(usual_turn_type, (smallest_turn_type * unit).ceil_div(square_size))
  length = min(label.size * font_size * character_width_percent / 100, longest_turn_label)
  lettering: Html = """
    <text class="size" y="14" font-size="38">{print.size}</text>
    <text class="turn" x="{side.dx * unit}" y="{side.dy * unit + font_size * 3 / 8}" font-size="{font_size}" textLength="{length}" lengthAdjust="spacingAndGlyphs" fill="#1f3f66">{label}</text>
    """
  stamp(print, lettering, edit rng)
}
