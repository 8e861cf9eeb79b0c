// Works out how much room each piece of text takes on a page, in the widest font that's promised.
import ./geometry { Rect, amount }
import ./reading { Element }

// How wide each character is, from the space to the tilde, in thousandths of the type's size. Each
// is the widest of DejaVu Serif and Liberation Serif, upright or italic. Kerning is left out.
const advances: List<Int> = [
  318, 402, 460, 838, 637, 951, 891, 275, 391, 391, 500, 838, 318, 338, 318, 337,
  637, 637, 637, 637, 637, 637, 637, 637, 637, 637, 337, 337, 838, 838, 838, 537,
  1000, 723, 735, 766, 802, 730, 694, 799, 873, 396, 444, 748, 665, 1024, 875, 820,
  673, 820, 753, 686, 667, 843, 723, 1028, 723, 723, 695, 391, 337, 391, 838, 500,
  500, 597, 641, 561, 641, 592, 371, 641, 645, 320, 311, 606, 320, 949, 645, 603,
  641, 641, 479, 514, 402, 645, 565, 856, 564, 565, 527, 637, 337, 637, 838,
]

fn advance(char: Char) -> F64 {
  F64(if char == '·' { 318 } else { advances[Int(char) - 32] }) / 1000.0
}

pub data Lettering { text: Text, box: Rect }

// How far it is from the nearest edge of an A4 sheet, in millimeters.
pub fn Lettering.margin(self) -> F64 { @box.margin_in(Rect(0, 0, 2100, 2970)) / 10.0 }

const descenders = ascii_set("fgjpqyJQ,;()")

fn measure(element: Element) -> Lettering {
  text = element.content.replace("&#39;", "'")
  size = amount(element.inherited("font-size") else panic("{text} has no size"))
  spacing = amount(element.inherited("letter-spacing") else "0")
  var width = 0.0
  for char in text.chars { width += advance(char) * size + spacing }
  if element.inherited("textLength") is some(length) { width = amount(length) }

  (x, y) = (amount(element.inherited("x") else "0"), amount(element.inherited("y") else "0"))
  left = match (element.inherited("text-anchor") else "start")[..] {
    "start" => x
    "middle" => x - width / 2.0
    else => panic("{text} has an unknown anchor")
  }

  depth = if text.find_in(descenders) is none { 0.02 } else { 0.24 }
  box = Rect { left, top: y - 0.76 * size, right: left + width, bottom: y + depth * size }
  Lettering { text, box: element.transform().rect(box) }
}

// All the text of a drawing.
pub fn all(svg: Str) -> List<Lettering> { reading.elements(svg, "text").map(text => measure(text)) }

test "text is measured where it ends up, with what it inherits" {
  svg = `<g transform="translate(500 90) scale(2.00)" font-size="50" text-anchor="middle">`
    + `<g></g><text x="10" y="40" textLength="30">1st</text></g>`
  expect all(svg) == [Lettering { text: "1st", box: Rect(490, 94, 550, 172) }]
}

test "a line is as long as Chromium sets it in DejaVu Serif, or a little longer" {
  line = "Each piece is joined side to side, and has one thumbprint. This one marks a piece"
  expect 2.0 < all("<text x='460' y='2350' font-size='39'>{line}</text>")[0].margin() <= 2.9
}
