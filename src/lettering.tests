// Works out how much room each piece of text takes on a page, in the widest font that's promised.
import ./reading { attribute, between }

// How wide each character is, from the space to the tilde, in thousandths of the type's size. Each
// is the widest of DejaVu Serif and Liberation Serif, upright or italic. Kerning is left out.
const advances: List<Int> = [
  318, 402, 460, 838, 637, 951, 891, 275, 391, 391, 500, 838, 318, 338, 318, 337,
  637, 637, 637, 637, 637, 637, 637, 637, 637, 637, 337, 337, 838, 838, 838, 537,
  1000, 723, 735, 766, 802, 730, 694, 799, 873, 396, 444, 748, 665, 1024, 875, 820,
  673, 820, 753, 686, 667, 843, 723, 1028, 723, 723, 695, 391, 337, 391, 838, 500,
  500, 597, 641, 561, 641, 592, 371, 641, 645, 320, 311, 606, 320, 949, 645, 603,
  641, 641, 479, 514, 402, 645, 565, 856, 564, 565, 527, 637, 337, 637, 838,
]

fn advance(char: Char) -> F64 {
  F64(if char == '·' { 318 } else { advances[Int(char) - 32] }) / 1000.0
}

pub data Lettering { text: Text, left: F64, top: F64, right: F64, bottom: F64 }

// How far it is from the nearest edge of an A4 sheet, in millimeters.
pub fn Lettering.margin(self) -> F64 {
  min(min(@left, 2100.0 - @right), min(@top, 2970.0 - @bottom)) / 10.0
}

pub fn Lettering.overlaps(self, other: Lettering) -> Bool {
  @left < other.right and other.left < @right and @top < other.bottom and other.top < @bottom
}

fn amount(text: Str) -> F64 { text.to_float() else panic("{text} isn't a number") }

// An attribute of the innermost tag that has it.
fn inherited(tags: [Str], name: Str) -> Text? {
  attribute(try tags.last_where(tag => tag.contains(" {name}=")), name)
}

// Where it ends up, inside a group with this tag. No text is turned or mirrored.
fn Lettering.moved(self, tag: Str) -> Lettering {
  if not tag.contains(" transform=") { return self }
  expect not tag.contains("rotate(")
  (dx, dy) = reading.translation(tag)
  scale = if tag.contains("scale(") { amount(between(tag, "scale(", ")")) } else { 1.0 }
  Lettering {
    text: @text,
    left: F64(dx) + scale * @left,
    top: F64(dy) + scale * @top,
    right: F64(dx) + scale * @right,
    bottom: F64(dy) + scale * @bottom,
  }
}

// The last of the tags is the text's own, and the others are those of the groups around it.
fn measure(text: Str, tags: [Str]) -> Lettering {
  size = amount(inherited(tags, "font-size") else panic("{text} has no size"))
  spacing = amount(inherited(tags, "letter-spacing") else "0")
  var width = 0.0
  for char in text.chars { width += advance(char) * size + spacing }
  if inherited(tags, "textLength") is some(length) { width = amount(length) }

  (x, y) = (amount(inherited(tags, "x") else "0"), amount(inherited(tags, "y") else "0"))
  left = match (inherited(tags, "text-anchor") else "start")[..] {
    "start" => x
    "middle" => x - width / 2.0
    else => panic("{text} has an unknown anchor")
  }

  depth = if text.find_in(descenders) is none { 0.02 } else { 0.24 }
  var lettering = Lettering {
    text,
    left,
    top: y - 0.76 * size,
    right: left + width,
    bottom: y + depth * size,
  }

  for tag in reverse tags { lettering = lettering.moved(tag) }
  lettering
}

const descenders = ascii_set("fgjpqyJQ,;()")

// All the text of a drawing.
pub fn all(svg: Str) -> List<Lettering> {
  var groups = List<Str>(), found = List<Lettering>()
  for stretch in svg.split('<') {
    (tag, some(content)) = stretch.cut('>') else continue
    if tag == "g" or tag.starts_with("g ") { groups.push(tag) }
    if tag == "/g" { _ = groups.pop() }
    if tag.starts_with("text ") {
      found.push(measure(content.replace("&#39;", "'"), groups + [tag]))
    }
  }

  found
}

test "text is measured where it ends up, with what it inherits" {
  svg = `<g transform="translate(500 90) scale(2.00)" font-size="50" text-anchor="middle">`
    + `<g></g><text x="10" y="40" textLength="30">1st</text></g>`
  expect all(svg)
    == [Lettering { text: "1st", left: 490.0, top: 94.0, right: 550.0, bottom: 172.0 }]
}

test "a line is as long as Chromium sets it in DejaVu Serif, or a little longer" {
  line = "Each piece is joined side to side, and has one thumbprint. This one marks a piece"
  expect 2.0 < all("<text x='460' y='2350' font-size='39'>{line}</text>")[0].margin() <= 2.9
}
