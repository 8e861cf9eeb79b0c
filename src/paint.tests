import ./puzzle_page
import ./reading
import ./samples

type Line = Int where 0 <= it < 5

expect rulings(Squares.from_picture("##\n#.", "#")) == "M100 0v100M0 100h100"

expect outline(Squares.from_picture("#", "#"), 5, 10)
  == "M85 5Q95 5 95 15L95 85Q95 95 85 95L15 95Q5 95 5 85L5 15Q5 5 15 5Z"

test "a hole has its own ring, and so does a part that only touches at a corner" {
  expect rings(Squares.from_picture("###\n#.#\n###", "#")).map(ring => ring.size) == [4, 4]
  expect rings(Squares.from_picture("#.\n.#", "#")).map(ring => ring.size) == [4, 4]
}

test "an outline encloses exactly its squares" (places: List<(Line, Line)>) {
  squares = Squares.of(places.map(((x, y)) => Square { x, y }))
  all_rings = rings(squares)
  for square in Squares.rectangle(5, 5).list() {
    var crossings = 0
    for ring in all_rings {
      for index, from in ring {
        to = ring[(index + 1) % ring.size]
        if from.x <= square.x and min(from.y, to.y) <= square.y < max(from.y, to.y) {
          crossings += 1
        }
      }
    }

    expect (crossings % 2 == 1) == squares.has(square)
  }
}

// The share of light that a color reflects, as WCAG defines it.
fn luminance(color: [F64]) -> F64 {
  linear = color.map(channel => ((channel / 255.0 + 0.055) / 1.055).pow(2.4))
  0.2126 * linear[0] + 0.7152 * linear[1] + 0.0722 * linear[2]
}

fn painted(under: [F64], pigment: Pigment, strength: F64) -> List<F64> {
  over = [pigment.red, pigment.green, pigment.blue]
  List.filled_by(3, at => under[at] + (F64(Int(over[at])) - under[at]) * strength)
}

test "a soft gray pencil shows clearly on the darkest square" {
  washed = painted([255.0, 255.0, 255.0], ochres[each(0..ochres.size)], strongest_wash)
  darkest = painted(washed, ochres[each(0..ochres.size)], strongest_puddle)
  expect (luminance(darkest) + 0.05) / (luminance([90.0, 90.0, 90.0]) + 0.05) >= 4.5
}

test "no square is painted more strongly than the strongest wash and puddle" (seed: Int) {
  var rng = random.new(seed)
  markup = washes(Squares.rectangle(3, 2), edit rng)
  strengths = markup.text().split_text("opacity=\"").list()[1..].map(rest => rest[..4].to_float())
  expect strengths.size == 12
  for at, strength in strengths {
    limit = if at % 2 == 0 { strongest_wash } else { strongest_puddle }
    expect strength is some(amount) and amount <= limit
  }
}

test "pencil shows on every square of a real page, in the colors that are written there" {
  sample = samples.each_one()
  puzzle = sample.mold().puzzle
  svg = puzzle_page.draw(sample.order, sample.block(), puzzle)
  squares = reading.after_each(svg, "class=\"wash\"")
  expect squares.size == puzzle.clay.size()
  for square in squares {
    var color: List<F64> = [255.0, 255.0, 255.0]
    for coat in reading.after_each(square.cut_text("</g>").0, " fill=\"#") {
      channels =
        [0, 2, 4].map(at => u8(coat[at..at + 2].parse_digits(16) else panic("not a color")))
      strength = reading.attribute(coat, "opacity").to_float() else panic("not an opacity")
      color = painted(
        color,
        Pigment { red: channels[0], green: channels[1], blue: channels[2] },
        strength,
      )
    }

    expect color[0] > color[1] > color[2]  // It's an ochre.
    expect (luminance(color) + 0.05) / (luminance([90.0, 90.0, 90.0]) + 0.05) >= 4.5
  }
}
