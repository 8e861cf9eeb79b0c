import ./answer_page
import ./lettering
import ./maker { Made, Number }
import ./poses { Pose }
import ./puzzle_page
import ./reading
import ./samples { Sample }

// The sample's puzzle, under another number.
fn renumbered(sample: Sample, number: Number) -> Made {
  Sample { ..sample, order: Order { ..sample.order, number } }.made()
}

fn expect_clear_text(made: Made) {
  puzzle = puzzle_page.draw(made.order, made.block, made.mold.puzzle)
  for svg in [puzzle, answer_page.draw(made)] {
    texts = lettering.all(svg)
    expect texts.size == svg.count("</text>")
    expect texts.filter(it => it.margin() < 10.0).map(it => it.text) == []
    for at, text in texts {
      expect texts[..at].filter(it => it.box.overlaps(text.box)) == []
    }
  }

  // The lines under the grid keep to the right of the sample thumbprint.
  rules = reading.group(puzzle, "id=\"rules\"")
  legend = reading.group(rules, "translate(")
  legend_box = reading.transform_of(legend).grid(1, 1)
  lines = lettering.all(rules.replace(legend, "") + reading.group(puzzle, "id=\"help\""))
  expect lines.all(line => line.box.left >= legend_box.right + 20.0)

  // The longest of them are there in full, so that their margins were measured.
  Order { number, grade, pose } = made.order
  command = "Stuck? Run: buffalo hint {number} --grade {grade} --pose {pose}"
  for start in ["Each piece is joined", "On its turn", command] {
    expect lines.any(line => line.text.starts_with(start))
  }
}

test "no text on either page overlaps another, or comes within 10 mm of an edge" {
  // All digits are equally wide, so no number is longer than the largest.
  expect_clear_text(renumbered(samples.each_one(), each(0, Int.max_value())))
}

test "any number's pages keep their text apart, and 10 mm from each edge" (
  number: Number,
  pose: Pose,
) {
  set_time_limit(120s)
  expect_clear_text(maker.make(Order { number, grade: :easy, pose }))
}
