import ./answer_page
import ./lettering
import ./maker { Made, Number }
import ./poses { Pose }
import ./puzzle_page
import ./reading
import ./samples { Sample }

// The sample's puzzle, under another number.
fn renumbered(sample: Sample, number: Number) -> Made {
  Sample { ..sample, order: Order { ..sample.order, number } }.made()
}

test "in DejaVu Serif, the rules and the longest hint command end 10 mm from the edge" {
  made = renumbered(samples.named(1, :medium, :sleeping), Int.max_value())
  start = each(
    "Each piece is joined",
    "On its turn",
    "Stuck? Run: buffalo hint 9223372036854775807 --grade medium --pose sleeping",
  )
  lines = lettering.all(puzzle_page.draw(made.order, made.block, made.mold.puzzle))
  line = lines.first_where(it => it.text.starts_with(start)) else panic("there's no such line")
  expect line.margin() >= 10.0
}

fn expect_clear_text(made: Made) {
  puzzle = puzzle_page.draw(made.order, made.block, made.mold.puzzle)
  for svg in [puzzle, answer_page.draw(made)] {
    texts = lettering.all(svg)
    expect texts.size == svg.count("</text>")
    expect texts.filter(it => it.margin() < 10.0).map(it => it.text) == []
    for at, text in texts {
      expect texts[..at].filter(it => it.box.overlaps(text.box)) == []
    }
  }

  // The lines under the grid keep to the right of the sample thumbprint.
  rules = reading.group(puzzle, "id=\"rules\"")
  legend = reading.group(rules, "translate(")
  legend_box = reading.transform_of(legend).grid(1, 1)
  lines = lettering.all(rules.replace(legend, "") + reading.group(puzzle, "id=\"help\""))
  expect lines.all(line => line.box.left >= legend_box.right + 20.0)
}

test "no text on either page overlaps another, or comes within 10 mm of an edge" {
  // All digits are equally wide, so no number is longer than the largest.
  expect_clear_text(renumbered(samples.each_one(), each(0, Int.max_value())))
}

test "nor does it for any number" (number: Number, pose: Pose) {
  set_time_limit(120s)
  expect_clear_text(maker.make(Order { number, grade: :easy, pose }))
}
