import ./answer_page
import ./lettering
import ./maker { Made, Number }
import ./puzzle_page
import ./samples { Sample }

// The sample's puzzle, under another number.
fn renumbered(sample: Sample, number: Number) -> Made {
  Sample { ..sample, order: Order { ..sample.order, number } }.made()
}

test "in DejaVu Serif, the rules and the longest hint command end 10 mm from the edge" {
  made = renumbered(samples.all[7], Int.max_value())
  start = each(
    "Each piece is joined",
    "On its turn",
    "Stuck? Run: buffalo hint 9223372036854775807 --grade medium --pose sleeping",
  )
  lines = lettering.all(puzzle_page.draw(made.order, made.block, made.mold.puzzle))
  line = lines.first_where(it => it.text.starts_with(start)) else panic("there's no such line")
  expect line.margin() >= 10.0
}
