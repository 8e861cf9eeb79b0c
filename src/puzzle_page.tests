import ./geometry { Rect }
import ./maker { Made }
import ./marks
import ./poses { Pose }
import ./reading { group, transform_of }
import ./samples
import ./solver { Reason }

// Where the grid is on the page.
fn grid_box(block: Block, svg: Str) -> Rect {
  transform_of(group(svg, "id=\"mold\"")).grid(block.width, block.height)
}

fn expect_faithful(made: Made) {
  (order, block, puzzle) = (made.order, made.block, made.mold.puzzle)
  svg = draw(order, block, puzzle)
  mold = group(svg, "id=\"mold\"")
  expect reading.washed_squares(mold) == puzzle.clay
  expect reading.thumbprints(mold)
    == List.filled_by(puzzle.thumbprints.size, turn => (turn + 1, puzzle.thumbprints[turn]))
  expect reading.drawn_squares(group(mold, "url(#clay)")) == puzzle.buffalo
  expect svg.contains(">No. {order.number} · {order.grade} · {order.pose}</text>")

  // `explain` names squares by these.
  expect reading.texts(mold.cut_text("url(#watercolor)").0)
    == reading.grid_labels(block.width, block.height)

  // The grid and its labels are on the paper, between the story and the rules, and a square is at
  // least 12 mm wide. The sample thumbprint beside the rules is the highest thing under the grid.
  size = transform_of(mold).square_size()
  expect size >= 120
  box = grid_box(block, svg)
  expect box.is_in(Rect(100 + size / 2, 470 + size / 2, 2000, 2970))
  expect box.bottom + 35.0 <= transform_of(group(svg, "id=\"rules\"")).origin.y
}

test "the puzzle page of each pose shows just its clay and thumbprints" {
  set_time_limit(120s)
  expect_faithful(maker.make(Order { number: 2, grade: :easy, pose: each(Pose.all) }))
}

test "each sample's puzzle page shows just its clay and thumbprints" {
  expect_faithful(samples.each_one().made())
}

fn rules_of(made: Made) -> Text {
  svg = draw(made.order, made.block, made.mold.puzzle)
  lines = reading.after_each(group(svg, "id=\"rules\""), "<text")
  lines.map(line => reading.between(line, ">", "<")).join(" ").replace("&#39;", "'")
}

// What a person has to be told to look for. The easy reasons come straight from the rules.
fn phrases_for(reason: Reason) -> List<Text> {
  match reason {
    :strikes_buffalo | :only_taker | :just_enough | :too_far | :one_way => []
    :strikes_waiting | :in_the_way => []
    :bottleneck => ["can't be finished without"]
    :behind_later_clay => ["only later pieces can get"]
    :few_shapes => ["few shapes", "too little room", "a square that no piece can get"]
  }
}

test "a page names all the reasoning that its grade may need, and none that's harder" {
  made = samples.each_one().made()
  rules_text = rules_of(made)
  for reason in Reason.all {
    for phrase in phrases_for(reason) {
      expect rules_text.contains(phrase) == (Int(reason.grade) <= Int(made.order.grade))
    }
  }
}

test "a page gives its own hint command, and a sample mark that gives nothing away" {
  made = samples.each_one().made()
  Order { number, grade, pose } = made.order
  svg = draw(made.order, made.block, made.mold.puzzle)
  [(_, command), (_, example)] =
    reading.texts(group(svg, "id=\"help\"")) else panic("there aren't two lines")
  expect command.ends_with(" buffalo hint {number} --grade {grade} --pose {pose}")
  expect example.ends_with(" made-up example: 2:A1-D1,A9")

  marked = marks.read(made.mold.puzzle, ["2:A1-D1,A9"])
  expect not made.mold.pieces[1].covers(marked[1])
}

test "the lines below the grid are clear of it, of each other and of the sheet's edge" {
  made = samples.each_one().made()
  svg = draw(made.order, made.block, made.mold.puzzle)
  var floor = grid_box(made.block, svg).bottom + 40.0
  for line in reading.after_each(reading.between(svg, "id=\"rules\"", "</svg>"), "<text x=") {
    baseline = reading.number(reading.attribute(line, "y"))
    size = reading.number(reading.attribute(line, "font-size"))
    expect size >= 39 and F64(baseline - size) >= floor
    floor = F64(baseline + size / 4)
  }

  expect 2700.0 < floor <= 2870.0
}
