import ./poses { Pose }
import ./reading

test "the page shows just the puzzle's clay and thumbprints" {
  set_time_limit(120s)
  order = Order { number: 2, grade: :easy, pose: each(Pose.all) }
  made = maker.make(order)
  puzzle = made.mold.puzzle
  svg = draw(order, made.block, puzzle)
  mold = reading.between(svg, "id=\"mold\"", "id=\"rules\"")
  expect reading.washed_squares(mold) == puzzle.clay
  expect reading.thumbprints(mold)
    == List.filled_by(puzzle.thumbprints.size, turn => (turn + 1, puzzle.thumbprints[turn]))
  expect svg.contains("No. 2 · easy · {order.pose}")
}
