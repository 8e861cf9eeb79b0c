import ./solver { Reason }

expect [0, 1, 2, 3, 10, 11, 12, 20].map(turn => "{turn + 1}{turn_suffix(turn)}").join(" ")
  == "1st 2nd 3rd 4th 11th 12th 13th 21st"

fn said(reason: Reason, picture: Str) -> Text? {
  (takes, loses) = (Squares.marked(picture, "+"), Squares.marked(picture, "-"))
  describe(Step { reason, turn: 1, takes, loses })
}

test "a step names its piece and its squares" {
  expect said(:only_taker, ".+\n+.") == "Only the 2nd piece can get B1 A2."
  expect said(:too_far, "-") is none
  opening = "The 2nd piece has only a few shapes. Of those that leave the others room,"
  expect said(:few_shapes, "+") == "{opening} all have A1."
  expect said(:few_shapes, "-") == "{opening} none has A1."
  expect said(:few_shapes, "+-") == "{opening} all have A1, and none has B1."
}
