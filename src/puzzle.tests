import ./model

fn works(picture: Str, arrows: Str) -> Bool {
  (puzzle, pieces) = model.read_mold(picture, arrows)
  expect is_answer(puzzle, pieces) == model.comes_apart(puzzle, pieces)
  Mold.of(puzzle, pieces) is not none
}

test "a piece can't strike the buffalo, however far off it is" {
  expect works("Bb#\nAaa", "v<")
  expect not works("Bb#\nAaa", "v>")
  expect not works("A..............#", ">")
}

test "a piece can pass through one that has gone, but not one that's waiting" {
  expect works("#B#\nAaa", "<v")
  expect not works("#A#\nBbb", "v<")
}

test "a piece can't be in two parts, even if their corners touch" {
  expect not works("AB\nba", "vv")
  expect not works("ABa", "vv")
}

test "the pieces have to match the thumbprints, and share out all the clay" {
  (puzzle, pieces) = model.read_mold("AabB", "vv")
  expect is_answer(puzzle, pieces)
  expect not is_answer(puzzle, pieces[..1])
  expect not is_answer(puzzle, pieces.reversed())
  expect not is_answer(puzzle, model.read_mold("AaaB", "vv").1)
  expect not is_answer(Puzzle { ..puzzle, clay: Squares.rectangle(5, 1) }, pieces)
  expect not is_answer(Puzzle { ..puzzle, clay: Squares.rectangle(3, 1) }, pieces)

  (crowded, _) = model.read_mold("AaB\n..b", "vv")
  overlapping = [Squares.from_picture("##", "#"), Squares.from_picture(".##", "#")]
  expect not is_answer(Puzzle { ..crowded, clay: Squares.rectangle(3, 1) }, overlapping)
}

test "the check agrees with the model on every way to fill a small grid" {
  for filling in 0..81 {
    symbols = [1, 3, 9, 27].map(place => "{Char("#ab".bytes[filling / place % 3])}")
    for first in "^>v<".chars {
      for second in "^>v<".chars {
        _ = works("{symbols[0]}A{symbols[1]}\n{symbols[2]}{symbols[3]}B", "{first}{second}")
      }
    }
  }
}

test "the model finds every answer" {
  expect model.every_answer(model.read_mold("Aa\nbB", ">v").0).size == 1
  expect model.every_answer(model.read_mold("Aa\nbB", "^>").0).size == 2
  expect model.every_answer(model.read_mold("Aa#\nbB#", "^>").0).size == 0
}
