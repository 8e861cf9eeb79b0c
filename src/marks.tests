import ./samples

// It has 15 pieces on a grid from A1 to L10.
fn sample_puzzle() -> Puzzle { samples.named(1, :easy, :standing).mold().puzzle }

// Lists each piece that has marks, with its squares.
fn pencilled(marks: [Text]) -> Text {
  var pieces = List<Text>()
  for turn, squares in read(sample_puzzle(), marks) {
    names = squares.list().map(square => square.name())
    if not names.is_empty() { pieces.push("{turn + 1} has {names.join(" ")}") }
  }

  pieces.join(", ")
}

expect pencilled([]) == ""
expect pencilled(["15:L10", "1:A1-A1"]) == "1 has A1, 15 has L10"
expect pencilled(["2:A1", "3:A1"]) == "2 has A1, 3 has A1"
expect pencilled(["02:A01"]) == "2 has A1"

test "corners come in any order and either case, and marks add up" {
  marks = each(
    "12:F8-H9,H10",
    "12:H9-F8,H10",
    "12:h10,f9-H8",
    "12:H8-f9 12:H10",
    "12:H10-H8,H10 12:F8-G9 12:F8-G9",
  )
  expect pencilled(marks.words().map(mark => "{mark}")) == "12 has F8 G8 H8 F9 G9 H9 H10"
}

fn expect_refused(fault: Fault, marks: [Text]) {
  for mark in marks {
    expect read(sample_puzzle(), ["1:H1", mark, "nonsense"]) fails BadMark { mark, fault }
  }
}

test "the first bad mark is refused, with what's wrong with it" {
  expect_refused(:malformed, ["", "1", "A1", "1:", ":A1", "1:A", "1:11", "1:AA1", "1:A1:A2"])
  expect_refused(:malformed, ["1:A1,", "1:,A1", "1:A1-", "1:-A1", "1:A1-A2-A3", "1:A1 A2"])
  expect_refused(:malformed, ["+1:A1", "-1:A1", "1st:A1", "1:A+1", " 1:A1", "1:É1", "1:A１"])
  expect_refused(:malformed, ["99999999999999999999:A1", "1:A99999999999999999999"])
  expect_refused(:no_such_piece, ["0:A1", "16:A1", "9223372036854775807:A1"])
  expect_refused(:not_clay, ["1:B2", "1:A1,B2", "9:A1-C2", "1:A0", "1:A11", "1:M1", "1:Z1"])
  expect_refused(:not_clay, ["1:A1-Q1", "1:A1-A17", "1:A1-A9223372036854775807"])
}

type Column = Int where 0 <= it < 14
type Row = Int where 0 <= it < 12

test "a rectangle is read whole, or refused for any square that isn't clay" (
  a: (Column, Row),
  b: (Column, Row),
) {
  (first, last) = (Square { x: a.0, y: a.1 }, Square { x: b.0, y: b.1 })
  inside = Squares.rectangle(14, 12).list().filter(it => {
    (it.x - first.x) * (it.x - last.x) <= 0 and (it.y - first.y) * (it.y - last.y) <= 0
  })

  (puzzle, mark) = (sample_puzzle(), "7:{first.name()}-{last.name()}")
  if inside.all(square => puzzle.clay.has(square)) {
    expect read(puzzle, [mark])[6].list() == inside
  } else {
    expect_refused(:not_clay, [mark])
  }
}

test "no text makes the reader of marks panic" (start: Text, rest: Text) {
  _ = read(sample_puzzle(), [each("", "1:", "1:A1-") + start + rest]) catch BadMark(_) { [] }
}
