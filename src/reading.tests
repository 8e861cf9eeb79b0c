// Reads a drawing back, as a person would read it off the page.
import ./grid { Direction, Square, Squares }
import ./puzzle { Thumbprint }

// The text between the first `open` and the next `close`.
pub fn between(text: Str, open: Str, close: Str) -> Str {
  rest = text.cut_text(open).1 else panic("there's no {open}")
  rest.cut_text(close).0
}

// What follows each place where `mark` appears.
pub fn after_each(text: Str, mark: Str) -> List<Str> { copy text.split_text(mark).list()[1..] }

fn number(text: Str) -> Int { text.to_int() else panic("{text} isn't a number") }

fn square_at(x: Str, y: Str) -> Square { Square { x: number(x) / 100, y: number(y) / 100 } }

// The two numbers of the first `translate`.
pub fn translation(svg: Str) -> (Int, Int) {
  place = between(svg, "translate(", ")").words().list()
  (number(place[0]), number(place[1]))
}

pub fn washed_squares(svg: Str) -> Squares {
  Squares.of(after_each(svg, "class=\"wash\"").map(rest => {
    square_at(between(rest, " x=\"", "\""), between(rest, " y=\"", "\""))
  }))
}

// Each thumbprint, with the turn that's printed on it.
pub fn thumbprints(svg: Str) -> List<(Int, Thumbprint)> {
  after_each(svg, "class=\"thumbprint\"").map(rest => {
    place = between(rest, "translate(", ")").words().list()
    direction: Direction = match between(rest, "class=\"arrow\" transform=\"rotate(", ")") {
      "0" => :up
      "90" => :right
      "180" => :down
      "270" => :left
      else => panic("the arrow is crooked")
    }

    size = number(between(between(rest, "class=\"size\"", "/text"), ">", "<"))
    turn = between(between(rest, "class=\"turn\"", "/text"), ">", "<")
    print = Thumbprint { square: square_at(place[0], place[1]), size, direction }
    (number(turn[..turn.size - 2]), print)
  })
}
