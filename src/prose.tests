// Reads the sentences of a walkthrough or a hint, as the person in pencil.tests would. It uses none
// of the code that writes them.
import ./grid { Square, Squares }
import ./pencil { Paper }

fn square_named(word: Str) -> Square? {
  x = try "ABCDEFGHIJKLMNOP".find(word[0])
  row = try word[1..].to_int()
  Square { x, y: row - 1 }
}

const punctuation = ascii_set(",.")

// The piece that a sentence is about, the squares that it gives it, and those that it rules out.
pub fn read_sentence(sentence: Str) -> (Int, Squares, Squares) {
  var turns = List<Int>(), takes = Squares(), loses = Squares(), is_denial = false
  for word in sentence.words().map(it => it.trim_chars(punctuation)) {
    if word is "can't" | "none" { is_denial = true }
    if word == "without" { is_denial = false }
    if word[0].is_digit() {
      turns.push((word[..word.size - 2].to_int() else panic("not a turn")) - 1)
    }

    square = square_named(word) else continue
    if is_denial { loses.add(square) } else { takes.add(square) }
  }

  expect turns.size == 1
  (turns[0], takes, loses)
}

// Whether the sentence follows from what's on the paper, by the reason that it gives and no other.
fn follows(paper: Paper, sentence: Str) -> Bool {
  (turn, taken, lost) = read_sentence(sentence)
  (takes, loses) = (taken.list(), lost.list())
  if sentence.starts_with("Only the") {
    takes.all(square => paper.takers(square) == [turn])
  } else if sentence.contains("has just enough room") {
    paper.has_just_enough(turn, takes)
  } else if sentence.contains("can only grow into") {
    takes.size == 1 and paper.ways_to_grow(turn, sentence.contains("From its thumbprint")) == takes
  } else if sentence.contains("strike a waiting piece") {
    loses.all(square => paper.strikes_waiting(turn, square))
  } else if sentence.contains("block an earlier piece") {
    loses.all(square => paper.blocks_earlier(turn, square))
  } else if sentence.contains("can't be finished without") {
    takes.all(square => paper.is_needed(turn, square))
  } else if sentence.contains("only later pieces can get") {
    loses.all(square => paper.strikes_later_clay(turn, square))
  } else {
    var shapes = paper.shapes(turn)
    expect sentence.contains("only a few shapes")
    if shapes.size > 4 { return false }
    if sentence.contains("leave the others room") {
      shapes.retain(shape => paper.crowded_out(turn, shape).is_empty())
    }

    if sentence.contains("no square out of their reach") {
      shapes.retain(shape => paper.stranded(turn, shape).is_empty())
    }

    not shapes.is_empty()
      and shapes.all(shape => takes.all(it => shape.has(it)) and not loses.any(it => shape.has(it)))
  }
}

// The sentences that a reader would have to take on trust.
pub fn leaps(take paper: Paper, sentences: [Text]) -> List<Text> {
  var found = List<Text>()
  for sentence in sentences {
    if not follows(paper, sentence) { found.push(sentence) }
    (turn, takes, loses) = read_sentence(sentence)
    paper.write(turn, takes.list(), loses.list())
  }

  found
}

fn names(squares: [Square]) -> Text { Squares.of(squares).list().map(it => it.name()).join(" ") }

table suffix(number: Int) -> Str {
  1 or 21 => "st"
  2 or 22 => "nd"
  3 or 23 => "rd"
  else    => "th"
}

// The sentences, with the shapes that a person would list under them.
pub fn with_shapes(take paper: Paper, sentences: [Text]) -> Text {
  var text = ""
  for sentence in sentences {
    text += "{sentence}\n"
    (turn, takes, loses) = read_sentence(sentence)
    if sentence.contains("few shapes") {
      // The model tries each square in reading order, with it before without it.
      for shape in paper.shapes(turn) {
        stranded = paper.stranded(turn, shape)
        verdict = if paper.crowded_out(turn, shape).first() is some(other) {
          "no room for the {other + 1}{suffix(other + 1)} piece"
        } else if stranded.is_empty() {
          "fits"
        } else {
          "strands {names(stranded)}"
        }

        text += "  {names(shape)}: {verdict}\n"
      }
    }

    paper.write(turn, takes.list(), loses.list())
  }

  text
}
