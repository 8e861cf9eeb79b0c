// The wording of a puzzle's name, its reasoning, its hints and the complaints about marks.
import ./grid { Square, Squares }
import ./hint { Hint, Reply }
import ./maker { Made, Order }
import ./marks { BadMark }
import ./solver { Step, Verdict }

// A turn as it's written, such as "3rd". Turns count from 0.
pub fn ordinal(turn: Int) -> Text {
  number = turn + 1
  if 11 <= number % 100 <= 13 { return "{number}th" }
  match number % 10 {
    1 => "{number}st"
    2 => "{number}nd"
    3 => "{number}rd"
    else => "{number}th"
  }
}

pub fn caption(order: Order) -> Text { "No. {order.number} · {order.grade} · {order.pose}" }

fn names(squares: Squares) -> Text { squares.list().map(square => square.name()).join(" ") }

fn piece_name(turn: Int) -> Text { "{ordinal(turn)} piece" }

// Returns none for a step that can be seen at a glance, of which there are very many.
fn describe(step: Step) -> Text? {
  piece = piece_name(step.turn)
  (takes, loses) = (names(step.takes), names(step.loses))
  match step.reason {
    :strikes_buffalo | :too_far => none
    :only_taker => "Only the {piece} can get {takes}."
    :just_enough => "The {piece} has just enough room, so it takes {takes}."
    :one_way => "From its thumbprint, the {piece} can only grow into {takes}."
    :strikes_waiting => "The {piece} can't have {loses}, or it would strike a waiting piece."
    :in_the_way => "The {piece} can't have {loses}, or it would block an earlier piece."
    :bottleneck => "The {piece} can't be finished without {takes}."
    :behind_later_clay =>
      "The {piece} can't have {loses}, or it would strike clay that only later pieces can get."
    :few_shapes => {
      var text = "The {piece} has only a few shapes. Of those that leave the others room,"
      text += " and no square out of their reach,"
      if not takes.is_empty() { text += " all have {takes}" }
      if not takes.is_empty() and not loses.is_empty() { text += ", and" }
      if not loses.is_empty() { text += " none has {loses}" }
      text + "."
    }
  }
}

// The grid, with each square's turn. The buffalo's squares have a #.
fn answer_table(made: Made) -> Text {
  var text = "   "
  for x in 0..made.block.width { text += grid.column_name(x).pad_start(3) }
  for y in 0..made.block.height {
    text += "\n" + "{y + 1}".pad_start(2) + " "
    for x in 0..made.block.width {
      owner = made.mold.pieces.find_where(piece => piece.has(Square { x, y }))
      text += (if owner is some(turn) { "{turn + 1}" } else { "#" }).pad_start(3)
    }
  }

  text
}

pub fn walkthrough(made: Made) -> Text {
  steps = made.working.steps.filter_map(step => describe(step))
  """
    Let the Buffalo Go · {caption(made.order)}

    Throughout, a piece can't get a square from which it would strike the buffalo, or one that's out
    of its reach: too far from its thumbprint, by way of squares that it can still get, for the
    squares that it has left to spend.

    {steps.join("\n")}

    Each square's turn to leave:

    {answer_table(made)}

    """
}

fn verdict_text(verdict: Verdict) -> Text {
  match verdict {
    :fits => "fits"
    :no_room(turn) => "no room for the {piece_name(turn)}"
    :strands(squares) => "strands {names(squares)}"
  }
}

fn hint_text(hint: Hint) -> Text {
  var text = ""
  for line in hint.lead_up + [hint.last] {
    text += (describe(line.step) else panic("a hint has a step that's taken for granted")) + "\n"
    for shape in line.shapes {
      text += "  {names(shape.squares)}: {verdict_text(shape.verdict)}\n"
    }
  }

  text
}

// What `hint` prints under the puzzle's name. A nudge names no square.
pub fn reply_text(reply: Reply, is_nudge: Bool) -> Text {
  var text = ""
  match reply {
    :mistakes(wrong) => for turn, squares in wrong {
      if squares.is_empty() { continue }
      text += if is_nudge {
        "Look again at the {piece_name(turn)}.\n"
      } else {
        "The {piece_name(turn)} doesn't have {names(squares)}.\n"
      }
    }
    :finished => text += "Every seam is right. Let the buffalo go!\n"
    :right_so_far(to_go, hint) => {
      text += "Right so far. Squares to go: {to_go}.\n"
      text += if is_nudge {
        "Look at the {piece_name(hint.last.step.turn)}.\n"
      } else {
        hint_text(hint)
      }
    }
  }

  text
}

// Why `hint` refuses a mark for this puzzle. The mark is as it was typed, with nothing escaped.
pub fn complaint(order: Order, bad: BadMark) -> Text {
  fault = match bad.fault {
    :malformed => "isn't written like 2:A1-D1,A9"
    :no_such_piece => "names no piece"
    :not_clay => "includes a square that isn't clay"
  }

  "{caption(order)}: the mark \"{bad.mark}\" {fault}"
}
