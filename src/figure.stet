// Draws the buffalo. Each drawing in art/ is laid out on the squares of its pose's picture.
import markup
import ./grid
import ./paint { unit }
import ./poses { Block, Pose }

const standing: Html = embed "../art/standing.svg"
const walking: Html = embed "../art/walking.svg"
const resting: Html = embed "../art/resting.svg"
const sleeping: Html = embed "../art/sleeping.svg"
const curled: Html = embed "../art/curled.svg"
const face: Html = embed "../art/face.svg"
const open_eyes: Html = embed "../art/open_eyes.svg"
const shut_eyes: Html = embed "../art/shut_eyes.svg"

// The buffalo's color. `far` is for the legs on the far side.
pub table Color | near: Literal | far: Literal {
  terracotta    | "#b0633d"     | "#86462c"
  river_gray    | "#6f7378"     | "#4e5157"
  umber         | "#83604a"     | "#5f4334"
}

fn drawing(pose: Pose) -> Html {
  match pose {
    :standing => "{standing}{face}{open_eyes}"
    :walking => walking
    :resting => "{resting}{face}{open_eyes}"
    :sleeping => "{sleeping}<g transform='translate(0 {unit})'>{face}{shut_eyes}</g>"
    :curled => "{curled}<g transform='translate(34 159) rotate(-70 250 250)'>{face}{shut_eyes}</g>"
  }
}

fn colored(parts: Html, color: Color) -> Html {
  """
    <g fill="{color.near}" color="{color.far}" stroke="#3a2a22" stroke-width="5" stroke-linejoin="round" stroke-linecap="round">
    {parts}</g>

    """
}

// The transform that puts the pose's drawing on its squares.
fn placement(block: Block) -> Text {
  top = block.corner.y * unit
  if block.is_mirrored {
    "translate({(block.corner.x + block.pose.width()) * unit} {top}) scale(-1 1)"
  } else {
    "translate({block.corner.x * unit} {top})"
  }
}

pub fn buffalo(block: Block, color: Color) -> Html {
  "<g transform='{placement(block)}' filter='url(#clay)'>{colored(drawing(block.pose), color)}</g>\n"
}

// The dent that the buffalo leaves behind.
pub fn hollow(block: Block) -> Html {
  "<g class='impression' filter='url(#hollow)'><g transform='{placement(block)}'>{colored(drawing(block.pose), :umber)}</g></g>\n"
}

// The head alone, five squares wide, for a buffalo that's up to its chin in the river.
pub fn head(color: Color) -> Html {
  "<g filter='url(#clay)'>{colored("{face}{shut_eyes}", color)}</g>\n"
}

test "a mirrored drawing covers the same columns, from the other side" {
  corner = grid.Square { x: 2, y: 1 }
  block = Block { pose: :standing, is_mirrored: false, corner, width: 13, height: 10 }
  expect placement(block) == "translate(200 100)"
  expect placement(Block { ..block, is_mirrored: true }) == "translate(1200 100) scale(-1 1)"
}
