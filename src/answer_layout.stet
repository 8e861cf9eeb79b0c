// Decides where the scene, the hoofprints and the key go on the answer page, in the page's measure.
// The scene is the hollow and the pieces. For a buffalo that faces left, the page is like this:
//
//   |<------------- ground ------------->|
//   |      the scene, with the hollow    |
//   |             : lane :               |
//   |   river    .'           |   key    |
//   |<------- passage ------->|<-column->|
//
// The hoofprints miss the key because they never leave the passage. They run down the lane, and
// then bend toward the river's landing, which is in the passage even beside the widest key. So it's
// enough to keep the lane there, and the scene is shrunk or moved toward the river until it is.
import ./page
import ./paint { unit }
import ./poses { Block }
import ./scatter { Bounds, Point, Scatter }

// The part of the page where the pieces lie.
const ground = Bounds { left: 130, top: 380, right: 1970, bottom: 2010 }
const ground_width = ground.right - ground.left
const ground_height = ground.bottom - ground.top

// The key stands below the ground, with a margin for its letters and numbers.
pub const key_square = 60
pub const key_margin = 50
const key_bottom = 2800

// The river is on the side that the buffalo faces, and the key is on the other.
pub type Side = left | right

// Turns a distance from the left of a space into one from this side of it, or back again.
fn Side.distance(self, x: Int, space: Int) -> Int {
  match self {
    :left => x
    :right => space - x
  }
}

// The left edge of something this wide, which stands `inset` from this side of the ground.
fn Side.left_edge(self, inset: Int, width: Int) -> Int {
  ground.left + @distance(inset, ground_width - width)
}

// The scene's origin on the page, and how wide its squares are there.
pub data Placement { origin: Point, square_size: Int }

// The hoofprints start at `gate`, and keep to their lane as far down as `lane_bottom`. The gate's x
// is from the river's side of the page, as river.stet has it. `key` is around the key's grid.
pub data Layout { river_side: Side, scene: Placement, gate: Point, lane_bottom: Int, key: Bounds }

// Makes the scene as large and as central as it can be, with all of its lane in the passage.
fn place_scene(scatter: Scatter, river_side: Side, passage: Int) -> Placement {
  Bounds { left, top, right, bottom } = scatter.bounds
  (width, height) = (right - left, bottom - top)

  // How far the scene reaches from its river side to the far edge of the lane.
  lane_reach = river_side.distance(scatter.gate.x - left, width) + unit
  size_on_ground = min(ground_width * unit / width, ground_height * unit / height)
  size = min(size_on_ground, passage * unit / lane_reach)

  scaled_width = width * size / unit
  inset = min((ground_width - scaled_width) / 2, passage - lane_reach * size / unit)
  x = river_side.left_edge(inset, scaled_width) - left * size / unit
  y = (ground.top + ground.bottom - (top + bottom) * size / unit) / 2
  Placement { origin: Point { x, y }, square_size: size }
}

// Where a point of the scene is on the page.
fn Placement.on_page(self, point: Point) -> Point {
  Point {
    x: @origin.x + point.x * @square_size / unit,
    y: @origin.y + point.y * @square_size / unit,
  }
}

pub fn Layout.new(block: Block, scatter: Scatter) -> Layout {
  river_side: Side = if block.is_mirrored { :right } else { :left }
  column = key_margin + key_square * block.width
  passage = ground_width - column
  column_left = river_side.left_edge(passage, column)
  key = Bounds {
    left: column_left + key_margin,
    top: key_bottom - key_square * block.height,
    right: column_left + column,
    bottom: key_bottom,
  }

  scene = place_scene(scatter, river_side, passage)
  gate = scene.on_page(scatter.gate)
  below_pieces = scene.on_page(Point { ..scatter.gate, y: scatter.bounds.bottom + unit / 3 })
  Layout {
    river_side,
    scene,
    gate: Point { ..gate, x: river_side.distance(gate.x, page.width) },
    lane_bottom: below_pieces.y,
    key,
  }
}
