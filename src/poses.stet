// The buffalo's poses, and the block of clay around one.
import random
import ./grid { Square, Squares }

pub type Pose = standing | walking | resting | sleeping | curled

// The poses that the numbers go through, unless one is chosen. Printed puzzles depend on this list,
// so a new pose stays out of it.
pub const rotation: List<Pose> = [:standing, :walking, :resting, :sleeping]

// # is the buffalo, h is the square that its horn hooks over, and b is the clay under its belly.
// Each picture has at least two rows below the belly, so that there's room for a piece to wait.
fn Pose.picture(self) -> Str {
  match self {
    :standing => """
      #...#.....
      #####.....
      .###h.....
      ..#######.
      ..########
      ..########
      ..##bbb##.
      ..##...##.
      """
    :walking => """
      ..##.......
      .##h.......
      .#########.
      ###########
      ##.########
      ...##bbb##.
      ...##...##.
      """
    :resting => """
      #...#.....
      #####.....
      .###h.....
      ..######..
      ..#######.
      .#########
      .###bb####
      ..........
      """
    :sleeping => """
      ....####.
      #..######
      #########
      h########
      #########
      .###bb###
      ........#
      .......##
      """
    :curled => """
      ....####..
      .########.
      .h########
      .#########
      .#########
      ##########
      ..##bb###.
      ..........
      """
  }
}

pub fn Pose.width(self) -> Int { @picture().lines()[0].size }
pub fn Pose.height(self) -> Int { @picture().lines().size }

// A pose in its grid. `corner` is the top left square of the pose's picture, which faces left
// unless it's mirrored.
pub data Block { pose: Pose, is_mirrored: Bool, corner: Square, width: Int, height: Int }

// How many more columns and rows a grid has than its pose.
pub data Margin { columns: Int, rows: Int } where columns >= 2 and rows >= 2

// Puts the pose in a grid, with at least one square of clay on every side.
pub fn Block.around(pose: Pose, margin: Margin, edit rng: random.Rng) -> Block {
  // An odd row goes under the buffalo, where the clay under the belly has to wait.
  corner = Square { x: rng.between(1, margin.columns - 1), y: margin.rows / 2 }
  (width, height) = (pose.width() + margin.columns, pose.height() + margin.rows)
  Block { pose, is_mirrored: rng.chance(0.5), corner, width, height }
}

// The squares of the grid that have this symbol in the pose's picture.
fn Block.pictured_as(self, symbol: Str) -> Squares {
  last_column = @pose.width() - 1
  Squares.of(Squares.from_picture(@pose.picture(), symbol).list().map(square => Square {
    x: @corner.x + (if @is_mirrored { last_column - square.x } else { square.x }),
    y: @corner.y + square.y,
  }))
}

pub fn Block.buffalo(self) -> Squares { @pictured_as("#") }
pub fn Block.under_horn(self) -> Squares { @pictured_as("h") }
pub fn Block.under_belly(self) -> Squares { @pictured_as("b") }
pub fn Block.clay(self) -> Squares { Squares.rectangle(@width, @height).minus(@buffalo()) }
