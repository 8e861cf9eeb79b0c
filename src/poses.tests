import ./grid { Direction }
import ./model

fn ways_out(block: Block, square: Square) -> List<Direction> {
  buffalo = block.buffalo()
  Direction.all.filter(direction => model.can_pull([square], direction, it => buffalo.has(it)))
}

fn block_for(pose: Pose, is_mirrored: Bool) -> Block {
  var rng = random.new(1)
  Block { ..Block.around(pose, Margin { columns: 3, rows: 3 }, edit rng), is_mirrored }
}

test "the buffalo is all one piece, and no clay is locked in" {
  block = block_for(each(Pose.all), each(false, true))
  expect Squares.of(block.buffalo().list()[..1]).flood(block.buffalo()) == block.buffalo()
  for square in block.clay().list() { expect not ways_out(block, square).is_empty() }
}

test "a horn hooks over one square, which can only go sideways" {
  block = block_for(each(Pose.all), each(false, true))
  expect block.under_horn().size() == 1
  square = block.under_horn().list()[0]
  expect block.buffalo().has(square.next(:up))
  expect ways_out(block, square) == [:left] or ways_out(block, square) == [:right]
}

test "the clay under the belly can only go down" {
  block = block_for(each(Pose.all), each(false, true))
  expect block.under_belly().size() >= 2
  for square in block.under_belly().list() {
    expect block.buffalo().has(square.next(:up)) and ways_out(block, square) == [:down]
  }
}

test "clay surrounds the buffalo" (pose: Pose, seed: Int) {
  var rng = random.new(seed)
  block = Block.around(pose, Margin { columns: each(2, 3), rows: each(2, 3) }, edit rng)
  expect block.buffalo()
    .list()
    .all(square => 0 < square.x < block.width - 1 and 0 < square.y < block.height - 1)
}

test "the curled buffalo is at least 8 squares wide and 7 tall" {
  squares = block_for(:curled, each(false, true)).buffalo().list()
  expect Set.of(squares.map(square => square.x)).size >= 8
  expect Set.of(squares.map(square => square.y)).size >= 7
}
