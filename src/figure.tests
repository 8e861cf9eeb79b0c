import random
import ./poses { Margin }
import ./reading

fn curled_block(is_mirrored: Bool) -> Block {
  var rng = random.new(1)
  Block { ..Block.around(:curled, Margin { columns: 2, rows: 2 }, edit rng), is_mirrored }
}

// A round back can't follow the squares' edges, but mustn't leave a square in doubt.
test "the curled buffalo covers a third or more of its own squares, and a tenth at most of others" {
  block = curled_block(each(false, true))
  cover = reading.cover(each(buffalo(block, :umber), hollow(block)).text())
  for square in block.buffalo().list() { expect cover.get(square) is some(share) and share > 33 }
  for square, share in cover { expect block.buffalo().has(square) or share <= 10 }
}

test "the curled buffalo has its eyes shut, in each color" {
  color = each(Color.all)
  svg = buffalo(curled_block(false), color).text()
  expect svg.contains(shut_eyes.text()) and not svg.contains(open_eyes.text())
  expect svg.contains("fill=\"{color.near}\"")
}
