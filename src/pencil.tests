import ./driver { Game }
import ./gifts { Item }
import ./samples { cheryl, find }

fn moved(from: Item, direction: Direction) -> Item {
  var pencil = Pencil { at: find(cheryl(), from) }
  pencil.move(cheryl(), direction)
  pencil.at.item
}

test "the pencil skips gaps, but never a row" {
  expect moved(:atlas, :right) == :banjo and moved(:hat, :left) == :globe
  expect moved(:apron, :down) == :candle and moved(:hat, :up) == :easel
}

test "the pencil stops at the edge" {
  expect moved(:apron, each(Direction.left, Direction.up)) == :apron
  expect moved(:hat, each(Direction.right, Direction.down)) == :hat
}

test "Space crosses out the gift under the pencil, and brings it back" {
  var game = Game.new(:own_pencil)
  screen = game.press("\x1b[B ")
  gift = game.app.pencil.at
  expect gift.color != game.app.round.shelf[0].color and screen.contains("{gift.item.name} ×")
  expect not game.press(" ").contains("×")
}
