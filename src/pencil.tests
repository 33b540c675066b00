import ./driver { Game, down, right }
import ./gifts { Item }
import ./samples { cheryl, find }

fn moved(from: Item, direction: Direction) -> Item {
  var pencil = Pencil { at: find(cheryl(), from) }
  pencil.move(cheryl(), direction)
  pencil.at.item
}

test "the pencil skips gaps, but never a row" {
  expect moved(:atlas, :right) == :banjo and moved(:hat, :left) == :globe
  expect moved(:apron, :down) == :candle and moved(:hat, :up) == :easel
}

test "the pencil stops at the edge" {
  expect moved(:apron, each(Direction.left, Direction.up)) == :apron
  expect moved(:hat, each(Direction.right, Direction.down)) == :hat
}

test "Space crosses out the gift under the pencil, and brings it back" {
  var game = Game.new(:own_pencil)
  screen = game.press("\x1b[B ")
  gift = game.app.pencil.at
  expect gift.color != game.app.round.shelf[0].color and screen.contains("{gift.item.name} ×")
  expect not game.press(" ").contains("×")
}

test "round 1 has no pencil, and no use for the keys of remarks about Cousin" {
  var game = Game.at_80_by_23(:first_words, 1)
  screen = game.press("")
  expect not screen.contains("space") and not screen.contains("cross out")
  before = game.frame().runs()
  for key in [" ", down, right, " ", "7", "8"] {
    _ = game.press(key)
    expect game.frame().runs() == before
  }
}
