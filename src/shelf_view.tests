import ./dealer { Level }
import ./driver { Game, dont_know, down, right }
import ./reader
import ./samples { names }

test "each gift is drawn in its color's row and ink, under its price, and with its wrapping" {
  set_time_limit(120s)
  var game = Game.new(each(Level.all), each(0..3))
  shelf = game.app.round.shelf.map(gift => {
    if game.app.level.party.has_cousin { gift } else { Gift { ..gift, wrapping: :dots } }
  })

  inks: [tui.Color; 5] = [:red, :yellow, :green, :numbered(33), :magenta]
  for size in [(80, 24), (83, 32), (157, 50)] {
    game.session.resize(size)
    drawn = reader.shelf(game.frame())
    expect drawn.map(cell => cell.gift) == shelf
    expect drawn.all(cell => cell.style.color == inks[Int(cell.gift.color)])
  }
}

test "the header and the pointer give the real gift's color" {
  set_time_limit(120s)
  var game = Game.new(each(Level.all), each(0..3))
  frame = game.frame()
  expect reader.own_color(frame) == game.real_gift().color
  expect reader.pointed_colors(frame) == [game.real_gift().color]
  expect frame.text().contains("Twin knows its price.")
  expect frame.text().contains("Cousin knows its wrapping") == (game.app.level.number() >= 4)
  expect frame.text().contains("Cousin mustn't find out") == (game.app.level.number() >= 7)
}

test "the pencil starts on the first gift, whichever is real, and marks just the gift it's on" {
  var game = Game.new(:own_pencil, each(0..4))
  fresh = reader.shelf(game.frame())
  expect fresh.filter(cell => cell.style.reverse) == fresh[..1]
  expect fresh.all(cell => cell.tag.is_empty())

  _ = game.press("{down}{right} ")
  for cell in reader.shelf(game.frame()) {
    is_marked = cell.gift.item == game.app.pencil.at.item
    expect cell.style.reverse == is_marked and cell.style.strike == is_marked
    expect cell.tag == if is_marked { "×" } else { "" }
  }
}

fn highlighted(edit game: Game) -> Text {
  names(reader.shelf(game.frame()).filter(drawn => drawn.style.reverse).map(drawn => drawn.gift))
}

test "just the gifts that the latest line ruled out are highlighted, in play and in the replay" {
  var game = Game.at_80_by_23(:cousin_visits, 3)
  after_each_line = ["robot", "vase apron puppet", "scarf"]
  for index, gifts in after_each_line {
    if index == 0 { _ = game.press(dont_know) } else { game.wait_for_reply() }
    expect highlighted(edit game) == gifts
  }

  expect game.press("\rkite\r").contains("at the start") and highlighted(edit game) == ""
  for gifts in after_each_line {
    _ = game.press(right)
    expect highlighted(edit game) == gifts
  }
}
