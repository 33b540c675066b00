import ./app { App }
import ./dealer { Level }
import ./driver { Game, dont_know, escape }
import ./gifts { Gift }
import ./listener { exposed, listen }
import ./logic { Line }
import ./samples { names }

const first_page = "How to play"
const second_page = "Keep the surprise from Cousin"

test "the example on the second page of rules is right" {
  shelf = [
    Gift { item: :kite, color: :red, price: :five, wrapping: :dots },
    Gift { item: :mug, color: :red, price: :ten, wrapping: :trees },
    Gift { item: :hat, color: :blue, price: :five, wrapping: :trees },
    Gift { item: :vase, color: :green, price: :five, wrapping: :dots },
    Gift { item: :drum, color: :green, price: :ten, wrapping: :dots },
  ]
  expect shelf.all(gift => surprise_example.contains("{gift.wrapping.symbol} {gift.item.name}"))

  unsafe = [Line { speaker: :player, remark: :dont_know }]
  expect names(listen(shelf, unsafe)) == "kite mug vase drum"
  expect names(exposed(shelf, unsafe, shelf[0])) == "mug"

  safe = [Line { speaker: :player, remark: :doesnt_know(:twin) }]
  expect listen(shelf, safe) == shelf and exposed(shelf, safe, shelf[0]).is_empty()
}

test "the rules hold up the conversation until they're closed" {
  var game = Game.new(:first_words)
  screen = game.press("1?")
  expect screen.contains("How to play") and screen.contains("read this again")
  game.session.advance(1m)
  expect game.press("\x1b").contains("Twin is thinking")
}

test "the rules give the keys and what to reason from, and fit without scrolling" {
  var game = Game.new(:first_words)
  _ = game.resize(80, each(23, 24))
  screen = game.press(each("?", "?q"))
  text = screen.replace("│", " ").words().list().join(" ")
  expect text.contains("How to play") and not text.contains("┃")
  expect text.contains("from what a remark says, but not from why the speaker chose it.")
  expect text.contains("h twice take a hint Up, Down") and text.contains("q twice quit")
}

test "rounds 1 to 6 have one page of rules" {
  var game = Game.new(each(Level.all[..6]))
  expect game.press("?").contains("enter play") and game.press("\r").contains("Turn 1 of")
}

test "the second page of rules follows the first, and fits 80 by 23" {
  app = App.new(each(Level.the_surprise, Level.not_a_word), 1)
  var game = Game { app, session: ui.Session.new((80, 23)) }
  var screen = game.press("")
  expect screen.contains(first_page) and screen.contains("enter next page")
  screen = game.press("\r")
  expect screen.contains(second_page) and screen.contains("enter play")
  expect screen.contains("even then.") and not screen.contains("┃") and not screen.contains("…")
  expect game.press("\r").contains("Turn 1 of 3")
}

test "? brings both pages of rules back, and nobody speaks behind either" {
  var game = Game.new(:the_surprise)
  close = each("\r", escape)
  for (key, title) in [("{dont_know}?", first_page), (close, second_page)] {
    expect game.press(key).contains(title)
    game.session.advance(1m)
    expect game.press("").contains(title) and game.app.round.history.size == 1
  }

  expect game.press(close).contains("Twin is thinking")
}

test "round 6 leads through the second page of rules to rounds 7 and 8, and then to the final score" {
  var game = Game.at_80_by_23(:whole_shop, 1)
  _ = game.win()
  expect game.press("\r").contains(second_page)
  expect game.press("\r").contains("Round 7: The surprise")
  _ = game.win()
  expect game.press("\r").contains("Round 8: Not a word")
  _ = game.win()
  screen = game.press("\r")
  expect screen.lines().count(row => row.contains("★★★  Round ")) == 3
  expect screen.contains("You earned 9 of 9 stars.") and game.press("banjo") == screen
  expect game.press("n").contains("Press n again for a new game.")
  expect game.press("n").contains("Round 1: First words")
}
