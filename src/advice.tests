// Hints, taken from the keyboard at 80 by 23.
import ./dealer { Level }
import ./driver { Game }
import ./reader

const lost = "This round can't be won now. Press Enter to name a gift and see the replay."

const dont_know = "1"
const twin_doesnt_know = "5"
const cousin_doesnt_know = "7"

fn start(level: Level, seed: Int) -> Game {
  var game = Game.new(level, seed)
  _ = game.resize(80, 23)
  game
}

fn say(edit game: Game, key: Str) {
  _ = game.press(key)
  while game.app.round.is_computers_turn() { game.wait_for_reply() }
}

fn on_turn_2(level: Level, seed: Int, first_remark: Str) -> Game {
  var game = start(level, seed)
  say(edit game, first_remark)
  expect game.press("").contains("Turn 2 of")
  game
}

fn hint(edit game: Game) -> Text {
  _ = game.press("hh")
  reader.notice(game.frame())
}

fn expect_two_stars(edit game: Game, remark: Str, name: Str) {
  say(edit game, remark)
  screen = game.press("\r{name}\r")
  expect screen.contains("Yes, it's the {name}!") and screen.contains("★★☆")
}

test "a hint doesn't throw away a round that can be won" {
  var game = on_turn_2(:the_surprise, 25, dont_know)
  expect hint(edit game) == "Try saying: I'm sure Cousin doesn't know."
  expect_two_stars(edit game, cousin_doesnt_know, "oboe")
}

test "a hint keeps the usual remark if none is better" {
  var game = start(:cousin_visits, 3)
  expect hint(edit game) == "Try saying: I don't know."
}

test "of remarks that are equally good, a hint takes the first in the menu" {
  var game = on_turn_2(:cousin_visits, 11, cousin_doesnt_know)
  expect hint(edit game) == "Try saying: I'm sure Twin doesn't know."
  expect_two_stars(edit game, twin_doesnt_know, "oboe")
}

test "of safe remarks that keep as many gifts winnable, a hint takes one that rules a gift out" {
  var game = on_turn_2(:the_surprise, 54, dont_know)
  expect hint(edit game) == "Try saying: I'm sure Cousin doesn't know."
  expect_two_stars(edit game, cousin_doesnt_know, "kite")
}

test "a hint looks for a win even if nothing is safe, and says that first" {
  var game = on_turn_2(:the_surprise, 54, twin_doesnt_know)
  expect hint(edit game) == "Nothing is safe now. Try saying: I'm sure Twin doesn't know."
  expect_two_stars(edit game, twin_doesnt_know, "kite")
}

test "a hint passes over the only safe remark if that loses" {
  var game = on_turn_2(:not_a_word, 61, dont_know)
  expect hint(edit game) == "Your marks are now up to date. Try saying: I'm sure Twin doesn't know."
  expect_two_stars(edit game, twin_doesnt_know, "watch")
}

fn expect_to_wait(edit game: Game) {
  screen = game.press("h")
  expect reader.notice(game.frame()) == "Wait for the answer."
  expect screen.contains("★★★") and not screen.contains("×")
}

test "while Twin or Cousin is thinking, h says to wait, at once and for nothing" {
  var game = start(:three_heads, 15)
  _ = game.press(dont_know)
  for _ in 0..2 { expect_to_wait(edit game) }
  game.wait_for_reply()
  expect_to_wait(edit game)
  game.wait_for_reply()
  screen = game.press("h")
  expect screen.contains("It costs a star.") and screen.contains("★★★")
  _ = game.press("h")
  expect reader.notice(game.frame()) == "Your marks are now up to date. Try saying: I don't know."
}

test "in a lost round, a hint corrects the marks, costs a star and says that it's lost" {
  var game = on_turn_2(:not_a_word, 1, dont_know)
  expect hint(edit game) == "Your marks are now up to date. {lost}"
  kept = reader.shelf(game.frame()).filter(drawn => drawn.tag.is_empty())
  expect kept.map(drawn => drawn.gift) == game.app.round.talk.clues.possible
  expect game.press("").contains("×") and game.press("").contains("★★☆")
}

test "in a guided round it says just that" {
  var game = on_turn_2(:cousin_visits, 3, cousin_doesnt_know)
  expect hint(edit game) == lost
}

test "a lost round's hint still says to name a gift that you know" {
  var game = on_turn_2(:the_surprise, 3, dont_know)
  expect reader.prompt(game.frame()) == lost
  expect hint(edit game) == "Only one gift of your color is left. Name it!"
}
