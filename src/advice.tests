// Hints, taken from the keyboard at 80 by 23.
import ./dealer { Level }
import ./driver { Game, cousin_doesnt_know, dont_know, lost_prompt, twin_doesnt_know }
import ./reader

fn on_turn_2(level: Level, seed: Int, first_remark: Str) -> Game {
  var game = Game.at_80_by_23(level, seed)
  _ = game.take_turn(first_remark)
  expect game.press("").contains("Turn 2 of")
  game
}

test "a hint doesn't throw away a round that can be won" {
  var game = on_turn_2(:the_surprise, 25, dont_know)
  expect game.take_hint() == "Try saying: I'm sure Cousin doesn't know."
  _ = game.take_turn(cousin_doesnt_know)
  game.expect_win("oboe", "★★☆")
}

test "a hint keeps the usual remark if none is better" {
  var game = Game.at_80_by_23(:cousin_visits, 3)
  expect game.take_hint() == "Try saying: I don't know."
}

test "of remarks that are equally good, a hint takes the first in the menu" {
  var game = on_turn_2(:cousin_visits, 11, cousin_doesnt_know)
  expect game.take_hint() == "Try saying: I'm sure Twin doesn't know."
  _ = game.take_turn(twin_doesnt_know)
  game.expect_win("oboe", "★★☆")
}

test "of safe remarks that keep as many gifts winnable, a hint takes one that rules a gift out" {
  var game = on_turn_2(:the_surprise, 54, dont_know)
  expect game.take_hint() == "Try saying: I'm sure Cousin doesn't know."
  _ = game.take_turn(cousin_doesnt_know)
  game.expect_win("kite", "★★☆")
}

test "a hint looks for a win even if nothing is safe, and says that first" {
  var game = on_turn_2(:the_surprise, 54, twin_doesnt_know)
  expect game.take_hint() == "Nothing is safe now. Try saying: I'm sure Twin doesn't know."
  _ = game.take_turn(twin_doesnt_know)
  game.expect_win("kite", "★★☆")
}

test "a hint passes over the only safe remark if that loses" {
  var game = on_turn_2(:not_a_word, 61, dont_know)
  expect game.take_hint()
    == "Your marks are now up to date. Try saying: I'm sure Twin doesn't know."
  _ = game.take_turn(twin_doesnt_know)
  game.expect_win("watch", "★★☆")
}

fn expect_to_wait(edit game: Game) {
  screen = game.press("h")
  expect game.notice() == "Wait for the answer."
  expect screen.contains("★★★") and not screen.contains("×")
}

test "while Twin or Cousin is thinking, h says to wait, at once and for nothing" {
  var game = Game.at_80_by_23(:three_heads, 15)
  _ = game.press(dont_know)
  for _ in 0..2 { expect_to_wait(edit game) }
  game.wait_for_reply()
  expect_to_wait(edit game)
  game.wait_for_reply()
  screen = game.press("h")
  expect screen.contains("It costs a star.") and screen.contains("★★★")
  _ = game.press("h")
  expect game.notice() == "Your marks are now up to date. Try saying: I don't know."
}

test "in a lost round, a hint corrects the marks, costs a star and says that it's lost" {
  var game = on_turn_2(:not_a_word, 1, dont_know)
  expect game.take_hint() == "Your marks are now up to date. {lost_prompt}"
  kept = reader.shelf(game.frame()).filter(drawn => drawn.tag.is_empty())
  expect kept.map(drawn => drawn.gift) == game.app.round.talk.clues.possible
  expect game.press("").contains("×") and game.press("").contains("★★☆")
}

test "in a guided round it says just that" {
  var game = on_turn_2(:cousin_visits, 3, cousin_doesnt_know)
  expect game.take_hint() == lost_prompt
}

test "a lost round's hint still says to name a gift that you know" {
  var game = on_turn_2(:the_surprise, 3, dont_know)
  expect game.prompt() == lost_prompt
  expect game.take_hint() == "Only one gift of your color is left. Name it!"
}
