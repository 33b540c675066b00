// The course of a round, played from the keyboard: speaking, naming the gift and moving on.
import ./driver { Game }

test "the twin answers after a pause, and can't be interrupted" {
  var game = Game.new(:first_words)
  expect game.press("1").contains("Twin is thinking")
  expect game.press("1").contains("It isn't your turn")
  screen = game.wait(1500ms)
  expect screen.contains(" 1 You    I don't know.") and screen.contains(" 2 Twin   I")
  expect screen.contains("Turn 2 of 2")
}

test "a remark that's refused doesn't use up the turn" {
  var game = Game.new(:first_words)
  expect game.press("2").contains("That isn't true")
  expect game.press("3").contains("only say that straight after")
  expect game.app.round.history.is_empty()
}

test "a misspelled name costs nothing, and typing one can't quit or speak" {
  var game = Game.new(:first_words)
  expect game.press("\rq1\r").contains("No gift on the shelf has that name.")
  expect game.press("\x1b").contains("Turn 1 of 2")
  expect not game.session.has_quit() and game.app.round.history.is_empty()
}

test "a deduction leads to the next round" {
  var game = Game.new(:first_words)
  expect game.win().contains("Yes, it's the")
  expect game.press("\r").contains("Round 2")
}

test "a guess, right or wrong, deals the round again" {
  var game = Game.new(:first_words)
  shelf = game.app.round.shelf
  screen = game.name(" {each(game.candidates()).item.name.upper_ascii()}")
  expect screen.contains("A lucky guess") or screen.contains("No, it isn't")
  expect game.press("\r").contains("Round 1") and game.app.round.shelf != shelf
}
