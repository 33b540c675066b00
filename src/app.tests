// The course of a round, played from the keyboard: speaking, naming the gift and moving on.
import ./driver { Game, dont_know, escape, know, usual_prompt }
import ./reader

test "the twin answers after a pause, and can't be interrupted" {
  var game = Game.new(:first_words)
  expect game.press("1").contains("Twin is thinking")
  expect game.press("1").contains("It isn't your turn")
  screen = game.wait(1500ms)
  expect screen.contains(" 1 You    I don't know.") and screen.contains(" 2 Twin   I")
  expect screen.contains("Turn 2 of 2")
}

test "a remark that's refused doesn't use up the turn" {
  var game = Game.new(:first_words)
  expect game.press("2").contains("That isn't true")
  expect game.press("3").contains("only say that straight after")
  expect game.app.round.history.is_empty()
}

test "a remark out of turn costs nothing, while Twin thinks or after the last turn" {
  var game = Game.at_80_by_23(:cousin_visits, 3)
  _ = game.press("{dont_know}{know}")
  expect game.notice() == "It isn't your turn to speak."
  for _ in 0..2 { game.wait_for_reply() }
  for key in [dont_know, know] { _ = game.take_turn(key) }
  expect game.press(dont_know).contains("No turns left")
  expect game.notice() == "It isn't your turn to speak."
  game.expect_win("kite", "★★★")
}

test "a notice gives way when somebody speaks, and when the name box opens or closes" {
  var game = Game.at_80_by_23(:cousin_visits, 3)
  _ = game.press("{dont_know}h")
  expect game.notice() == "Wait for the answer."
  game.wait_for_reply()
  expect game.prompt() == "Cousin is thinking…"
  game.wait_for_reply()
  expect game.press(know).contains("That isn't true")
  expect not game.press("\r").contains("That isn't true") and game.prompt() == "Which gift is it?"
  _ = game.press("kit\r")
  expect game.notice() == "No gift on the shelf has that name."
  expect not game.press(escape).contains("No gift") and game.prompt() == usual_prompt
}

test "the name box holds Twin up, who starts to think again once it's closed and emptied" {
  var game = Game.at_80_by_23(:cousin_visits, 3)
  expect game.press("{dont_know}\rki").contains("││ ki ")
  _ = game.wait(5s)
  expect reader.conversation(game.frame()).size == 1
  _ = game.press(escape)
  expect game.wait(1s).contains("Twin is thinking…")
  expect game.wait(500ms).contains("2 Twin   I knew you didn't know.")
  _ = game.press("\r")
  expect game.app.phase == :naming("")
}

test "a misspelled name costs nothing, and typing one can't quit or speak" {
  var game = Game.new(:first_words)
  expect game.press("\rq1\r").contains("No gift on the shelf has that name.")
  expect game.press("\x1b").contains("Turn 1 of 2")
  expect not game.session.has_quit() and game.app.round.history.is_empty()
}

test "README.md's first round shows what it says at each step" {
  var game = Game.at_80_by_23(:first_words, 1)
  screen = game.press("")
  expect screen.contains("You know it's yellow.")
  expect screen.lines()[3..8].map(row => row.replace("│", "").words().list().join(" ")) == [
    "$5 $10 $15 $20",
    "red atlas apron clock ·",
    "▸ yellow oboe · · robot",
    "green jigsaw · · ·",
    "blue · easel watch lamp",
  ]

  _ = game.take_turn(dont_know)
  expect reader.conversation(game.frame()).map(said => "{said.sentence} {said.ruled_out}")
    == ["I don't know. jigsaw", "I knew you didn't know. atlas, oboe"]
  game.expect_win("robot", "★★★")
}

test "a deduction leads to the next round" {
  var game = Game.new(:first_words)
  expect game.win().contains("Yes, it's the")
  expect game.press("\r").contains("Round 2")
}

test "a guess, right or wrong, deals the round again" {
  var game = Game.new(:first_words)
  shelf = game.app.round.shelf
  screen = game.name(" {each(game.candidates()).item.name.upper_ascii()}")
  expect screen.contains("A lucky guess") or screen.contains("No, it isn't")
  expect game.press("\r").contains("Round 1") and game.app.round.shelf != shelf
}
