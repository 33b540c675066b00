// An Enter that's doubled or held doesn't skip the verdict and the replay.
import ./driver { Game, right }

const wrong = "No, it isn't the vase. It's the kite."
const new_shelf = "Turn 1 of 3"

fn start() -> Game {
  var game = Game.new(:cousin_visits, 3)
  _ = game.resize(80, 23)
  game
}

test "a doubled Enter does nothing, then or later" {
  var game = start()
  expect game.press("\rvase\r\r").contains(wrong) and game.wait(2s).contains(wrong)
  expect game.press("\r").contains(new_shelf)
}

test "nor does one that's held" {
  var game = start()
  _ = game.press("\rvase\r")
  _ = game.wait(450ms)
  for _ in 0..=60 {
    _ = game.wait(50ms)
    expect game.press("\r").contains(wrong)
  }

  expect game.wait(500ms).contains(wrong) and game.press("\r").contains(new_shelf)
}

test "a win stays too, and other keys work at once" {
  var game = start()
  for _ in 0..2 {
    _ = game.press("1")
    for _ in 0..2 { game.wait_for_reply() }
  }

  expect game.press("\rkite\r\r").contains("Yes, it's the kite!")
  expect game.press(right).contains("after line 1 of 6")
}

test "a doubled Enter that closes the rules doesn't leave the replay behind them" {
  var game = start()
  _ = game.press("\rvase\r?")
  expect game.wait(2s).contains("How to play") and game.press("\r\r").contains(wrong)
}
