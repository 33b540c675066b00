// An Enter that's doubled or held doesn't skip the verdict and the replay.
import random { Rng }
import ./driver { Game, dont_know, right }

const wrong = "No, it isn't the vase. It's the kite."
const new_shelf = "Turn 1 of 3"

test "a doubled Enter doesn't leave the replay, then or later" {
  var game = Game.at_80_by_23(:cousin_visits, 3)
  expect game.press("\rvase\r\r").contains(wrong) and game.wait(2s).contains(wrong)
  expect game.press("\r").contains(new_shelf)
}

test "an Enter that's held doesn't leave the replay" {
  var game = Game.at_80_by_23(:cousin_visits, 3)
  _ = game.press("\rvase\r")
  _ = game.wait(450ms)
  for _ in 0..=60 {
    _ = game.wait(50ms)
    expect game.press("\r").contains(wrong)
  }

  expect game.wait(500ms).contains(wrong) and game.press("\r").contains(new_shelf)
}

test "a doubled Enter doesn't skip a winning verdict, and the replay's other keys work at once" {
  var game = Game.at_80_by_23(:cousin_visits, 3)
  for _ in 0..2 { _ = game.take_turn(dont_know) }
  expect game.press("\rkite\r\r").contains("Yes, it's the kite!")
  expect game.press(right).contains("after line 1 of 6")
}

test "a doubled Enter that closes the rules doesn't leave the replay behind them" {
  var game = Game.at_80_by_23(:cousin_visits, 3)
  _ = game.press("\rvase\r?")
  expect game.wait(2s).contains("How to play") and game.press("\r\r").contains(wrong)
}

type Action = enter | step | rules | resize

// These add up to each limit, and to either side of it.
const pauses: [Duration; 6] = [0ms, 1ms, 249ms, 250ms, 500ms, 999ms]

// Does things at random until an Enter ought to leave the replay.
fn fidget(take game: Game, edit rng: Rng) {
  // The first two are what's left of each wait.
  var first_second = 1s, quarter = 250ms, fits = true
  loop {
    pause = pauses[rng.below(pauses.size)]
    _ = game.wait(pause)
    if fits {
      (first_second, quarter) = (first_second - pause, quarter - pause)
    }

    match Action.all[rng.below(Action.all.size)] {
      :enter => {
        leaves = fits and not game.app.is_reading_rules() and first_second <= 0s and quarter <= 0s
        expect game.press("\r").contains(new_shelf) == leaves
        if leaves { return }
        quarter = 250ms
      }
      :step => _ = game.press(right)
      :rules => _ = game.press("?")
      :resize => {
        fits = not fits
        _ = game.resize(80, if fits { 23 } else { 22 })
        if first_second > 0s { first_second = 1s }
        if quarter > 0s { quarter = 250ms }
      }
    }

    expect game.app.phase is :replay(_, _)
  }
}

test "Enter leaves the replay exactly when both waits are over" {
  set_time_limit(120s)
  var game = Game.at_80_by_23(:cousin_visits, 3), rng = random.new(0)
  _ = game.press("\rvase\r")
  for _ in 0..150 { fidget(game, edit rng) }
}
