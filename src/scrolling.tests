// Scrolling the conversation, and the deductions in the replay.
import ./driver {
  Game, dont_know, down, escape, know, left, page_down, page_up, right, up, wheel_up,
}
import ./reader

test "Page Up brings back the first line of a long conversation" {
  var game = Game.new(:whole_shop)
  while not game.app.round.talk.is_over() { game.take_careful_turn() }
  to_replay_end = "\r{game.candidates()[0].item.name}\r{right.repeat(12)}"
  expect not game.press(each("", "\r", to_replay_end)).contains(" 1 You")
  expect game.press(page_up.repeat(5)).contains(" 1 You")
}

// This is round 4's third turn, with more lines than fit, scrolled back to the first.
fn scrolled_back() -> Game {
  var game = Game.new(:cousin_visits, 3)
  for _ in 0..2 { _ = game.take_turn(dont_know) }
  expect not game.press("").contains(" 1 You") and game.press(page_up).contains(" 1 You")
  game
}

fn last_in_sight(edit game: Game) -> Int? { reader.conversation(game.frame()).last()?.number }

test "the conversation returns to its end when anybody speaks" {
  var game = scrolled_back()
  _ = game.press("2")
  expect reader.conversation(game.frame()).last()
    == reader.Said { number: 7, speaker: :player, sentence: "I know.", ruled_out: "mug, oboe" }

  for number in [8, 9] {
    expect game.press(page_up).contains(" 1 You")
    game.wait_for_reply()
    expect last_in_sight(edit game) == number
  }
}

test "the conversation returns to its end when the replay moves a step, and not when it can't" {
  var game = scrolled_back()
  _ = game.take_turn(know)
  expect game.press("\rkite\r{right.repeat(7)}").contains("after line 7 of 9")
  for (key, number) in [(right, 8), (left, 7), (right, 8), ("{left}{right}", 8), (right, 9)] {
    expect game.press(page_up).contains(" 1 You")
    _ = game.press(key)
    expect last_in_sight(edit game) == number
  }

  scrolled = game.press(page_up)
  expect game.press(right) == scrolled
}

test "a refusal, a hint, the name box and the rules leave the conversation where it was scrolled" {
  var game = scrolled_back()
  lines = reader.conversation(game.frame())
  _ = game.press(each("1", "hh", "x", "\r", "\rkit\r{escape}", "?\r", "?{page_down}\r"))
  expect reader.conversation(game.frame()) == lines
}

test "the conversation can't be scrolled from behind the rules" {
  var game = scrolled_back()
  end = game.press(page_down)
  expect game.press("?{page_up}{wheel_up}\r") == end
}

test "on a short screen, Down and Up scroll to everyone's deductions" {
  // Few shelves have so many gifts in one wrapping that the deductions don't fit.
  var game = Game.at_80_by_23(:whole_shop, 758)
  (top, bottom) = ("You, knowing purple:", "││ vase")
  first = game.press("\rclock\r")
  expect first.contains(top) and not first.contains(bottom)
  scrolled = game.press(down)
  expect scrolled.contains(bottom) and not scrolled.contains(top)
  expect game.press(up) == first
}
