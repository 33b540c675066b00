// Being told that a round can't be won, played from the keyboard at 80 by 23.
import ./dealer { Level }
import ./driver {
  Game, cousin_doesnt_know, dont_know, escape, know, lost_prompt, right, usual_prompt,
}
import ./gifts { Color }
import ./reader
import ./samples { names }
import ./solver

fn start_with_color(level: Level, seed: Int, color: Color) -> Game {
  var game = Game.at_80_by_23(level, seed)
  expect reader.own_color(game.frame()) == color and game.prompt() == usual_prompt
  game
}

fn uncrossed(edit game: Game) -> Text {
  names(reader.shelf(game.frame()).filter(drawn => drawn.tag.is_empty()).map(drawn => drawn.gift))
}

fn after_wasted_turn() -> Game {
  var game = start_with_color(:cousin_visits, 3, :red)
  expect game.take_turn(cousin_doesnt_know) == lost_prompt
  game
}

test "a wasted turn loses the round, and each later turn says so" {
  var game = after_wasted_turn()
  expect game.press("").contains("Turn 2 of 3") and game.press("").contains("★★★")
  expect names(game.candidates()) == "vase kite"
  expect game.take_turn(dont_know) == lost_prompt and game.press("").contains("Turn 3 of 3")
  expect game.take_turn(dont_know) == "The shop is closing. Press Enter to name the gift."
  expect game.press("\rkite\r").contains("A lucky guess! It's the kite")
}

test "the name box, a question and a refusal replace the lost prompt, and a hint repeats it" {
  var game = after_wasted_turn()
  for (keys, shown) in [
    ("\r", "Which gift is it?"),
    (escape, lost_prompt),
    ("q", "Press q again to quit."),
    ("x", lost_prompt),
  ] {
    _ = game.press(keys)
    expect game.prompt() == shown
  }

  _ = game.press(know)
  expect game.notice() == "That isn't true, and nobody in this family lies. Look at your row again."
  expect game.take_hint() == lost_prompt
  expect game.take_turn(dont_know) == lost_prompt
}

test "the lost prompt isn't shown in the replay or on the next shelf" {
  var game = after_wasted_turn()
  for keys in ["\rkite\r", right, right, right] {
    _ = game.press(keys)
    expect game.prompt() == "Step through the replay with ← and →."
  }

  _ = game.wait(1s)
  _ = game.press("\r")
  expect game.prompt() == usual_prompt
}

test "a shelf that a wasted turn loses is won if no turn is wasted" {
  var game = start_with_color(:cousin_visits, 3, :red)
  for _ in 0..2 { expect game.take_turn(dont_know) == usual_prompt }
  game.expect_win("kite", "★★★")
}

test "a pencil round can bear one wasted turn, but not two" {
  var game = start_with_color(:own_pencil, 0, :green)
  expect game.take_turn(dont_know) == usual_prompt and game.app.round.ruled_out_by(1).is_empty()
  expect game.take_turn(dont_know) == lost_prompt
}

test "a spoiled surprise is lost, though you know the gift" {
  var game = start_with_color(:the_surprise, 3, :blue)
  expect game.take_turn(dont_know) == lost_prompt and uncrossed(edit game) == "lamp"
  expect reader.conversation(game.frame()).last()?.sentence == "I know."
  expect game.press("\rlamp\r").contains("It's the lamp, but Cousin has known since line 1.")
}

test "a round isn't lost if naming the gift straight away wins" {
  var game = start_with_color(:the_surprise, 3, :blue)
  expect game.take_turn(cousin_doesnt_know) == usual_prompt
  game.expect_win("lamp", "★★★")
}

test "a way to win needn't be careful, or rule anything out" {
  var game = start_with_color(:the_surprise, 25, :yellow)
  expect game.take_turn(dont_know) == usual_prompt
  expect not solver.is_solvable(game.app.round.talk, game.real_gift(), :careful)
  expect game.take_turn(cousin_doesnt_know) == usual_prompt
    and game.app.round.ruled_out_by(4).is_empty()
  game.expect_win("oboe", "★★★")
}

test "a round is called lost once its only way to win is missed" {
  var game = start_with_color(:the_surprise, 25, :yellow)
  expect game.take_turn(dont_know) == usual_prompt
  expect game.take_turn(dont_know) == lost_prompt
}

test "a lost round 8 says so with no cross or warning, and the pencil still works" {
  var game = start_with_color(:not_a_word, 1, :red)
  expect game.take_turn(dont_know) == lost_prompt
  expect not game.press("").contains("×") and not game.press("").contains("would know")
  expect game.press(" ").contains("{game.app.pencil.at.item.name} ×")
    and game.prompt() == lost_prompt
}

test "a round stays called lost, even if a reply opens a way to win with another gift" {
  var game = Game.new(:the_surprise, 1166)
  for _ in 0..2 { expect game.take_turn(dont_know) == lost_prompt }
  expect not solver.is_hopeless(game.app.round.talk, game.app.round.player_detail())
  expect game.press("hh").contains(lost_prompt)
}

test "a round isn't called lost when only the real gift is, since that would give it away" {
  (level, seed, key) =
    each((Level.cousin_visits, 37, dont_know), (Level.the_surprise, 19, cousin_doesnt_know))
  var game = Game.new(level, seed)
  expect game.take_turn(key) == usual_prompt
  expect not solver.has_way_to_win(game.app.round.talk, game.real_gift())
}

test "round 1 is never called lost, whichever remark you make" {
  set_time_limit(120s)
  var game = Game.new(:first_words, each(0..10))
  _ = game.press("{each(1..=6)}")
  if game.app.round.is_computers_turn() {
    game.wait_for_reply()
    expect game.prompt() == usual_prompt
  }
}
