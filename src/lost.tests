// Being told that a round can't be won, played from the keyboard at 80 by 23.
import ./dealer { Level }
import ./driver { Game, escape, right }
import ./gifts { Color }
import ./reader
import ./samples { names }
import ./solver

const lost = "This round can't be won now. Press Enter to name a gift and see the replay."
const go_on = "Press a number to say something true, or Enter if you can name the gift."

const dont_know = "1"
const know = "2"
const cousin_doesnt_know = "7"

fn prompt(edit game: Game) -> Text { reader.prompt(game.frame()) }

fn start(level: Level, seed: Int, color: Color) -> Game {
  var game = Game.new(level, seed)
  _ = game.resize(80, 23)
  expect reader.own_color(game.frame()) == color and prompt(edit game) == go_on
  game
}

// Makes a remark, waits for the replies, and returns the prompt that follows them.
fn say(edit game: Game, key: Str) -> Text {
  _ = game.press(key)
  for name in ["Twin", "Cousin"][..game.app.level.party.people().size - 1] {
    expect prompt(edit game) == "{name} is thinking…"
    game.wait_for_reply()
  }

  prompt(edit game)
}

fn uncrossed(edit game: Game) -> Text {
  names(reader.shelf(game.frame()).filter(drawn => drawn.tag.is_empty()).map(drawn => drawn.gift))
}

fn expect_three_stars(edit game: Game, name: Str) {
  screen = game.press("\r{name}\r")
  expect screen.contains("Yes, it's the {name}!") and screen.contains("★★★")
}

fn after_wasted_turn() -> Game {
  var game = start(:cousin_visits, 3, :red)
  expect say(edit game, cousin_doesnt_know) == lost
  game
}

test "a wasted turn loses the round, and each later turn says so" {
  var game = after_wasted_turn()
  expect game.press("").contains("Turn 2 of 3") and game.press("").contains("★★★")
  expect names(game.candidates()) == "vase kite"
  expect say(edit game, dont_know) == lost and game.press("").contains("Turn 3 of 3")
  expect say(edit game, dont_know) == "The shop is closing. Press Enter to name the gift."
  expect game.press("\rkite\r").contains("A lucky guess! It's the kite")
}

test "the name box, a question and a refusal take the line's place, and a hint repeats it" {
  var game = after_wasted_turn()
  for (keys, shown) in [
    ("\r", "Which gift is it?"),
    (escape, lost),
    ("q", "Press q again to quit."),
    ("x", lost),
  ] {
    _ = game.press(keys)
    expect prompt(edit game) == shown
  }

  _ = game.press(know)
  expect reader.notice(game.frame())
    == "That isn't true, and nobody in this family lies. Look at your row again."
  _ = game.press("hh")
  expect reader.notice(game.frame()) == lost
  expect say(edit game, dont_know) == lost
}

test "neither the replay nor the next shelf has the line" {
  var game = after_wasted_turn()
  for keys in ["\rkite\r", right, right, right] {
    _ = game.press(keys)
    expect prompt(edit game) == "Step through the replay with ← and →."
  }

  _ = game.wait(1s)
  _ = game.press("\r")
  expect prompt(edit game) == go_on
}

test "the same shelf is won if no turn is wasted" {
  var game = start(:cousin_visits, 3, :red)
  for _ in 0..2 { expect say(edit game, dont_know) == go_on }
  expect_three_stars(edit game, "kite")
}

test "a pencil round can bear one wasted turn, but not two" {
  var game = start(:own_pencil, 0, :green)
  expect say(edit game, dont_know) == go_on and game.app.round.ruled_out_by(1).is_empty()
  expect say(edit game, dont_know) == lost
}

test "a spoiled surprise is lost, though you know the gift" {
  var game = start(:the_surprise, 3, :blue)
  expect say(edit game, dont_know) == lost and uncrossed(edit game) == "lamp"
  expect reader.conversation(game.frame()).last()?.sentence == "I know."
  expect game.press("\rlamp\r").contains("It's the lamp, but Cousin has known since line 1.")
}

test "a round isn't lost if naming the gift straight away wins" {
  var game = start(:the_surprise, 3, :blue)
  expect say(edit game, cousin_doesnt_know) == go_on
  expect_three_stars(edit game, "lamp")
}

test "a way to win needn't be careful, or rule anything out" {
  var game = start(:the_surprise, 25, :yellow)
  expect say(edit game, dont_know) == go_on
  expect not solver.is_solvable(game.app.round.talk, game.real_gift(), :careful)
  expect say(edit game, cousin_doesnt_know) == go_on and game.app.round.ruled_out_by(4).is_empty()
  expect_three_stars(edit game, "oboe")
}

test "the round is lost once that way is missed" {
  var game = start(:the_surprise, 25, :yellow)
  expect say(edit game, dont_know) == go_on
  expect say(edit game, dont_know) == lost
}

test "round 8 has the line but no cross or warning, and the pencil still works" {
  var game = start(:not_a_word, 1, :red)
  expect say(edit game, dont_know) == lost
  expect not game.press("").contains("×") and not game.press("").contains("would know")
  expect game.press(" ").contains("{game.app.pencil.at.item.name} ×") and prompt(edit game) == lost
}

test "the line comes back, even if a reply leaves a way to win with a gift that isn't the real one" {
  var game = Game.new(:the_surprise, 1166)
  for _ in 0..2 { expect say(edit game, dont_know) == lost }
  expect not solver.is_hopeless(game.app.round.talk, game.app.round.player_detail())
  expect game.press("hh").contains(lost)
}

test "the line doesn't tell which gift it is, when only the real one is lost" {
  (level, seed, key) =
    each((Level.cousin_visits, 37, dont_know), (Level.the_surprise, 19, cousin_doesnt_know))
  var game = Game.new(level, seed)
  expect say(edit game, key) == go_on
  expect not solver.has_way_to_win(game.app.round.talk, game.real_gift())
}

fn follow_hints(edit game: Game) {
  loop {
    expect prompt(edit game) != lost
    _ = game.press("hh")
    frame = game.frame()
    sentence = reader.notice(frame).cut_text("Try saying: ").1 else return
    offer = reader.menu(frame).first_where(offer => offer.sentence == sentence)
      else panic("it isn't on the menu")
    _ = say(edit game, offer.key)
  }
}

test "a player who follows the hints never sees the line" {
  set_time_limit(120s)
  var game = Game.new(each(Level.all), each(0..5))
  follow_hints(edit game)
}

test "nor on a rare shelf, where the remark that keeps the most gifts winnable loses the real one" {
  (seed, name) = each((10659, "hat"), (23078, "teapot"))
  var game = Game.new(:not_a_word, seed)
  follow_hints(edit game)
  expect game.press("\r{name}\r").contains("Yes, it's the {name}!")
}

test "round 1 never has the line, whichever remark you make" {
  set_time_limit(120s)
  var game = Game.new(:first_words, each(0..10))
  _ = game.press("{each(1..=6)}")
  if game.app.round.is_computers_turn() {
    game.wait_for_reply()
    expect prompt(edit game) == go_on
  }
}
