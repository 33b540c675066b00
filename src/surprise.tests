// Rounds 7 and 8, played from the keyboard, and mostly on the shelf `for_cousin`.
import ./dealer { Level }
import ./driver { Game, cousin_doesnt_know, dont_know, lost_prompt, right, twin_doesnt_know }
import ./gifts { Item }
import ./pencil { Pencil }
import ./reader
import ./round { Round }
import ./samples { find, for_cousin }
import ./talk { Talk }

fn on_sample_shelf(item: Item, level: Level = :the_surprise) -> Game {
  var game = Game.new(level)
  shelf = for_cousin()
  game.app.round = Round.new(Talk.new(level.party, shelf, level.turns), find(shelf, item))
  game.app.pencil = Pencil { at: shelf[0] }
  game
}

// Returns the last line in sight, with all that's under it.
fn last_line(edit game: Game) -> Text {
  said = reader.conversation(game.frame()).last() else panic("nobody has spoken")
  crosses = if said.ruled_out.is_empty() { "" } else { " × {said.ruled_out}" }
  warning = if said.warning.is_empty() { "" } else { " ! {said.warning}" }
  "{said.number} {said.speaker.title} {said.sentence}{crosses}{warning}"
}

fn line_after(edit game: Game, key: Str) -> Text {
  _ = game.press(key)
  last_line(edit game)
}

fn next_reply(edit game: Game) -> Text {
  game.wait_for_reply()
  last_line(edit game)
}

test "careful play wins the apron, with the twin's help" {
  var game = on_sample_shelf(:apron)
  expect line_after(edit game, twin_doesnt_know)
    == "1 You I'm sure Twin doesn't know. × clock, drum, flute, globe"
  expect next_reply(edit game) == "2 Twin I don't know. × lamp"
  expect next_reply(edit game) == "3 Cousin I knew Twin didn't know. × mug"
  expect line_after(edit game, cousin_doesnt_know)
    == "4 You I'm sure Cousin doesn't know. × nothing"
  expect next_reply(edit game) == "5 Twin I'm sure Cousin doesn't know. × nothing"
  expect next_reply(edit game) == "6 Cousin I'm sure Twin doesn't know. × banjo, kite"
  game.expect_win("apron", "★★★")
}

test "a hint leads to the banjo, for two stars" {
  var game = on_sample_shelf(:banjo)
  expect game.take_hint() == "Try saying: I'm sure Twin doesn't know."
  _ = game.press(twin_doesnt_know)
  expect next_reply(edit game) == "2 Twin I'm sure Cousin doesn't know. × nothing"
  expect next_reply(edit game) == "3 Cousin I'm sure you don't know. × apron, robot"
  game.expect_win("banjo", "★★☆")
}

test "an unsafe line gets a warning, and a spoiled surprise is dealt again" {
  var game = on_sample_shelf(:apron)
  expect line_after(edit game, dont_know)
    == "1 You I don't know. × robot ! Cousin would know: apron"
  expect next_reply(edit game) == "2 Twin I don't know. × globe"
  expect next_reply(edit game).starts_with("3 Cousin I know.")
  expect game.app.round.talk.clues.possible == [find(for_cousin(), :apron)]
  expect game.press("").contains("★★★")
  var screen = game.name("apron")
  expect screen.contains("It's the apron, but Cousin has known since line 1.")
  expect screen.contains("☆☆☆") and screen.contains("enter try a new shelf")
  screen = game.press("\r")
  expect screen.contains("Round 7: The surprise") and screen.contains("Turn 1 of 3")
  expect game.app.round.shelf != for_cousin() and game.app.scores.is_empty()
}

test "the screen doesn't tell whether the cousin knows, and then the round is lost" {
  var game = on_sample_shelf(:banjo), spoiled = on_sample_shelf(:apron)
  expect game.press(dont_know) == spoiled.press(dont_know)
  expect game.frame().runs() == spoiled.frame().runs()
  expect next_reply(edit game) == next_reply(edit spoiled)
    and game.frame().runs() == spoiled.frame().runs()
  expect next_reply(edit game) == "3 Cousin I knew Twin didn't know. × lamp, mug"
  expect game.app.round.is_called_lost and game.app.round.remarks(:careful).is_empty()
  expect game.take_hint() == lost_prompt
  expect line_after(edit game, dont_know)
    == "4 You I don't know. × kite ! Cousin would know: apron, banjo"
  expect next_reply(edit game) == "5 Twin I knew you didn't know. × apron, clock"
  expect game.press("").contains("! Cousin would know: apron, banjo")
  expect game.press("\rbanjo\r").contains("It's the banjo, but Cousin has known since line 4.")
}

test "a guess at a surprise is lucky or wrong, even if the cousin knows" {
  (name, verdict) = each(
    ("apron", "A lucky guess! It's the apron, but you couldn't know that yet."),
    ("banjo", "No, it isn't the banjo. It's the apron."),
  )
  var game = on_sample_shelf(:apron)
  expect game.press("{dont_know}\r{name}\r").contains(verdict)
}

test "round 8 keeps its crosses and warnings for the replay" {
  var game = on_sample_shelf(:apron, :not_a_word)
  expect line_after(edit game, dont_know) == "1 You I don't know."
  expect next_reply(edit game) == "2 Twin I don't know."
  expect next_reply(edit game) == "3 Cousin I know."
  expect not game.press("").contains("×") and not game.press("").contains("would know")
  expect game.press("\rapron\r").contains("It's the apron, but Cousin has known since line 1.")
  expect line_after(edit game, right) == "1 You I don't know. × robot ! Cousin would know: apron"
}

test "an unsafe remark costs nothing by itself" {
  var game = on_sample_shelf(:banjo, :not_a_word)
  _ = game.take_turn(dont_know)
  expect game.press("").contains("★★★") and game.press("").contains("Turn 2 of 3")
}
