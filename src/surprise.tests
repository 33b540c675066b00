// Rounds 7 and 8, played from the keyboard, and mostly on the shelf `for_cousin`.
import extra/term_ui as ui
import ./app { App }
import ./dealer { Level }
import ./driver { Game, escape, right }
import ./gifts { Item }
import ./pencil { Pencil }
import ./reader
import ./round { Round }
import ./samples { find, for_cousin }
import ./talk { Talk }

const first_page = "How to play"
const second_page = "Keep the surprise from Cousin"

const dont_know = "1"
const twin_doesnt_know = "5"
const cousin_doesnt_know = "7"

fn start(item: Item, level: Level = :the_surprise) -> Game {
  var game = Game.new(level)
  shelf = for_cousin()
  game.app.round = Round.new(Talk.new(level.party, shelf, level.turns), find(shelf, item))
  game.app.pencil = Pencil { at: shelf[0] }
  game
}

// Returns the last line in sight, with all that's under it.
fn last_line(edit game: Game) -> Text {
  said = reader.conversation(game.frame()).last() else panic("nobody has spoken")
  crosses = if said.ruled_out.is_empty() { "" } else { " × {said.ruled_out}" }
  warning = if said.warning.is_empty() { "" } else { " ! {said.warning}" }
  "{said.number} {said.speaker.title} {said.sentence}{crosses}{warning}"
}

fn say(edit game: Game, key: Str) -> Text {
  _ = game.press(key)
  last_line(edit game)
}

fn hear(edit game: Game) -> Text {
  game.wait_for_reply()
  last_line(edit game)
}

test "careful play wins the apron, with the twin's help" {
  var game = start(:apron)
  expect say(edit game, twin_doesnt_know)
    == "1 You I'm sure Twin doesn't know. × clock, drum, flute, globe"
  expect hear(edit game) == "2 Twin I don't know. × lamp"
  expect hear(edit game) == "3 Cousin I knew Twin didn't know. × mug"
  expect say(edit game, cousin_doesnt_know) == "4 You I'm sure Cousin doesn't know. × nothing"
  expect hear(edit game) == "5 Twin I'm sure Cousin doesn't know. × nothing"
  expect hear(edit game) == "6 Cousin I'm sure Twin doesn't know. × banjo, kite"
  screen = game.press("\rapron\r")
  expect screen.contains("Yes, it's the apron!") and screen.contains("★★★")
}

test "a hint leads to the banjo, for two stars" {
  var game = start(:banjo)
  _ = game.press("hh")
  expect reader.notice(game.frame()) == "Try saying: I'm sure Twin doesn't know."
  _ = game.press(twin_doesnt_know)
  expect hear(edit game) == "2 Twin I'm sure Cousin doesn't know. × nothing"
  expect hear(edit game) == "3 Cousin I'm sure you don't know. × apron, robot"
  screen = game.press("\rbanjo\r")
  expect screen.contains("Yes, it's the banjo!") and screen.contains("★★☆")
}

test "an unsafe line gets a warning, and a spoiled surprise is dealt again" {
  var game = start(:apron)
  expect say(edit game, dont_know) == "1 You I don't know. × robot ! Cousin would know: apron"
  expect hear(edit game) == "2 Twin I don't know. × globe"
  expect hear(edit game).starts_with("3 Cousin I know.")
  expect game.app.round.talk.clues.possible == [find(for_cousin(), :apron)]
  expect game.press("").contains("★★★")
  var screen = game.name("apron")
  expect screen.contains("It's the apron, but Cousin has known since line 1.")
  expect screen.contains("☆☆☆") and screen.contains("enter try a new shelf")
  screen = game.press("\r")
  expect screen.contains("Round 7: The surprise") and screen.contains("Turn 1 of 3")
  expect game.app.round.shelf != for_cousin() and game.app.scores.is_empty()
}

test "the screen doesn't tell whether the cousin knows, and then the round is lost" {
  var game = start(:banjo), spoiled = start(:apron)
  expect game.press(dont_know) == spoiled.press(dont_know)
  expect game.frame().runs() == spoiled.frame().runs()
  expect hear(edit game) == hear(edit spoiled) and game.frame().runs() == spoiled.frame().runs()
  expect hear(edit game) == "3 Cousin I knew Twin didn't know. × lamp, mug"
  expect game.app.round.is_plainly_lost and game.app.round.remarks(:careful).is_empty()
  _ = game.press("hh")
  expect reader.notice(game.frame())
    == "This round can't be won now. Press Enter to name a gift and see the replay."
  expect say(edit game, dont_know) == "4 You I don't know. × kite ! Cousin would know: apron, banjo"
  expect hear(edit game) == "5 Twin I knew you didn't know. × apron, clock"
  expect game.press("").contains("! Cousin would know: apron, banjo")
  expect game.press("\rbanjo\r").contains("It's the banjo, but Cousin has known since line 4.")
}

test "a guess is judged as ever, even if the cousin knows" {
  (name, verdict) = each(
    ("apron", "A lucky guess! It's the apron, but you couldn't know that yet."),
    ("banjo", "No, it isn't the banjo. It's the apron."),
  )
  var game = start(:apron)
  expect game.press("{dont_know}\r{name}\r").contains(verdict)
}

test "round 8 keeps its crosses and warnings for the replay" {
  var game = start(:apron, :not_a_word)
  expect say(edit game, dont_know) == "1 You I don't know."
  expect hear(edit game) == "2 Twin I don't know."
  expect hear(edit game) == "3 Cousin I know."
  expect not game.press("").contains("×") and not game.press("").contains("would know")
  expect game.press("\rapron\r").contains("It's the apron, but Cousin has known since line 1.")
  expect say(edit game, right) == "1 You I don't know. × robot ! Cousin would know: apron"
}

test "an unsafe remark costs nothing by itself" {
  var game = start(:banjo, :not_a_word)
  _ = game.press(dont_know)
  for _ in 0..2 { game.wait_for_reply() }
  expect game.press("").contains("★★★") and game.press("").contains("Turn 2 of 3")
}

test "the second page of rules follows the first, and fits 80 by 23" {
  app = App.new(each(Level.the_surprise, Level.not_a_word), 1)
  var game = Game { app, session: ui.Session.new((80, 23)) }
  var screen = game.press("")
  expect screen.contains(first_page) and screen.contains("enter next page")
  screen = game.press("\r")
  expect screen.contains(second_page) and screen.contains("enter play")
  expect screen.contains("even then.") and not screen.contains("┃") and not screen.contains("…")
  expect game.press("\r").contains("Turn 1 of 3")
}

test "? brings both pages back, and nobody speaks behind either" {
  var game = start(:apron)
  close = each("\r", escape)
  for (key, title) in [("{dont_know}?", first_page), (close, second_page)] {
    expect game.press(key).contains(title)
    game.session.advance(1m)
    expect game.press("").contains(title) and game.app.round.history.size == 1
  }

  expect game.press(close).contains("Twin is thinking")
}

test "rounds 1 to 6 have one page of rules" {
  var game = Game.new(each(Level.all[..6]))
  expect game.press("?").contains("enter play") and game.press("\r").contains("Turn 1 of")
}

test "round 6 leads through the second page to rounds 7 and 8, and then to the final score" {
  var game = Game.new(:whole_shop, 1)
  _ = game.resize(80, 23)
  _ = game.win()
  expect game.press("\r").contains(second_page)
  expect game.press("\r").contains("Round 7: The surprise")
  _ = game.win()
  expect game.press("\r").contains("Round 8: Not a word")
  _ = game.win()
  screen = game.press("\r")
  expect screen.lines().count(row => row.contains("★★★  Round ")) == 3
  expect screen.contains("You earned 9 of 9 stars.") and game.press("banjo") == screen
  expect game.press("n").contains("Press n again for a new game.")
  expect game.press("n").contains("Round 1: First words")
}
