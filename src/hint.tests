// Cases for hints. Most are taken from the keyboard, and hint_model.tests has the general rule.
import ./app { App }
import ./dealer { Level }
import ./driver { Game, cousin_doesnt_know, dont_know, lost_prompt, twin_doesnt_know }
import ./gifts { Item }
import ./reader
import ./samples { find, for_cousin }
import ./talk { Party, Talk }

fn on_sample_shelf(party: Party, item: Item) -> Round {
  Round.new(Talk.new(party, for_cousin(), 3), find(for_cousin(), item))
}

test "at a surprise, a hint suggests a safe remark" {
  expect suggest(on_sample_shelf(:with_cousin, :apron)) == :say(:dont_know)
  expect suggest(on_sample_shelf(:surprise, :apron)) == :say(:doesnt_know(:twin))
}

test "a hint gives a lost round up, but only if a remark is due" {
  (item, expected) = each((Item.banjo, Hint.give_up), (Item.apron, Hint.name_it))
  var round = on_sample_shelf(:surprise, item)
  round.say(:dont_know)
  round.hear_reply()
  var thinking = App { ..App.new(:the_surprise, 1), round }
  thinking.ask_for_hint()
  expect thinking.notice == "Wait for the answer."
  round.hear_reply()
  expect suggest(round) == expected
}

fn on_turn_2(level: Level, seed: Int, first_remark: Str) -> Game {
  var game = Game.at_80_by_23(level, seed)
  _ = game.take_turn(first_remark)
  expect game.press("").contains("Turn 2 of")
  game
}

test "a hint doesn't throw away a round that can be won" {
  var game = on_turn_2(:the_surprise, 25, dont_know)
  expect game.take_hint() == "Try saying: I'm sure Cousin doesn't know."
  _ = game.take_turn(cousin_doesnt_know)
  game.expect_win("oboe", "★★☆")
}

test "a hint keeps the usual remark if none is better" {
  var game = Game.at_80_by_23(:cousin_visits, 3)
  expect game.take_hint() == "Try saying: I don't know."
}

test "of remarks that are equally good, a hint takes the first in the menu" {
  var game = on_turn_2(:cousin_visits, 11, cousin_doesnt_know)
  expect game.take_hint() == "Try saying: I'm sure Twin doesn't know."
  _ = game.take_turn(twin_doesnt_know)
  game.expect_win("oboe", "★★☆")
}

test "of safe remarks that keep as many gifts winnable, a hint takes one that rules a gift out" {
  var game = on_turn_2(:the_surprise, 54, dont_know)
  expect game.take_hint() == "Try saying: I'm sure Cousin doesn't know."
  _ = game.take_turn(cousin_doesnt_know)
  game.expect_win("kite", "★★☆")
}

test "of remarks that keep as many gifts winnable, a hint puts safety before ruling a gift out" {
  // "I don't know." keeps as many, and rules a gift out, but it's unsafe.
  var game = on_turn_2(:not_a_word, 1263, dont_know)
  expect game.take_hint()
    == "Your marks are now up to date. Try saying: I'm sure Cousin doesn't know."
}

test "a hint looks for a win even if nothing is safe, and says that first" {
  var game = on_turn_2(:the_surprise, 54, twin_doesnt_know)
  expect game.take_hint() == "Nothing is safe now. Try saying: I'm sure Twin doesn't know."
  _ = game.take_turn(twin_doesnt_know)
  game.expect_win("kite", "★★☆")
}

test "a hint passes over the only safe remark if that loses" {
  var game = on_turn_2(:not_a_word, 61, dont_know)
  expect game.take_hint()
    == "Your marks are now up to date. Try saying: I'm sure Twin doesn't know."
  _ = game.take_turn(twin_doesnt_know)
  game.expect_win("watch", "★★☆")
}

fn expect_to_wait(edit game: Game) {
  screen = game.press("h")
  expect game.notice() == "Wait for the answer."
  expect screen.contains("★★★") and not screen.contains("×")
}

test "while Twin or Cousin is thinking, h says to wait, at once and for nothing" {
  var game = Game.at_80_by_23(:three_heads, 15)
  _ = game.press(dont_know)
  for _ in 0..2 { expect_to_wait(edit game) }
  game.wait_for_reply()
  expect_to_wait(edit game)
  game.wait_for_reply()
  screen = game.press("h")
  expect screen.contains("It costs a star.") and screen.contains("★★★")
  _ = game.press("h")
  expect game.notice() == "Your marks are now up to date. Try saying: I don't know."
}

test "in a lost round, a hint corrects the marks, costs a star and says that it's lost" {
  var game = on_turn_2(:not_a_word, 1, dont_know)
  expect game.take_hint() == "Your marks are now up to date. {lost_prompt}"
  kept = reader.shelf(game.frame()).filter(drawn => drawn.tag.is_empty())
  expect kept.map(drawn => drawn.gift) == game.app.round.talk.clues.possible
  expect game.press("").contains("×") and game.press("").contains("★★☆")
}

test "in a guided round that's lost, a hint says so and doesn't mention the marks" {
  var game = on_turn_2(:cousin_visits, 3, cousin_doesnt_know)
  expect game.take_hint() == lost_prompt
}

test "a lost round's hint still says to name a gift that you know" {
  var game = on_turn_2(:the_surprise, 3, dont_know)
  expect game.prompt() == lost_prompt
  expect game.take_hint() == "Only one gift of your color is left. Name it!"
}

test "a hint rubs out a wrong mark" {
  var game = Game.new(:own_pencil)
  screen = game.press(" hh")
  expect screen.contains("Try saying: I") and not screen.contains("×")
}

test "a hint says when to name the gift" {
  var game = Game.new(:first_words)
  while game.candidates().size > 1 { game.take_careful_turn() }
  expect game.press("hh").contains("Name it!")
}

fn follow_hints(edit game: Game) {
  loop {
    expect game.prompt() != lost_prompt
    sentence = game.take_hint().cut_text("Try saying: ").1 else return
    offer = reader.menu(game.frame()).first_where(offer => offer.sentence == sentence)
      else panic("it isn't on the menu")
    _ = game.take_turn(offer.key)
  }
}

test "following the hints never gets a round called lost" {
  set_time_limit(120s)
  var game = Game.new(each(Level.all), each(0..5))
  follow_hints(edit game)
}

test "following the hints wins on a shelf with a trap, where the best remark loses the real gift" {
  (seed, name) = each((10659, "hat"), (23078, "teapot"))
  var game = Game.new(:not_a_word, seed)
  follow_hints(edit game)
  expect game.press("\r{name}\r").contains("Yes, it's the {name}!")
}
