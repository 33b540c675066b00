// What a round is worth, and the final score.
import ./dealer { Level }
import ./driver { Game, dont_know, twin_doesnt_know }
import ./gifts { Gift }

test "hints cost one star, untruths another, and a guess all of them" {
  var game = Game.new(:first_words)
  expect game.press("3").contains("★★★")
  expect game.press("hhhh").contains("★★☆")
  expect game.press("22").contains("★☆☆")
  expect game.name(game.candidates()[0].item.name).contains("☆☆☆")
  expect game.press("\r").contains("★★★")
}

test "eight deductions finish the game" {
  var game = Game.new(:first_words)
  _ = game.press("hh")
  var unwrapped = List<Gift>()
  for _ in Level.all {
    unwrapped.push(game.real_gift())
    _ = game.win()
    _ = game.press("\r")
    game.close_rules()
  }

  screen = game.press("")
  rows = screen.lines().filter(row => row.contains("Round "))
  for index, gift in unwrapped {
    expect rows[index].contains("the {gift.color.name} {gift.item.name}")
  }

  expect screen.contains("You earned 23 of 24 stars.")
  expect game.press("nn").contains("Round 1") and game.app.scores.is_empty()
}

test "a new game starts at round 1 with no page of rules, and forgets the last round's hint" {
  var game = Game.at_80_by_23(:not_a_word, 61)
  _ = game.take_turn(dont_know)
  _ = game.take_hint()
  _ = game.take_turn(twin_doesnt_know)
  _ = game.name("watch")
  expect game.press("\r").contains("You earned 2 of 3 stars.")
  screen = game.press("nn")
  expect screen.contains("Round 1: First words") and screen.contains("Turn 1 of 2")
  expect screen.contains("★★★") and not screen.contains("How to play")
  expect game.press("h").contains("It costs a star.")
}
