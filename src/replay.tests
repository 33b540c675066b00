// The replay that follows a verdict. enter_guard.tests has the wait before leaving it.
import ./dealer { Level }
import ./driver { Game, dont_know, left, right }
import ./reader
import ./wording

test "once the gift is shown, no key leads back to the same shelf" {
  var game = Game.new(:first_words)
  shelf = game.app.round.shelf
  _ = game.name(shelf[0].item.name)
  game.session.send_event(each(game.session.active_events()))
  _ = game.press("\x1b")
  expect game.app.phase is :replay(_, _) or game.app.round.shelf != shelf
}

test "the replay shows what each person could deduce after each line" {
  var game = Game.new(each(Level.all))
  var screen = game.win()
  :replay(outcome, _) = game.app.phase else panic("there's no replay")
  expect screen.contains("at the start") and not screen.contains("×")
  round = copy game.app.round
  for lines in 0..=round.history.size {
    clues = round.clues_after(lines)
    for gift in round.shelf {
      expect screen.contains("{gift.item.name} ×") == not clues.possible.has(gift)
    }

    for person in game.app.level.party.people() {
      detail = outcome.gift.detail(person)
      belief = wording.belief(clues.candidates(detail))
      expect reader.side_text(game.frame())
        .contains("{person.title}, knowing {wording.detail(detail)}: {belief}")
    }

    screen = game.press(right)
  }
}

test "a gift that's named while Twin thinks is judged at once, and nobody speaks behind the replay" {
  var game = Game.at_80_by_23(:cousin_visits, 3)
  expect game.press("{dont_know}\rkite\r")
    .contains("A lucky guess! It's the kite, but you couldn't know that yet.")
  _ = game.wait(5s)
  expect game.press(right.repeat(2)).contains("after line 1 of 1")
}

test "the replay stops at both ends" {
  var game = Game.new(:first_words)
  _ = game.win()
  lines = game.app.round.history.size
  expect game.press(right.repeat(20)).contains("after line {lines} of {lines}")
  expect game.press(left.repeat(20)).contains("at the start")
}

test "the replay's key help lists every key on one row" {
  var game = Game.new(:first_words)
  screen = game.press("\r{game.real_gift().item.name}\r")
  expect screen.lines()[23].trim()
    == "up/down more  left back  right forward  enter try a new shelf  ? rules  q quit"
  expect not game.press("?").contains("up/down")
}
