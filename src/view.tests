import ./dealer { Level }
import ./driver {
  Game, dont_know, down, escape, know, left, page_down, page_up, right, up, wheel_up,
}
import ./reader

test "the twin answers after a pause, and can't be interrupted" {
  var game = Game.new(:first_words)
  expect game.press("1").contains("Twin is thinking")
  expect game.press("1").contains("It isn't your turn")
  game.session.advance(thinking_time)
  screen = game.press("")
  expect screen.contains(" 1 You    I don't know.") and screen.contains(" 2 Twin   I")
  expect screen.contains("Turn 2 of 2")
}

test "a remark that's refused doesn't use up the turn" {
  var game = Game.new(:first_words)
  expect game.press("2").contains("That isn't true")
  expect game.press("3").contains("only say that straight after")
  expect game.app.round.history.is_empty()
}

test "a misspelled name costs nothing, and typing one can't quit or speak" {
  var game = Game.new(:first_words)
  expect game.press("\rq1\r").contains("No gift on the shelf has that name.")
  expect game.press("\x1b").contains("Turn 1 of 2")
  expect not game.session.has_quit() and game.app.round.history.is_empty()
}

test "a deduction leads to the next round" {
  var game = Game.new(:first_words)
  expect game.win().contains("Yes, it's the")
  expect game.press("\r").contains("Round 2")
}

test "a guess, right or wrong, deals the round again" {
  var game = Game.new(:first_words)
  shelf = game.app.round.shelf
  screen = game.name(" {each(game.candidates()).item.name.upper_ascii()}")
  expect screen.contains("A lucky guess") or screen.contains("No, it isn't")
  expect game.press("\r").contains("Round 1") and game.app.round.shelf != shelf
}

test "once the gift is shown, no key leads back to the same shelf" {
  var game = Game.new(:first_words)
  shelf = game.app.round.shelf
  _ = game.name(shelf[0].item.name)
  game.session.send_event(each(game.session.active_events()))
  _ = game.press("\x1b")
  expect game.app.phase is :replay(_, _) or game.app.round.shelf != shelf
}

test "every gift and every remark fits on 80 by 24, to the last turn" {
  var game = Game.new(each(Level.all), each(0..3))
  while not game.app.round.talk.is_over() { game.take_careful_turn() }
  screen = game.press("")
  expect game.app.round.shelf.all(gift => screen.contains(gift.item.name))
  expect screen.contains("No turns left") and not screen.contains("…")
}

test "a guided round crosses gifts out and says why, and the others leave that to the player" {
  var guided = Game.new(:first_words), unguided = Game.new(:own_pencil)
  screen = guided.press("1")
  expect screen.contains("jigsaw ×1") and screen.contains("× jigsaw")
  expect screen.contains("Line 1: Out goes each gift that was the only one left of its color.")
  unguided.take_careful_turn()
  expect not unguided.press("").contains("×")
}

test "Space crosses out the gift under the pencil, and brings it back" {
  var game = Game.new(:own_pencil)
  screen = game.press("\x1b[B ")
  gift = game.app.pencil.at
  expect gift.color != game.app.round.shelf[0].color and screen.contains("{gift.item.name} ×")
  expect not game.press(" ").contains("×")
}

test "the replay shows what each person could deduce after each line" {
  var game = Game.new(each(Level.all))
  var screen = game.win()
  :replay(ending, _) = game.app.phase else panic("there's no replay")
  expect screen.contains("at the start") and not screen.contains("×")
  round = copy game.app.round
  for lines in 0..=round.history.size {
    clues = round.clues_after(lines)
    for gift in round.shelf {
      expect screen.contains("{gift.item.name} ×") == not clues.possible.has(gift)
    }

    for person in game.app.level.party.people() {
      detail = ending.gift.detail(person)
      belief = wording.belief(clues.candidates(detail))
      expect reader.side_text(game.frame())
        .contains("{person.title}, knowing {wording.detail(detail)}: {belief}")
    }

    screen = game.press(right)
  }
}

test "the replay stops at both ends" {
  var game = Game.new(:first_words)
  _ = game.win()
  lines = game.app.round.history.size
  expect game.press(right.repeat(20)).contains("after line {lines} of {lines}")
  expect game.press(left.repeat(20)).contains("at the start")
}

test "on a short screen, Down and Up scroll to everyone's deductions" {
  // Few shelves have so many gifts in one wrapping that the deductions don't fit.
  var game = Game.at_80_by_23(:whole_shop, 758)
  (top, bottom) = ("You, knowing purple:", "││ vase")
  first = game.press("\rclock\r")
  expect first.contains(top) and not first.contains(bottom)
  scrolled = game.press(down)
  expect scrolled.contains(bottom) and not scrolled.contains(top)
  expect game.press(up) == first
}

test "the rules hold up the conversation until they're closed" {
  var game = Game.new(:first_words)
  screen = game.press("1?")
  expect screen.contains("How to play") and screen.contains("read this again")
  game.session.advance(1m)
  expect game.press("\x1b").contains("Twin is thinking")
}

test "the rules give the keys and what to reason from, and fit without scrolling" {
  var game = Game.new(:first_words)
  _ = game.resize(80, each(23, 24))
  screen = game.press(each("?", "?q"))
  text = screen.replace("│", " ").words().list().join(" ")
  expect text.contains("How to play") and not text.contains("┃")
  expect text.contains("from what a remark says, but not from why the speaker chose it.")
  expect text.contains("h twice take a hint Up, Down") and text.contains("q twice quit")
}

test "hints cost one star, untruths another, and a guess all of them" {
  var game = Game.new(:first_words)
  expect game.press("3").contains("★★★")
  expect game.press("hhhh").contains("★★☆")
  expect game.press("22").contains("★☆☆")
  expect game.name(game.candidates()[0].item.name).contains("☆☆☆")
  expect game.press("\r").contains("★★★")
}

test "eight deductions finish the game" {
  var game = Game.new(:first_words)
  _ = game.press("hh")
  var unwrapped = List<Gift>()
  for _ in Level.all {
    unwrapped.push(game.real_gift())
    _ = game.win()
    _ = game.press("\r")
    game.close_rules()
  }

  screen = game.press("")
  rows = screen.lines().filter(row => row.contains("Round "))
  for index, gift in unwrapped {
    expect rows[index].contains("the {gift.color.name} {gift.item.name}")
  }

  expect screen.contains("You earned 23 of 24 stars.")
  expect game.press("nn").contains("Round 1") and game.app.scores.is_empty()
}

test "Page Up brings back the first line of a long conversation" {
  var game = Game.new(:whole_shop)
  while not game.app.round.talk.is_over() { game.take_careful_turn() }
  to_replay_end = "\r{game.candidates()[0].item.name}\r{right.repeat(12)}"
  expect not game.press(each("", "\r", to_replay_end)).contains(" 1 You")
  expect game.press(page_up.repeat(5)).contains(" 1 You")
}

// This is round 4's third turn, with more lines than fit, scrolled back to the first.
fn scrolled_back() -> Game {
  var game = Game.new(:cousin_visits, 3)
  for _ in 0..2 { _ = game.take_turn(dont_know) }
  expect not game.press("").contains(" 1 You") and game.press(page_up).contains(" 1 You")
  game
}

fn last_in_sight(edit game: Game) -> Int? { reader.conversation(game.frame()).last()?.number }

test "the conversation returns to its end when anybody speaks" {
  var game = scrolled_back()
  _ = game.press("2")
  expect reader.conversation(game.frame()).last()
    == reader.Said { number: 7, speaker: :player, sentence: "I know.", ruled_out: "mug, oboe" }

  for number in [8, 9] {
    expect game.press(page_up).contains(" 1 You")
    game.wait_for_reply()
    expect last_in_sight(edit game) == number
  }
}

test "the conversation returns to its end when the replay moves a step, and not when it can't" {
  var game = scrolled_back()
  _ = game.take_turn(know)
  expect game.press("\rkite\r{right.repeat(7)}").contains("after line 7 of 9")
  for (key, number) in [(right, 8), (left, 7), (right, 8), ("{left}{right}", 8), (right, 9)] {
    expect game.press(page_up).contains(" 1 You")
    _ = game.press(key)
    expect last_in_sight(edit game) == number
  }

  scrolled = game.press(page_up)
  expect game.press(right) == scrolled
}

test "nothing else moves the conversation" {
  var game = scrolled_back()
  lines = reader.conversation(game.frame())
  _ = game.press(each("1", "hh", "x", "\r", "\rkit\r{escape}", "?\r", "?{page_down}\r"))
  expect reader.conversation(game.frame()) == lines
}

test "the conversation can't be scrolled from behind the rules" {
  var game = scrolled_back()
  end = game.press(page_down)
  expect game.press("?{page_up}{wheel_up}\r") == end
}

test "the replay's key help lists every key on one row" {
  var game = Game.new(:first_words)
  screen = game.press("\r{game.real_gift().item.name}\r")
  expect screen.lines()[23].trim()
    == "up/down more  left back  right forward  enter try a new shelf  ? rules  q quit"
  expect not game.press("?").contains("up/down")
}

test "any keys can be pressed on a screen of any size" (choices: [u8; 30], columns: u8, rows: u8) {
  set_time_limit(120s)
  var game = Game.new(:three_heads, Int(choices[0]))
  (more_columns, more_rows) = each((0, 0), (80, 23))  // Without these, most sizes take no keys.
  game.session.resize((Int(columns) + more_columns, Int(rows) + more_rows))
  for choice in choices {
    events = game.session.active_events().filter(event => event is not :key(:char('q'), _))
    game.session.send_event(events[choice % events.size])
    game.session.advance(1s)
    _ = game.press("")
    expect game.app.lines_shown() <= game.app.round.history.size
  }
}
