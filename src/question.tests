import random { Rng }
import ./driver { Game, escape, wheel_up }
import ./reader

const asks_to_quit = "Press q again to quit."
const asks_for_hint = "Press h again for a hint."
const asks_for_game = "Press n again for a new game."

test "no gift's name answers a question, even straight after another" {
  for first in Item.all {
    for second in Item.all {
      var question = Question.new()
      for letter in "{first.name}{second.name}".chars {
        question.see_key(letter)
        for request in Request.all {
          if letter == request.key { expect not question.confirm(request) }
        }
      }
    }
  }
}

test "names that are typed outside the name box cost nothing" {
  var game = Game.new(:whole_shop)
  screen = game.press(each("quiltquilthatwatch", "watchhat", "Watchhat") + "\r")
  expect game.app.phase == :naming("") and not game.session.has_quit()
  expect screen.contains("★★★") and not screen.contains("again")
}

test "h and q ask first, and h says when it would cost a star" {
  var game = Game.new(:whole_shop)
  var screen = game.press("h")
  expect screen.contains("{asks_for_hint} It costs a star.") and screen.contains("★★★")
  screen = game.press("h")
  expect screen.contains("Try saying: I don't know.") and screen.contains("★★☆")
  expect not screen.contains("again")
  screen = game.press("h")
  expect screen.contains(asks_for_hint) and not screen.contains("It costs a star.")
  screen = game.press("q")
  expect screen.contains(asks_to_quit) and not screen.contains(asks_for_hint)
  expect not game.session.has_quit()
  _ = game.press("q")
  expect game.session.has_quit()
}

test "a hint can still be had after typing watch" {
  var game = Game.new(:whole_shop)
  expect game.press("watch").contains(asks_for_hint) and game.press("h").contains(asks_for_hint)
  expect game.press("h").contains("Try saying")
}

test "any key but its own withdraws a question, and does what it always does" {
  var asked = Game.new(:own_pencil), plain = Game.new(:own_pencil)
  key = each("q", "h")
  _ = asked.press(key)

  // The last five are Down, Page Up, F5, the middle of the keypad, and a paste.
  other = each(
    "x",
    "Q",
    "H",
    "é",
    "1",
    "2",
    " ",
    "?",
    "\r",
    "\t",
    "\x11",
    "\x0c",
    escape,
    "\x1b[B",
    "\x1b[5~",
    "\x1b[15~",
    "\x1b[E",
    "\x1b[200~{key}\x1b[201~",
  )
  expect asked.press(other) == plain.press(other)
  expect asked.press(key) == plain.press(key)
  expect not asked.session.has_quit() and not asked.app.took_hint
}

test "replies, the wheel and a small window leave the question standing" {
  var game = Game.new(:cousin_visits, 3)
  _ = game.press("1q")
  for number in [2, 3] {
    game.wait_for_reply()
    expect game.press(wheel_up).contains(asks_to_quit)
    expect reader.commentary(game.frame()).starts_with("Line {number}")
  }

  _ = game.resize(80, 15)
  _ = game.press("xq")
  expect game.resize(80, 24).contains(asks_to_quit) and not game.session.has_quit()
  _ = game.press("q")
  expect game.session.has_quit()
}

test "q asks in the replay, the rules and the finale, where h has no use" {
  var game = Game.new(:not_a_word)
  _ = game.win()
  before = game.press(each("", "?", "\r"))
  expect game.press("q").contains(asks_to_quit) and game.press("h") == before
  expect game.press("q").contains(asks_to_quit) and not game.session.has_quit()
  _ = game.press("q")
  expect game.session.has_quit()
}

fn at_final_score() -> Game {
  var game = Game.new(:not_a_word)
  _ = game.win()
  expect game.press("\r").contains("n new game")
  game
}

test "on the final score, n asks first, and no name starts a new game" {
  var game = at_final_score()
  for item in Item.all { expect game.press(item.name).contains("You earned") }
  _ = game.press("banjo")
  screen = game.press("n")
  expect screen.contains(asks_for_game) and screen.contains("You earned")
  expect game.press("n").contains("Round 1: First words")
}

test "an n answers the n that ends apron, since no name begins with one" {
  var game = at_final_score()
  expect game.press("apron").contains(asks_for_game)
  expect game.press("n").contains("Round 1: First words")
}

test "n has no use before the final score" {
  var game = Game.new(:first_words)
  before = game.press(each("", "?"))
  expect game.press("n") == before and game.press("n") == before
}

test "in the name box, q and h are letters" {
  var game = Game.new(:first_words)
  expect not game.press("\rqqhh").contains("again")
  expect game.app.phase == :naming("qqhh") and not game.session.has_quit()
}

test "Ctrl-C quits without asking" {
  var game = Game.new(:first_words)
  _ = game.press(each("", "q", "h", "?", "\r") + "\x03")
  expect game.session.has_quit()
}

test "a question lapses, and then a name that begins with its key costs nothing" {
  var game = Game.new(:cousin_visits, 3)
  before = game.resize(80, 23)
  _ = game.press("q")
  expect game.wait(4s).contains(asks_to_quit) and game.wait(2s) == before
  expect game.press("quilt") == before and not game.session.has_quit()
  _ = game.press("h")
  _ = game.wait(6s)
  expect game.press("hat") == before and before.contains("★★★")
  _ = game.press("q")
  _ = game.wait(3s)
  _ = game.press("q")
  expect game.session.has_quit()
}

test "the h that asks again after watch has five seconds of its own" {
  var game = Game.new(:whole_shop)
  _ = game.press("watch")
  _ = game.wait(3s)
  _ = game.press("h")
  expect game.wait(4999ms).contains(asks_for_hint) and not game.wait(1ms).contains(asks_for_hint)
}

type Action = same_key | other_key | resize | nothing

// These add up to five seconds, and to either side of it.
const pauses: [Duration; 6] = [0ms, 1ms, 1s, 2500ms, 4999ms, 5s]

// Does things at random until the key ought to be an answer, and returns the game after that.
fn fidget(take game: Game, key: Str, question: Str, edit rng: Rng) -> Game {
  var time_left = 0s, fits = true
  loop {
    match Action.all[rng.below(Action.all.size)] {
      :same_key => {
        _ = game.press(key)
        if fits and time_left > 0s { return game }
        if fits { time_left = 5s }
      }
      :other_key => {
        _ = game.press("x")
        if fits { time_left = 0s }
      }
      :resize => {
        fits = not fits
        _ = game.resize(80, if fits { 23 } else { 22 })
        if time_left > 0s { time_left = 5s }
      }
      :nothing => {}
    }

    pause = pauses[rng.below(pauses.size)]
    if fits { time_left -= pause }
    expect game.wait(pause).contains(question) == (fits and time_left > 0s)
    expect not game.session.has_quit() and not game.app.took_hint
  }
}

test "every question stands for five seconds in a window that fits, and only then is answered" {
  set_time_limit(120s)
  (key, question, screen) = each(
    ("q", asks_to_quit, "replies"),
    ("q", asks_to_quit, "rules"),
    ("q", asks_to_quit, "replay"),
    ("h", asks_for_hint, "your turn"),
    ("n", asks_for_game, "final score"),
  )
  var game = Game.new(:cousin_visits, 3), rng = random.new(0)
  match screen {
    "replies" => _ = game.press("1")
    "rules" => _ = game.press("?")
    "replay" => _ = game.press("\rvase\r")
    "final score" => game = at_final_score()
    else => {}
  }

  for _ in 0..20 {
    after = fidget(game, key, question, edit rng)
    expect after.session.has_quit() == (key == "q") and after.app.took_hint == (key == "h")
    expect (after.app.level is :first_words) == (key == "n")
  }
}
